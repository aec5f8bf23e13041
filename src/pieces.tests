test "pieces are kept in order, with each base once" (added: List<(u8, u8)>) {
  var pieces = List<Piece>(), exponents = [0; 8]
  for (base, exponent) in added {
    add(edit pieces, Piece {
      base: naturals.nat(base % 8),
      exponent: Int(exponent) + 1,
      label: :proven,
    })

    exponents[base % 8] += Int(exponent) + 1
  }

  var expected = List<Piece>()
  for base, exponent in exponents {
    if exponent > 0 {
      expected.push(Piece { base: naturals.nat(base), exponent, label: :proven })
    }
  }

  expect pieces == expected
}

import random
import ./helpers { mersenne, random_below }
import ./naturals { remainder }
import ./residues { Residues }

// Checks the sum of the products of `lefts` and `rights` against the library's arithmetic.
fn check_sum(ring: Ring, lefts: [Residues<4>], rights: [Residues<4>]) {
  basis = Basis(ring)
  var scratch = Scratch(ring)
  var sums = List<Quad>.filled(basis.primes.size, [zeros; 4]), left = copy sums
  for term in 0..lefts.size {
    basis.split(edit scratch, lefts[term], :left, (at, way, row) => { left[at][way] = row })
    basis.split(edit scratch, rights[term], :right, (at, way, right) => {
      sums[at][way] = fused(left[at][way], right, sums[at][way])
    })
  }

  for at, prime in basis.primes {
    for edit sum in sums[at] { sum = prime.divide(sum).1 }
  }

  var joined = ring.zeros<4>()
  basis.join(edit scratch, edit joined, sums)
  expect joined.all(
    limb => limb.all(way => way.row.floats.all(x => x.abs() <= ring.radix.value / 2.0))
  )

  // Nothing has divided by R, as a product in limbs would.
  r_bits = ring.limb_count() * ring.limb_bits
  for way in 0..4 {
    var totals = List.filled(8, Nat.zero())
    for term in 0..lefts.size {
      (xs, ys) = (ring.values(lefts[term], way), ring.values(rights[term], way))
      for lane in 0..8 { totals[lane] = totals[lane].add(xs[lane].mul(ys[lane])) }
    }

    expect ring.values(joined, way)
      == totals.map(total => remainder(total.shl(r_bits), ring.modulus))
  }
}

test "a sum of products agrees with the library's arithmetic" (half: List<u64>, seed: Int) {
  ring = Ring(Nat.from_limbs(half.first_items(7)).shl(1).add(nat(3)))
  var rng = random.new(seed)
  values = List.filled_by(4, _ => {
    ring.residues<4>((_, _) => random_below(edit rng, ring.modulus).to_integer())
  })

  check_sum(ring, values[..2], values[2..])
}

test "the most terms, each as large as a reduced value can be" {
  ring = Ring(mersenne(each(61, 192, 332, 607, 1146)))
  largest = naturals.divide(ring.modulus.mul(nat(85)), nat(100)).quotient.to_integer()
  left = ring.limbs_of(largest).map(limb => [operands.vouch_for<1, 850>(repeated(limb)); 4])
  right = left.map(([limb, _, _, _]) => [limb, limb.negated_if(true), limb, operands.zero()])
  check_sum(ring, List.filled(max_terms, left), List.filled(max_terms, right))
}

test "longer numbers get smaller primes" {
  (bits, count, largest) = each((332, 27, 33_554_393), (499, 42, 16_777_213))
  primes = Basis(Ring(mersenne(bits))).primes
  expect primes.size == count and primes[0].value == F64(largest)
}

import random
import ./helpers { mersenne, random_below }
import ./naturals { remainder }
import ./residues { Residues }
import ./screening

// Checks the sum of the products of `lefts` and `rights` against the library's arithmetic.
fn check_sum(ring: Ring, lefts: [Residues<4>], rights: [Residues<4>]) {
  basis = Basis(ring)
  var scratch = BasisScratch(ring)
  var sums = List<Quad>.filled(basis.primes.size, [zeros; 4]), left = copy sums
  for term in 0..lefts.size {
    basis.split(edit scratch, lefts[term], :left, (at, way, row) => { left[at][way] = row })
    basis.split(edit scratch, rights[term], :right, (at, way, right) => {
      sums[at][way] = fused(left[at][way], right, sums[at][way])
    })
  }

  for at, prime in basis.primes {
    for edit sum in sums[at] { sum = prime.divide(sum).1 }
  }

  var joined = ring.zeros<4>()
  basis.join(edit scratch, edit joined, sums)
  expect joined.all(
    limb => limb.all(way => way.row.floats.all(x => x.abs() <= ring.radix.value / 2.0))
  )

  // Nothing has divided by R, as a product in limbs would.
  r_bits = ring.limb_count() * ring.limb_bits
  for way in 0..4 {
    var totals = List.filled(8, Nat.zero())
    for term in 0..lefts.size {
      (xs, ys) = (ring.values(lefts[term], way), ring.values(rights[term], way))
      for lane in 0..8 { totals[lane] = totals[lane].add(xs[lane].mul(ys[lane])) }
    }

    expect ring.values(joined, way)
      == totals.map(total => remainder(total.shl(r_bits), ring.modulus))
  }
}

test "a sum of products agrees with the library's arithmetic" (half: List<u64>, seed: Int) {
  ring = Ring(Nat.from_limbs(half.first_items(7)).shl(1).add(nat(3)))
  var rng = random.new(seed)
  values = List.filled_by(4, _ => {
    ring.residues<4>((_, _) => random_below(edit rng, ring.modulus).to_integer())
  })

  check_sum(ring, values[..2], values[2..])
}

// The most bits for each width of limb and of prime, up to the longest number that's screened.
const longest = [96, 192, 332, 488, 607, 992, 1146, 1940, 2156, 3895, 4132, 7487, 8037, 8192]

fn widths_for(bits: Size) -> (Size, Int) {
  ring = Ring(mersenne(bits))
  (ring.limb_bits, choose_primes(ring).0[0].bit_width())
}

test "the widths of limbs and primes change at just the lengths that these tests try" {
  at = each(0..longest.size - 1)
  expect widths_for(longest[at]) != widths_for(longest[at] + 1)
  expect widths_for(longest[at] + 1) == widths_for(longest[at + 1])
  expect longest.last() == screening.max_bits
}

// So the check in `Basis.new` can't fail, whatever a modulus of this length makes its weights.
test "the sums would be exact even if every weight were as large as it can be" {
  ring = Ring(mersenne(each(longest)))
  var basis = Basis(ring)
  (remainder, half) = (basis.primes[0].value / 2.0, F64(1 << (ring.limb_bits.ceil_div(2) - 1)))
  for edit weights in basis.to_left { weights = raised(weights, [remainder; 4]) }
  for edit weights in basis.to_right { weights = raised(weights, [remainder; 4]) }
  for at, edit weights in basis.from_remainders {
    share = 1.0 / basis.primes[at % basis.primes.size].value
    weights =
      raised(weights, if at < basis.primes.size { [share, 0.5, half, half] } else { [half; 4] })
  }

  basis.less_product = [0.0, 0.5].list() + List.filled(2 * ring.limb_count(), half)
  basis.less_modulus = [0.0, 0.0].list() + List.filled(2 * ring.limb_count(), half)
  expect basis.largest_sum() < exact_limit
}

fn raised(weights: Weights, limits: Weights) -> Weights {
  for k in 0..4 { expect weights[k].abs() <= limits[k] }
  limits
}

// Each lane and way has the signs of one output's weights, which makes that output its largest.
test "the largest remainders are joined exactly" {
  ring = Ring(mersenne(each(longest)))
  basis = Basis(ring)
  (primes, product) = choose_primes(ring)
  var inputs = List<Quad>.filled(primes.size, [zeros; 4])
  var totals = List.filled(4 * 8, Integer.from_int(0))
  for at, prime in primes {
    cofactor = naturals.divide(product, nat(prime)).quotient.to_integer()
    for place, edit total in totals {
      output = place % basis.less_product.size
      weight = basis.from_remainders[output / 4 * primes.size + at][output % 4]
      input = (prime / 2 - place) * if weight < 0.0 { -1 } else { 1 }
      inputs[at][place / 8].floats[place % 8] = F64(input)
      total = total.add(cofactor.mul_int(input))
    }
  }

  var scratch = BasisScratch(ring), joined = ring.zeros<4>()
  basis.join(edit scratch, edit joined, inputs)
  for place, total in totals {
    var value = Integer.from_int(0)
    for limb in reverse joined {
      value = value.shl(ring.limb_bits)
        .add_int(limb[place / 8].row.floats[place % 8].to_int() else panic("it's a number"))
    }

    expect naturals.floor_remainder(
      naturals.least_remainder(total, product).sub(value),
      ring.modulus,
    ).is_zero()
    expect naturals.is_below(value.magnitude.mul(nat(100)), ring.modulus.mul(nat(85)))
  }
}

test "the most terms, each as large as a reduced value can be" {
  ring = Ring(mersenne(each(61, 192, 332, 607, 1146, 2156, 4132)))
  largest = naturals.divide(ring.modulus.mul(nat(85)), nat(100)).quotient.to_integer()
  left = ring.limbs_of(largest)
    .map(limb => [operands.vouch_for<1, operands.reduced_size>(repeated(limb)); 4])
  right = left.map(([limb, _, _, _]) => [limb, limb.negated_if(true), limb, operands.zero()])
  check_sum(ring, List.filled(max_terms, left), List.filled(max_terms, right))
}

test "longer numbers get smaller primes" {
  (bits, count, largest) = each((332, 27, 33_554_393), (499, 42, 16_777_213))
  primes = Basis(Ring(mersenne(bits))).primes
  expect primes.size == count and primes[0].value == F64(largest)
}

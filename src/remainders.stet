// Holds values as their remainders by many small primes, whose product P is over 64 M^2.
//
// A product of two values then costs one fused instruction for each prime, where in limbs it costs
// several for each pair of limbs. Converting to and from limbs each cost more than a product, so
// this pays for sums of products in which each value is used many times.
import big { Integer, Nat }
import ./naturals { nat, small_remainder }
import ./operands { Reduced }
import ./residues { Ring }
import ./rows { Divisor, Row, fused, repeated, zeros }
import ./sieve

// How many products of reduced values a sum may have.
pub const max_terms = 32

// Remainders are signed, so these many products of them stay within 2^53.
const max_prime_bits = 25

// A remainder also has to fit in a Packed.
claim max_terms << (2 * (max_prime_bits - 1)) <= 1 << 53 and max_prime_bits - 1 <= 24

const exact_limit = F64(1 << 53)

// How many numbers to look through at a time for those primes.
const prime_span = 1024

// Four values are converted at a time.
pub type Quad = [Row; 4]

// Sums for four Quads, which fit in registers with room to spare.
pub const zero_tile: [Quad; 4] = [[zeros; 4]; 4]

// A matrix's weights for four of its outputs, and one of its inputs.
type Weights = [F64; 4]

// A sum of products has to have a `:left` and a `:right` in each product.
pub type Side = left | right

pub type Basis {
  pub readonly primes: List<Divisor>,
  radix: Divisor,
  // Limbs are cut in halves, so that their products with remainders are exact.
  half_radix: Divisor,
  // These turn halves into remainders. A right one is also divided by P / p, which makes a sum the
  // total of its remainders times P / p, less a multiple of P.
  to_left: List<Weights>,
  to_right: List<Weights>,
  // This gives which multiple of P that is, the quotient by M, and then the halves modulo M.
  from_remainders: List<Weights>,
  // What each P and each M adds to the same outputs.
  less_product: List<F64>,
  less_modulus: List<F64>,
}

// Room for a value's halves, or for those outputs.
pub type BasisScratch { halves: List<Quad> }

pub fn Basis.new(ring: Ring) -> Basis {
  (primes, product) = choose_primes(ring)
  cofactors = primes.map(prime => naturals.divide(product, nat(prime)).quotient)
  low_bits = ring.limb_bits / 2
  half_count = 2 * ring.limb_count()

  // These are the halves' place values, times a factor.
  left = primes.map(prime => place_values(ring, prime, 1))
  right = List.filled_by(primes.size, at => {
    place_values(ring, primes[at], inverse(small_remainder(cofactors[at], primes[at]), primes[at]))
  })

  shares = List.filled_by(primes.size, at => {
    outputs_of(ring, cofactors[at].to_integer(), 1.0 / F64(primes[at]))
  })

  modulus = ring.modulus.to_integer()
  basis = Basis {
    primes: primes.map(prime => Divisor(prime)),
    radix: ring.radix,
    half_radix: Divisor(1 << low_bits),
    to_left: matrix(primes.size, half_count, (output, input) => left[output][input]),
    to_right: matrix(primes.size, half_count, (output, input) => right[output][input]),
    from_remainders: matrix(2 + half_count, primes.size, (output, input) => shares[input][output]),
    less_product: outputs_of(ring, product.to_integer().neg(), 0.0),
    less_modulus: [0.0, 0.0].list() + halves_of(ring, modulus.neg()),
  }

  if basis.largest_sum() >= exact_limit { panic("the sums of remainders wouldn't be exact") }
  basis
}

// Returns the most that any sum in `split` or `join` could come to, with these very weights.
fn Basis.largest_sum(self) -> F64 {
  // Dividing by a reciprocal can leave a remainder that's a little over half of the prime.
  remainders = @primes.map(prime => prime.value / 2.0 + 1.0)
  high_half = @radix.value * @half_radix.reciprocal / 2.0 + 1.0
  halves = List.filled_by(@less_product.size - 2, at => if at % 2 == 0 {
    @half_radix.value / 2.0
  } else {
    high_half
  })

  var largest = 0.0
  for output in 0..@primes.size {
    largest = max(
      largest,
      max(largest_output(@to_left, halves, output), largest_output(@to_right, halves, output)),
    )
  }

  products = largest_output(@from_remainders, remainders, 0) + 1.0
  moduli = largest_output(@from_remainders, remainders, 1) + products * @less_product[1].abs() + 1.0
  for output in 2..@less_product.size {
    less = products * @less_product[output].abs() + moduli * @less_modulus[output].abs()

    // A low half is then given the rest of its limb, and a carry.
    largest =
      max(largest, largest_output(@from_remainders, remainders, output) + less + @radix.value)
  }

  largest
}

// Returns the most that a matrix's output could be, if its inputs are at most these.
fn largest_output(weights: [Weights], inputs: [F64], output: Size) -> F64 {
  var total = 0.0
  for input, weight in weights.chunk(output / 4, inputs.size) {
    total += weight[output % 4].abs() * inputs[input]
  }

  total
}

pub fn BasisScratch.new(ring: Ring) -> BasisScratch {
  BasisScratch { halves: List.filled(2 + 2 * ring.limb_count(), [zeros; 4]) }
}

// Returns the largest primes whose sums stay exact, and their product.
fn choose_primes(ring: Ring) -> (List<Int>, Nat) {
  // A sum of products of reduced values is then within half of P, so its remainders decide it.
  claim result.1.value() >= 2 * max_terms * ring.modulus.value() * ring.modulus.value()
  claim every prime in result.0 { prime < 1 << max_prime_bits }

  least_product = ring.modulus.pow(2).mul(nat(2 * max_terms))
  var prime_bits = max_prime_bits
  while not sums_are_exact(ring, least_product.bit_length() / (prime_bits - 1) + 1, prime_bits) {
    prime_bits -= 1
  }

  var primes = List<Int>(), product = copy naturals.one, end: Size = 1 << prime_bits
  loop {
    invariant end <= 1 << max_prime_bits and every prime in primes { prime < 1 << max_prime_bits }

    for prime in reverse sieve.primes_between(end - prime_span, end - 1) {
      primes.push(prime)
      product = product.mul(nat(prime))
      if not naturals.is_below(product, least_product) { return (primes, product) }
    }

    end -= prime_span
  }
}

// Coming back from remainders has the longest sums. They have a term for each prime, and multiples
// of P and M that together add up to a little over half as much.
fn sums_are_exact(ring: Ring, prime_count: Size, prime_bits: Size) -> Bool {
  term_bits = (prime_bits - 1) + (ring.limb_bits.ceil_div(2) - 1)
  ((prime_count + prime_count / 2 + 2) << term_bits) + (1 << ring.limb_bits) <= 1 << 53
}

// By Fermat's little theorem.
fn inverse(n: Int, prime: Int) -> Int {
  var result = 1
  for bit in reverse 0..prime.bit_width() {
    result = result * result % prime
    if ((prime - 2) >> bit) % 2 == 1 { result = result * n % prime }
  }

  result
}

// Returns the signed remainder of each half's place value times `factor`.
fn place_values(ring: Ring, prime: Int, factor: Int) -> List<F64> {
  var values = List<F64>(), value = factor
  for at in 0..2 * ring.limb_count() {
    values.push(F64(if value > prime / 2 { value - prime } else { value }))
    value = (value << ((ring.limb_bits + at % 2) / 2)) % prime
  }

  values
}

fn halves_of(ring: Ring, n: Integer) -> List<F64> {
  half_radix = F64(1 << (ring.limb_bits / 2))
  ring.limbs_of(n).flat_map(limb => {
    high = (limb / half_radix).round()
    [limb - high * half_radix, high]
  })
}

// Returns the weights in `from_remainders` of an input that stands for `n`, which is `share` of P.
fn outputs_of(ring: Ring, n: Integer, share: F64) -> List<F64> {
  least = naturals.least_remainder(n, ring.modulus)
  fraction = least.divide_to_float(ring.modulus.to_integer()) else panic("the modulus is zero")
  [share, fraction].list() + halves_of(ring, least)
}

// Lists all of the weights for the first four outputs, and then for the next four.
fn matrix(output_count: Size, input_count: Size, weight: fn(Size, Size) -> F64) -> List<Weights> {
  var result = List<Weights>.filled(output_count.ceil_div(4) * input_count, [0.0; 4])
  for output in 0..output_count {
    for input in 0..input_count {
      result[output / 4 * input_count + input][output % 4] = weight(output, input)
    }
  }

  result
}

// Passes each of the matrix's outputs to `finish`, along with its position and way.
inline fn apply(
  weights: [Weights],
  inputs: [Quad],
  output_count: Size,
  finish: fn(Size, Size, Row),
) {
  for group in 0..output_count.ceil_div(4) {
    var sums = copy zero_tile
    for input, weight in weights.chunk(group, inputs.size) {
      for k in 0..4 {
        for way in 0..4 {
          sums[k][way] = fused(inputs[input][way], repeated(weight[k]), sums[k][way])
        }
      }
    }

    for k in 0..4 {
      if 4 * group + k < output_count {
        for way in 0..4 { finish(4 * group + k, way, sums[k][way]) }
      }
    }
  }
}

// Passes `store` the position of each prime, a way, and the remainders of the reduced values `x`.
pub inline fn Basis.split(
  self,
  edit scratch: BasisScratch,
  x: [[Reduced; 4]],
  side: Side,
  store: fn(Size, Size, Row),
) {
  for at, limb in x {
    for way in 0..4 {
      (scratch.halves[2 * at + 1][way], scratch.halves[2 * at][way]) =
        @half_radix.divide(limb[way].row)
    }
  }

  weights = if side == :left { @to_left[..] } else { @to_right[..] }
  apply(weights, scratch.halves[..2 * x.size], @primes.size, (at, way, sum) => {
    store(at, way, @primes[at].divide(sum).1)
  })
}

// Sets `x` to reduced values that are congruent to the sums of products that have these remainders.
pub simd fn Basis.join(
  self,
  edit scratch: BasisScratch,
  edit x: [[Reduced; 4]],
  remainders: [Quad],
) {
  edit outputs = scratch.halves[..]
  apply(@from_remainders, remainders, outputs.size, (at, way, sum) => { outputs[at][way] = sum })

  var products = copy zero_tile[0], moduli = copy zero_tile[0], carries = copy zero_tile[0]
  for way in 0..4 {
    products[way] = rows.rounded(outputs[0][way])
    moduli[way] = rows.rounded(fused(products[way], repeated(@less_product[1]), outputs[1][way]))
  }

  // A high half's place value is the radix over this.
  upper = Divisor {
    value: @radix.value * @half_radix.reciprocal,
    reciprocal: @radix.reciprocal * @half_radix.value,
  }

  for at in 0..x.size {
    for way in 0..4 {
      low = @half_of(2 + 2 * at, outputs[2 + 2 * at][way], products[way], moduli[way])
      high = @half_of(3 + 2 * at, outputs[3 + 2 * at][way], products[way], moduli[way])
      (high_carry, rest) = upper.divide(high)
      (carry, limb) = @radix.divide(fused(rest, repeated(@half_radix.value), low + carries[way]))
      x[at][way] = operands.vouch_for(limb)
      carries[way] = carry + high_carry
    }
  }
}

// Returns an output, less these multiples of P and M.
inline fn Basis.half_of(self, at: Size, output: Row, products: Row, moduli: Row) -> Row {
  partial = fused(products, repeated(@less_product[at]), output)
  fused(moduli, repeated(@less_modulus[at]), partial)
}

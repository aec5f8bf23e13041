import ./curves { Seed }
import ./naturals { nat, small_remainder }
import ./sieve
import ./textbook

const modulus = 2_147_483_629
const seeds: [Seed; 8] = [6, 7, 8, 9, 10, 11, 12, 13]

fn expect_right_multiple(prime: Int) {
  var (batch, point) = curves.from_seeds(nat(modulus), seeds)
  var multiplier = ChainMultiplier(batch.ring)
  multiplier.multiply(edit batch, edit point, prime)

  xs = batch.ring.values(point, 0).map(x => small_remainder(x, modulus))
  zs = batch.ring.values(point, 1).map(z => small_remainder(z, modulus))
  for lane, seed in seeds {
    model = textbook.curve(seed, modulus) else panic("these curves aren't singular")
    expect textbook.quotient(xs[lane], zs[lane], modulus) == model.x_of_multiple(prime)
  }
}

test "small primes agree with the chord and tangent rules" {
  for prime in sieve.primes_between(2, 200) { expect_right_multiple(prime) }
}

test "large primes do too, and between them they take every kind of step" {
  var taken = Set<Step>()
  for prime in sieve.primes_between(1_000_000_000_000, 1_000_000_001_500) {
    for step in short_chain(prime) { taken.add(step) }
    expect_right_multiple(prime)
  }

  expect taken.size == Step.all.size
}

test "chains are much shorter than the ladder, which takes two operations for each bit" {
  var operations = 0, bits = 0.0
  for prime in sieve.primes_between(3, 11_000) {
    operations += 2
    for step in short_chain(prime) { operations += step.operations }
    bits += F64(prime).log2()
  }

  expect F64(operations) / bits < 1.54
}

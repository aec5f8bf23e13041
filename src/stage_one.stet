// Stage 1 multiplies a point by every prime power up to the bound B1. Modulo a prime factor, that
// takes it to infinity if its order is made of those prime powers.
import ./chains { ChainMultiplier }
import ./curves { Curves, Point }
import ./sieve { Sieve }

pub fn run(edit curves: Curves, edit point: Point, bound: Size) {
  var primes = Sieve(bound), multiplier = ChainMultiplier(curves.ring)
  multiply_by_prime_powers(edit curves, edit point, bound, edit primes, edit multiplier)
}

fn multiply_by_prime_powers(
  edit curves: Curves,
  edit point: Point,
  bound: Size,
  edit primes: Sieve,
  edit multiplier: ChainMultiplier,
) {
  claim never allocates

  primes.each_prime(2, bound, prime => {
    var room = bound
    while room >= prime {
      multiplier.multiply(edit curves, edit point, prime)
      room /= prime
    }
  })
}

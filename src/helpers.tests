import big { Nat }
import random
import ./naturals
import ./numbers { Number }

pub fn number(digits: Str) -> Nat { Nat.parse_decimal(digits) else panic("not a number") }

pub fn input(typed: Str) -> Number { numbers.parse(typed) else panic("not a NUMBER") }

// Returns 2 to the power `bits`, minus 1.
pub fn mersenne(bits: Size) -> Nat {
  Nat.from_u64(1).shl(bits).checked_sub(Nat.from_u64(1)) else panic("a power is at least 1")
}

// Tests a small number in the slow and obvious way.
pub fn is_small_prime(n: Int) -> Bool {
  var divisor = 2
  while divisor * divisor <= n and n % divisor != 0 { divisor += 1 }
  n >= 2 and divisor * divisor > n
}

pub fn random_below(edit rng: random.Rng, limit: Nat) -> Nat {
  bytes = List.filled_by(limit.bit_length() / 8 + 2, _ => u8(rng.below(256)))
  naturals.remainder(Nat.from_bytes(bytes), limit)
}

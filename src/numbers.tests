import ./helpers { mersenne }
import ./naturals { nat }

fn value_of(text: Str) -> Nat? { parse(text)?.nat }

expect value_of("2^67-1") == value_of("147573952589676412927")
expect value_of("016^064+01") == mersenne(256).add(nat(2))
expect value_of("2^{"0".repeat(40)}5") == nat(32)
expect value_of("{mersenne(89)}^1+{mersenne(89)}") == mersenne(89).shl(1)

test "a small form has its value, if that and its parts are in range" {
  for a in 0..=11 {
    for b in 0..=4 {
      for (ending, c) in [("", 0), ("+0", 0), ("-0", 0), ("+2", 2), ("-1", -1), ("-9", -9)] {
        value = a.pow(b) + c
        expected: Nat? = if a >= 2 and b >= 1 and value >= 2 { nat(value) } else { none }
        expect value_of("{a}^{b}{ending}") == expected
      }
    }
  }
}

test "there are no other forms" {
  unfinished = ["", "^", "2^", "^5", "2^5+", "2^5-", "5+1", "5-1"]
  signed = ["+2^5", "-2^5", "2^+5", "2^-5", "2^5++1", "2^5+-1", "2^5-+1", "2^5--1"]
  longer = ["2^2^2", "2^5+1+2", "2^5-1+2", "2^5+1-2", "2^5-1-2", "2^5+2^2", "1+2^5", "3*2^5"]
  stray = [" 2^5", "2 ^5", "2^ 5", "2^5 +1", "2^5\n", "(2^5)", "2^1_0", "2^５"]
  for text in each(unfinished, signed, longer, stray) { expect value_of(text) is none }
}

test "the limit is on a form's value, and not on its power" {
  expect form_limit.decimal() == "1" + "0".repeat(131_071)
  expect value_of("10^131071-1")?.add(one) == form_limit
  expect value_of("2^435408") == one.shl(435_408)
  for text in ["10^131071", "10^131071-0", "10^131071+1", "2^435409-1"] {
    expect value_of(text) is none
  }
}

test "an added term counts toward the limit" {
  nines = "9".repeat(max_form_digits - 1)
  expect value_of("2^3+{nines}1")?.add(one) == form_limit
  expect value_of("2^3+{nines}2") is none and value_of("2^3+{nines}99") is none
}

test "an exponent that's far too large is refused, and doesn't wrap around" {
  exponent = one.shl(each(31, 32, 56, 62, 63, 64, 128)).add(nat(2))
  for base in [0, 1, 2, 9, 1 << 62] { expect value_of("{base}^{exponent}+2") is none }
}

test "a power is given just when it's below the limit" (above_two: u64, above_one: u8) {
  (base, exponent) = (Nat.from_u64(above_two).add(nat(2)), Int(above_one) + 1)
  power = base.pow(exponent)
  expect power_below(base, exponent, power.add(one)) == power
  expect power_below(base, exponent, power) is none
}

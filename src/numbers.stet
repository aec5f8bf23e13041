// Reads the number to factor, which is in plain digits or in a form: A^B, A^B+C or A^B-C.
import big { Nat }
import system
import ./listings
import ./naturals { is_below, one }

pub const max_form_digits = 131_071

// The least value that's too large for a form.
const form_limit: Nat = naturals.nat(10).pow(max_form_digits)

// `form` is just what was typed, unless that was plain digits.
pub type Number { pub readonly nat: Nat, pub readonly form: Text? } where is_below(one, nat)

pub fn Number.as_typed(self) -> Text { @form else @nat.decimal() }

pub fn parse(text: Str) -> Number? {
  // Any number from 2 up is accepted in plain digits.
  claim every n: Nat {
    if n.value() >= 2 and listings.spells(text, n.value()) { result is not none }
  }

  plain = parse_nat(text)
  nat = plain else try parse_form(text)
  if not is_below(one, nat) { return none }
  Number { nat, form: if plain is none { text } else { none } }
}

pub fn parse_nat(text: Str) -> Nat? { Nat.parse_decimal(text, system.no_limit) }

// C moves the limit on the power, since a power that's too large may be brought back by it.
fn parse_form(text: Str) -> Nat? {
  if text.cut('+') is (power, some(digits)) {
    term = try parse_nat(digits)
    return (try parse_power(power, try form_limit.checked_sub(term))).add(term)
  }

  if text.cut('-') is (power, some(digits)) {
    term = try parse_nat(digits)
    return (try parse_power(power, form_limit.add(term))).checked_sub(term)
  }

  parse_power(text, form_limit)
}

// Reads A^B, if it's below `limit`.
fn parse_power(text: Str, limit: Nat) -> Nat? {
  (front, some(back)) = text.cut('^') else return none
  base = try parse_nat(front)
  exponent = try back.parse_digits(10)  // If no Int can hold it, the power is past any limit.
  if is_below(one, base) and exponent >= 1 { power_below(base, exponent, limit) } else { none }
}

// Returns none unless the power is below `limit`. It never works out one of over twice that length.
fn power_below(base: Nat, exponent: Int, limit: Nat) -> Nat? {
  require is_below(one, base), exponent >= 1

  if exponent > limit.bit_length() / (base.bit_length() - 1) { return none }

  power = base.pow(exponent)
  if is_below(power, limit) { power } else { none }
}

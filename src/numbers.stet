// Reads the number to factor, which is in plain digits or in a form: A^B, A^B+C or A^B-C.
import big { Nat }
import system
import ./listings
import ./naturals { is_below, one }

pub const max_form_digits = 131_071

// The least value that's too large for a form.
const form_limit: Nat = naturals.nat(10).pow(max_form_digits)

// `form` is just what was typed, unless that was plain digits.
pub type Number { pub readonly nat: Nat, pub readonly form: Text? } where is_below(one, nat)
  claim if @form is some(form) { listings.number_value(form) == some(@nat.value()) }

pub fn Number.as_typed(self) -> Text { @form else @nat.decimal() }

pub fn parse(text: Str) -> Number? {
  claim if result is some(number) { listings.number_value(text) == some(number.nat.value()) }

  spec is_plain = listings.digits_value(text) is not none
  claim if result is some(number) {
    if is_plain { number.form is none } else { number.form is some(form) and form == text }
  }

  // A form is accepted just when its value is in range.
  claim if not is_plain and listings.form_value(text) is some(n) {
    (result is not none) == (2 <= n < form_limit.value())
  }

  // Any number from 2 up is accepted in plain digits.
  claim every n: Nat {
    if n.value() >= 2 and listings.spells(text, n.value()) { result is not none }
  }

  plain = parse_nat(text)
  nat = plain else try parse_form(text)
  if not is_below(one, nat) { return none }
  Number { nat, form: if plain is none { text } else { none } }
}

pub fn parse_nat(text: Str) -> Nat? {
  claim result?.value() == listings.digits_value(text)

  Nat.parse_decimal(text, system.no_limit)
}

// C moves the limit on the power, since a power that's too large may be brought back by it.
fn parse_form(text: Str) -> Nat? {
  claim result?.value() == if_below(listings.form_value(text), form_limit)

  if text.cut('+') is (power, some(digits)) {
    term = try parse_nat(digits)
    return (try parse_power(power, try form_limit.checked_sub(term))).add(term)
  }

  if text.cut('-') is (power, some(digits)) {
    term = try parse_nat(digits)
    return (try parse_power(power, form_limit.add(term))).checked_sub(term)
  }

  parse_power(text, form_limit)
}

// Reads A^B, if it's below `limit`.
fn parse_power(text: Str, limit: Nat) -> Nat? {
  claim result?.value() == if_below(listings.power_value(text), limit)

  (front, some(back)) = text.cut('^') else return none
  prove text.bytes.parts('^') == [front.bytes, back.bytes] or back.has('^')
  base = try parse_nat(front)
  exponent = back.parse_digits(10) else {
    // If it's a number that no Int can hold, the power is past any limit.
    proof long_power_is_larger(base, value_of_digits(back, 10), limit)
    return none
  }

  prove listings.digits_value(back) == some(exponent)
  if is_below(one, base) and exponent >= 1 { power_below(base, exponent, limit) } else { none }
}

// Returns none unless the power is below `limit`. It never works out one of over twice that length.
fn power_below(base: Nat, exponent: Int, limit: Nat) -> Nat? {
  require is_below(one, base), exponent >= 1
  claim result?.value() == if_below(base.value().power(exponent), limit)

  proof long_power_is_larger(base, exponent, limit)
  if exponent > limit.bit_length() / (base.bit_length() - 1) { return none }

  proof naturals.powers_agree(base.value(), exponent)
  power = base.pow(exponent)
  if is_below(power, limit) { power } else { none }
}

spec fn if_below(value: Int?, limit: Nat) -> Int? {
  if 0 <= (try value) < limit.value() { value } else { none }
}

proof fn long_power_is_larger(base: Nat, exponent: Int, limit: Nat) {
  spec bits = base.bit_length() - 1
  spec is_long = bits >= 1 and bits * exponent >= limit.bit_length()
  claim if is_long { base.value().power(exponent) > limit.value() }

  if is_long {
    naturals.powers_agree(2, limit.bit_length())
    power_grows_with_base(Int(2).power(bits), base.value(), exponent)
    power_of_power(2, bits, exponent)
    power_grows_with_exponent(2, limit.bit_length(), bits * exponent)
  }
}

// The numbers on an invoice: quantities, prices and amounts.
import decimal as decimal_text
import error
import json

pub const max_whole_digits = 18
pub const max_decimals = 15

pub const one: i128 = 1_000_000_000_000_000
pub const limit: i128 = 1_000_000_000_000_000_000 * one

// An exact decimal, as a count of 10^-15. Every field has the same scale, so numbers add and
// compare as they are. A Decimal's 18 digits couldn't hold an NF-e price, which has up to 21.
pub type Number = i128 where 0 <= it < limit

pub type Decimals = Int where 0 <= it <= max_decimals
pub type WholeDigits = Int where 1 <= it <= max_whole_digits

pub table power_of_ten(exponent: Int) -> Int {
  0    => 1
  1    => 10
  2    => 100
  3    => 1_000
  4    => 10_000
  5    => 100_000
  6    => 1_000_000
  7    => 10_000_000
  8    => 100_000_000
  9    => 1_000_000_000
  10   => 10_000_000_000
  11   => 100_000_000_000
  12   => 1_000_000_000_000
  13   => 10_000_000_000_000
  14   => 100_000_000_000_000
  15   => 1_000_000_000_000_000
  16   => 10_000_000_000_000_000
  17   => 100_000_000_000_000_000
  18   => 1_000_000_000_000_000_000
  else => panic("no number has that many digits")
}

// The gap between two neighboring numbers that have this many decimals.
pub fn step(decimals: Decimals) -> Number {
  claim result * power_of_ten(decimals) == one

  power_of_ten(max_decimals - decimals)
}

// `spells` and every field's length rely on the table above.
pub proof fn powers_are_right(exponent: WholeDigits) {
  claim power_of_ten(0) == 1 and power_of_ten(exponent) == 10 * power_of_ten(exponent - 1)
}

pub fn is_whole(value: Number) -> Bool { value % one == 0 }

// The fewest decimals that show the whole value.
pub fn decimals_needed(value: Number) -> Decimals {
  claim value % step(result) == 0
  claim every fewer in 0..result { value % step(fewer) != 0 }

  for decimals in 0..max_decimals {
    if value % step(decimals) == 0 { return decimals }
  }

  max_decimals
}

// What `read` asks of its text, for messages.
pub const requirement: error.Sentence =
  "must be 0 or more, with up to 18 digits before a point and 15 after it"

// Reads text such as "12.50" or "1e-5". Returns none for a value that a Number can't hold exactly.
pub fn read(written: Str) -> Number? {
  parts = try decimal_text.split(written)
  (digits, exponent) = parts.significant()
  if digits.is_empty() { return 0 }
  if parts.is_negative { return none }
  if exponent < -max_decimals or exponent > max_whole_digits - digits.size { return none }

  var value: i128 = 0
  for digit in digits.bytes { value = value * 10 + (digit - '0') }
  for _ in 0..exponent + max_decimals { value *= 10 }
  value
}

// Reads a JSON number or a string that holds one, without going through a float.
pub fn from_json(node: json.Node) -> Number fails json.Error {
  written = match node.value() {
    :number(digits) | :text(digits) => digits
    :missing => fail node.error("is needed")
    else => fail node.error("must be a number")
  }

  read(written) else fail node.error("{requirement}")
}

pub spec fn before_point(printed: [u8]) -> [u8] { printed[..printed.find('.') else printed.size] }

pub spec fn after_point(printed: [u8]) -> [u8] {
  point = printed.find('.') else return []
  printed[point + 1..]
}

spec fn is_digits(printed: [u8]) -> Bool {
  printed.size > 0 and every byte in printed { '0' <= byte <= '9' }
}

// Whether this is just digits and an optional point, and someone who reads it gets exactly `value`.
pub spec fn spells(printed: [u8], value: Int) -> Bool {
  whole = before_point(printed)
  fraction = after_point(printed)
  is_digits(whole)
    and (is_digits(fraction) or not printed.has('.'))
    and fraction.size <= max_decimals
    and value
      == value_of_digits(whole, 10) * one + value_of_digits(fraction, 10) * step(fraction.size)
}

// Pads the value to `min_decimals`. It's never rounded, so it may have more.
pub fn text(value: Number, min_decimals: Decimals = 0) -> Text {
  claim spells(result.bytes, value)
  claim before_point(result.bytes) == decimal(value / one)
  claim after_point(result.bytes).size == max(decimals_needed(value), min_decimals)

  decimals = max(decimals_needed(value), min_decimals)
  prove value % step(decimals) == 0 by {
    coarser_step_divides(value, decimals_needed(value), decimals)
  }

  whole = Int(value / one)
  proof number_reads_back(whole, 0)
  if decimals == 0 { return "{whole}" }

  fraction = Int(value % one / step(decimals))
  prove fraction < power_of_ten(decimals) and value == whole * one + fraction * step(decimals) by {
    cases decimals
  }

  proof number_reads_back(fraction, decimals)
  proof digit_count(fraction, decimals)
  proof joined_at_point(decimal(whole), zero_padded(fraction, decimals))
  "{whole}.{fraction.zero_pad(decimals)}"
}

proof fn coarser_step_divides(value: Number, coarse: Decimals, fine: Decimals) {
  require coarse <= fine, value % step(coarse) == 0
  claim value % step(fine) == 0

  if coarse < fine { coarser_step_divides(value, coarse + 1, fine) }
}

pub proof fn digit_count(n: Int, digits: WholeDigits) {
  require 0 <= n < power_of_ten(digits)
  claim decimal(n).size <= digits

  if n >= 10 { digit_count(n / 10, digits - 1) }
}

proof fn joined_at_point(whole: [u8], fraction: [u8]) {
  require not whole.has('.')
  claim before_point(whole + ['.'] + fraction) == whole
  claim after_point(whole + ['.'] + fraction) == fraction
}

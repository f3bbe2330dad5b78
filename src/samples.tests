// Short ways for tests to write sales and profiles.
import json
import ./number { Number }
import ./profile { Profile }
import ./sale { Line, Sale }

pub fn number_of(written: Str) -> Number { number.read(written) else panic("not a number") }

// Reads a line such as "3 x 3.33 = 10.00", or with a discount, "3 x 3.33 - 1 = 9.00".
pub fn line_of(written: Str) -> Line {
  words = written.words().list()
  if words is [quantity, "x", unit_price, "-", discount, "=", total] {
    return Line { ..line_of("{quantity} x {unit_price} = {total}"), discount: number_of(discount) }
  }

  [quantity, "x", unit_price, "=", total] = words else panic("not a line")
  Line {
    item: "item",
    tax_category: "standard",
    quantity: number_of(quantity),
    unit_price: number_of(unit_price),
    total: number_of(total),
  }
}

// A sale whose lines add up.
pub fn sale_of(written: [Str]) -> Sale {
  lines = written.map(each => line_of(each))
  Sale { id: "A1", paid: lines.sum(line => line.total), lines }
}

pub const rounded = "gross = round(quantity * unit_price, 2)"

pub const truncated = "gross = truncate(quantity * unit_price, 2)"
pub const within_a_cent = "abs(gross - quantity * unit_price) <= 0.01"
pub const not_free = "unit_price > 0"

pub const no_repairs = `"max_price_change": {}`
pub const price_may_move = `"max_price_change": {"amount": 0.01, "percent": 1}`

// `rule` may be several record equations, with `;` between them.
pub fn profile_json(
  rule: Str = rounded,
  repairs: [Str] = [no_repairs],
  sale_rules: [Str] = [],
) -> Text {
  """
    \{
      "fields": \{
        "quantity": \{"whole_digits": 11, "decimals": 4},
        "unit_price": \{"whole_digits": 11, "decimals": 2},
        "amount": \{"whole_digits": 13, "decimals": 2}
      },
      "record_equations": [{rule.split(';').map(each => json.quote(each.trim())).join(", ")}],
      "sale_equations": [{sale_rules.map(each => json.quote(each)).join(", ")}],
      "repairs": \{{repairs.join(", ")}}
    }
    """
}

pub fn profile_of(
  rule: Str = rounded,
  repairs: [Str] = [no_repairs],
  sale_rules: [Str] = [],
) -> Profile {
  profile.read(profile_json(rule, repairs, sale_rules))
}

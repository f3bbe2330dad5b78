// Which repairs a profile permits, and how far each may go.
import json
import ./number { Decimals, Number }
import ./record { Record }
import ./sale { Line }

pub data Repairs {
  max_price_change: Limit,
  max_price_decimals: Decimals,
  split: Bool,
  max_discount: Limit,
  max_surcharge: Limit,
}

type BasisPoints = Int where 0 <= it <= 10_000

// A fixed amount plus a share of the number that's being repaired. The default permits nothing.
pub data Limit { amount: Number = 0, share: BasisPoints = 0 }

// Whether a change is no more than the amount plus the share, with nothing rounded.
pub spec fn Limit.allows(self, change: Int, base: Int) -> Bool {
  (change - @amount) * 10_000 <= base * @share
}

pub fn Limit.on(self, base: Number) -> i128 {
  claim every change: i128 { (change <= result) == @allows(change, base) }

  @amount + base * @share / 10_000
}

pub spec fn Repairs.keeps_limits(self, line: Line, entry: Record) -> Bool {
  @max_price_change.allows(entry.unit_price - line.unit_price, line.unit_price)
    and @max_price_change.allows(line.unit_price - entry.unit_price, line.unit_price)
    and @max_discount.allows(entry.discount - entry.given_discount, line.total)
    and @max_surcharge.allows(entry.surcharge, line.total)
}

// A part is never empty, and never cuts a unit of something that was sold in whole ones.
pub spec fn is_part_of(quantity: Int, line: Line) -> Bool {
  quantity > 0 and if line.quantity % number.one == 0 { quantity % number.one == 0 } else { true }
}

// Whether a record may stand for all or part of this line.
pub fn Repairs.permit(self, line: Line, entry: Record) -> Bool {
  claim result
    == (@keeps_limits(line, entry)
      and (entry.quantity == line.quantity or (@split and is_part_of(entry.quantity, line))))

  // What a profile doesn't mention never happens.
  claim if result and @max_price_change == (Limit {}) { entry.unit_price == line.unit_price }
  claim if result and not @split { entry.quantity == line.quantity }
  claim if result and @max_discount == (Limit {}) { entry.discount == entry.given_discount }
  claim if result and @max_surcharge == (Limit {}) { entry.surcharge == 0 }

  (entry.unit_price - line.unit_price).abs() <= @max_price_change.on(line.unit_price)
    and (entry.quantity == line.quantity or @permit_part(line, entry.quantity))
    and entry.discount - entry.given_discount <= @max_discount.on(line.total)
    and entry.surcharge <= @max_surcharge.on(line.total)
}

// A whole quantity may count things that can't be cut, so it's only split into whole ones.
fn Repairs.permit_part(self, line: Line, quantity: Number) -> Bool {
  @split and quantity > 0 and (number.is_whole(quantity) or not number.is_whole(line.quantity))
}

// `price_decimals` is how many a price has when it isn't repaired.
pub fn read(node: json.Node, price_decimals: Decimals) -> Repairs fails json.Error {
  node.deny_unknown_names([
    "max_price_change", "max_price_decimals", "split", "max_discount", "max_surcharge",
  ])
  max_price_decimals = node.at("max_price_decimals").opt_int(price_decimals, number.max_decimals)
  Repairs {
    max_price_change: read_limit(node.at("max_price_change")),
    max_price_decimals: max_price_decimals else price_decimals,
    split: node.at("split").opt_bool() else false,
    max_discount: read_optional_limit(node.get("max_discount")),
    max_surcharge: read_optional_limit(node.get("max_surcharge")),
  }
}

fn read_optional_limit(node: json.Node?) -> Limit {
  if node is some(given) { read_limit(given) } else { Limit {} }
}

fn read_limit(node: json.Node) -> Limit {
  node.deny_unknown_names(["amount", "percent"])
  var limit = Limit {}
  if node.get("amount") is some(amount) { limit.amount = number.from_json(amount) }
  if node.get("percent") is some(percent) {
    value = number.from_json(percent)
    if value > 100 * number.one or number.decimals_needed(value) > 2 {
      fail percent.error("must be 0 to 100, with up to 2 decimals")
    }

    limit.share = Int(value / number.step(2))
  }

  limit
}

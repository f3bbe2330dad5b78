// A sale as the provider receives it. Its totals are right, but may not multiply out.
import json
import ./number { Number }
import ./record { Target }

pub type Quantity = Number where it > 0

pub data Line {
  item: Text,
  tax_category: Text,
  quantity: Quantity,
  unit_price: Number,
  total: Number,  // with the line's own discount taken off
  discount: Number? = none,
  // These two aren't read. `sharing.share` fills them in.
  coupon_share: Number = 0,
  freight_share: Number = 0,
}

pub fn Line.own_discount(self) -> Number { @discount else 0 }

// What the line's gross should come to, which may be too large for a Number.
pub fn Line.gross(self) -> i128 { @total + @own_discount() }

pub fn Line.target(self) -> Target {
  Target {
    gross: @gross(),
    given_discount: @own_discount() + @coupon_share,
    freight: @freight_share,
  }
}

// What the customer paid for this line.
pub spec fn Line.charge(self) -> Int { @total - @coupon_share + @freight_share }

pub data Sale {
  id: Text,
  paid: Number,
  lines: List<Line>,
  coupon: Number? = none,
  freight: Number? = none,
}

// An amount counts even if it's 0.
pub fn Sale.has_given_amounts(self) -> Bool {
  @coupon is not none or @freight is not none or @lines.any(line => line.discount is not none)
}

// With a coupon, this may rightly be too large for a Number. Returns none if it's far beyond one.
pub fn Sale.lines_total(self) -> i128? {
  claim if result is some(total) { total == @lines.sum(line => line.total) }
  claim every total: i128 {
    if total == @lines.sum(line => line.total) { result is not none }
  }

  var total: i128 = 0
  for line in @lines { total = try total.checked_add(line.total) }
  total
}

pub spec fn Sale.amount_due(self) -> Int {
  @lines.sum(line => line.total) - (@coupon else 0) + (@freight else 0)
}

pub fn Sale.adds_up(self) -> Bool {
  claim result == (@amount_due() == @paid)

  @lines_total() == some(@paid + (@coupon else 0) - (@freight else 0))
}

// An unknown key is an error, since it might be an amount that the invoice would then leave out.
pub fn read(source: [u8]) -> Sale fails json.Error {
  document = json.parse(source)

  // Half a pair would be read as U+FFFD, which would change an id or merge two tax categories.
  if json.has_lone_surrogate(source) {
    fail document.root().error("must not have an escape for half a surrogate pair")
  }

  document.deny_unknown_names(["id", "paid", "lines", "coupon", "freight"])
  Sale {
    id: document.at("id").text(min: 1),
    paid: number.from_json(document.at("paid")),
    lines: document.at("lines").list(min_items: 1, node => read_line(node)),
    coupon: read_optional(document.root(), "coupon"),
    freight: read_optional(document.root(), "freight"),
  }
}

fn read_line(node: json.Node) -> Line {
  node.deny_unknown_names(["item", "tax_category", "quantity", "unit_price", "total", "discount"])
  quantity = node.at("quantity")
  Line {
    item: node.at("item").text(min: 1),
    tax_category: node.at("tax_category").text(min: 1),
    quantity: Quantity.of(number.from_json(quantity))
      else fail quantity.error("must be more than 0"),
    unit_price: number.from_json(node.at("unit_price")),
    total: number.from_json(node.at("total")),
    discount: read_optional(node, "discount"),
  }
}

fn read_optional(node: json.Node, name: Str) -> Number? { number.from_json(try node.get(name)) }

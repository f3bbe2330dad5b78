// A sale as the provider receives it. Its totals are right, but may not multiply out.
import json
import ./number { Number }
import ./record { Target }

pub type Quantity = Number where it > 0

pub data Line {
  item: Text,
  tax_category: Text,
  quantity: Quantity,
  unit_price: Number,
  total: Number,  // with the line's own discount taken off
  discount: Number? = none,
}

pub fn Line.own_discount(self) -> Number { @discount else 0 }

// What the line's gross should come to, which may be too large for a Number.
pub fn Line.gross(self) -> i128 { @total + @own_discount() }

pub fn Line.target(self) -> Target { Target { gross: @gross(), given_discount: @own_discount() } }

pub data Sale { id: Text, paid: Number, lines: List<Line> }

// An amount counts even if it's 0.
pub fn Sale.has_given_amounts(self) -> Bool { @lines.any(line => line.discount is not none) }

// Returns none if the sum is too large for a Number.
pub fn Sale.lines_total(self) -> Number? {
  claim if result is some(total) { total == @lines.sum(line => line.total) }
  claim every total: Number {
    if total == @lines.sum(line => line.total) { result is not none }
  }

  var total: Number = 0
  for line in @lines { total = try Number.of(total + line.total) }
  total
}

// An unknown key is an error, since it might be an amount that the invoice would then leave out.
pub fn read(source: [u8]) -> Sale fails json.Error {
  document = json.parse(source)

  // Half a pair would be read as U+FFFD, which would change an id or merge two tax categories.
  if json.has_lone_surrogate(source) {
    fail document.root().error("must not have an escape for half a surrogate pair")
  }

  document.deny_unknown_names(["id", "paid", "lines"])
  Sale {
    id: document.at("id").text(min: 1),
    paid: number.from_json(document.at("paid")),
    lines: document.at("lines").list(min_items: 1, node => read_line(node)),
  }
}

fn read_line(node: json.Node) -> Line {
  node.deny_unknown_names(["item", "tax_category", "quantity", "unit_price", "total", "discount"])
  quantity = node.at("quantity")
  Line {
    item: node.at("item").text(min: 1),
    tax_category: node.at("tax_category").text(min: 1),
    quantity: Quantity.of(number.from_json(quantity))
      else fail quantity.error("must be more than 0"),
    unit_price: number.from_json(node.at("unit_price")),
    total: number.from_json(node.at("total")),
    discount: read_optional(node, "discount"),
  }
}

fn read_optional(node: json.Node, name: Str) -> Number? { number.from_json(try node.get(name)) }

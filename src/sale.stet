// A sale as the provider receives it. Its totals are right, but may not multiply out.
import json
import ./number { Number }
import ./record { Target }

pub type Quantity = Number where it > 0

pub data Line {
  item: Text,
  tax_category: Text,
  quantity: Quantity,
  unit_price: Number,
  total: Number,  // with the line's own discount taken off
  discount: Number? = none,
  // These two aren't read. `sharing.share` fills them in.
  coupon_share: Number = 0,
  freight_share: Number = 0,
}

pub fn Line.own_discount(self) -> Number { @discount else 0 }

// What the line's gross should come to, which may be too large for a Number.
pub fn Line.gross(self) -> i128 { @total + @own_discount() }

pub fn Line.target(self) -> Target {
  Target {
    gross: @gross(),
    given_discount: @own_discount() + @coupon_share,
    freight: @freight_share,
  }
}

// What the customer paid for this line.
pub spec fn Line.charge(self) -> Int { @total - @coupon_share + @freight_share }

pub data Sale {
  id: Text,
  paid: Number,
  lines: List<Line>,
  coupon: Number? = none,
  freight: Number? = none,
}

// An amount counts even if it's 0.
pub fn Sale.has_given_amounts(self) -> Bool {
  @coupon is not none or @freight is not none or @lines.any(line => line.discount is not none)
}

// With a coupon, this may rightly be too large for a Number. Returns none if it's far beyond one.
pub fn Sale.lines_total(self) -> i128? {
  claim if result is some(total) { total == @lines.sum(line => line.total) }
  claim every total: i128 {
    if total == @lines.sum(line => line.total) { result is not none }
  }

  var total: i128 = 0
  for line in @lines { total = try total.checked_add(line.total) }
  total
}

pub spec fn Sale.amount_due(self) -> Int {
  @lines.sum(line => line.total) - (@coupon else 0) + (@freight else 0)
}

pub fn Sale.adds_up(self) -> Bool {
  claim result == (@amount_due() == @paid)

  @lines_total() == some(@paid + (@coupon else 0) - (@freight else 0))
}

// Repeated keys are refused later, where it's known which sale and line they're in.
fn parse(source: [u8]) -> json.Doc {
  json.parse_with(source, json.Options { allow_duplicates: true, keep_deeper_raw: true })
}

// An error's path is as staff would say it, such as "paid" or "line 2: quantity".
pub fn read(source: [u8]) -> Sale fails json.Error {
  document = parse(source)
  check_keys(document.root(), ["id", "paid", "lines", "coupon", "freight"])
  lines = document.at("lines")
  id = read_id(document.root()) catch e {
    // The report will show that there's no id, so it names a bad line instead, if there is one.
    if lines.as_list() is not none { _ = read_lines(lines, min_lines: 0) }
    fail e
  }

  Sale {
    id,
    paid: number.from_json(document.at("paid")),
    lines: read_lines(lines, min_lines: 1),
    coupon: read_optional(document.root(), "coupon"),
    freight: read_optional(document.root(), "freight"),
  }
}

// The id of a sale that may not be valid, if that much can be read.
pub fn id_in(source: [u8]) -> Text? {
  read_id(parse(source).root()) catch _ { none }
}

fn read_id(node: json.Node) -> Text {
  check_not_repeated(node, "id")
  read_text(node.at("id"))
}

fn read_lines(list: json.Node, min_lines: Int) -> List<Line> {
  var at = -1
  list.list(min_items: min_lines, node => {
    at += 1
    read_line(node) catch e {
      key = e.path.trim_prefix("lines[{at}]").trim_prefix(".")
      fail json.Error {
        ..e,
        path: if key.is_empty() { "line {at + 1}:" } else { "line {at + 1}: {key}" },
      }
    }
  })
}

fn read_line(node: json.Node) -> Line {
  check_keys(node, ["item", "tax_category", "quantity", "unit_price", "total", "discount"])
  quantity = node.at("quantity")
  Line {
    item: read_text(node.at("item")),
    tax_category: read_text(node.at("tax_category")),
    quantity: Quantity.of(number.from_json(quantity))
      else fail quantity.error("must be more than 0"),
    unit_price: number.from_json(node.at("unit_price")),
    total: number.from_json(node.at("total")),
    discount: read_optional(node, "discount"),
  }
}

// An unknown or repeated key is an error, since it might be an amount that the invoice would then
// leave out.
fn check_keys(node: json.Node, names: [Str]) {
  if node.as_object() is none { fail node.error("must be an object") }
  node.deny_unknown_names(names)
  if not node.has_duplicate_names() { return }
  for name in names { check_not_repeated(node, name) }
}

fn check_not_repeated(node: json.Node, name: Str) {
  var count = 0
  for member in node.entries() { count += Int(member.name == name) }
  if count > 1 { fail node.at(name).error("is a duplicate key") }
}

// Half a pair is read as U+FFFD, which would change an id or merge two tax categories.
fn read_text(node: json.Node) -> Text {
  text = node.text(min: 1)
  if text.contains("\u{FFFD}") and json.has_lone_surrogate(node.json()) {
    fail node.error("must not have an escape for half a surrogate pair")
  }

  text
}

fn read_optional(node: json.Node, name: Str) -> Number? { number.from_json(try node.get(name)) }

// A sale as the provider receives it. Its totals are right, but may not multiply out.
import json
import ./number { Number }
import ./record { Target }

pub type Quantity = Number where it > 0

pub data Line {
  item: Text,
  tax_category: Text,
  quantity: Quantity,
  unit_price: Number,
  total: Number,  // with the line's own discount taken off
  discount: Number? = none,
  // These two aren't read. `sharing.share` fills them in.
  coupon_share: Number = 0,
  freight_share: Number = 0,
}

pub fn Line.own_discount(self) -> Number { @discount else 0 }

// What the line's gross should come to, which may be too large for a Number.
pub fn Line.gross(self) -> i128 { @total + @own_discount() }

pub fn Line.target(self) -> Target {
  Target {
    gross: @gross(),
    given_discount: @own_discount() + @coupon_share,
    freight: @freight_share,
  }
}

// What the customer paid for this line.
pub spec fn Line.charge(self) -> Int { @total - @coupon_share + @freight_share }

pub data Sale {
  id: Text,
  paid: Number,
  lines: List<Line>,
  coupon: Number? = none,
  freight: Number? = none,
}

// An amount counts even if it's 0.
pub fn Sale.has_given_amounts(self) -> Bool {
  @coupon is not none or @freight is not none or @lines.any(line => line.discount is not none)
}

// With a coupon, this may rightly be too large for a Number. Returns none if it's far beyond one.
pub fn Sale.lines_total(self) -> i128? {
  claim if result is some(total) { total == @lines.sum(line => line.total) }
  claim every total: i128 {
    if total == @lines.sum(line => line.total) { result is not none }
  }

  var total: i128 = 0
  for line in @lines { total = try total.checked_add(line.total) }
  total
}

pub spec fn Sale.amount_due(self) -> Int {
  @lines.sum(line => line.total) - (@coupon else 0) + (@freight else 0)
}

pub fn Sale.adds_up(self) -> Bool {
  claim result == (@amount_due() == @paid)

  @lines_total() == some(@paid + (@coupon else 0) - (@freight else 0))
}

// Why some text isn't a sale. It has the sale's id, if that much can be read.
pub data Invalid { id: Text?, mistake: Mistake }

pub Invalid is Shown {
  fn text(self) -> Text {
    id = @id else return "not a valid sale: {@mistake}"
    "sale {id} is not valid: {@mistake}"
  }
}

pub data Mistake {
  line_number: Int? = none,  // counting from 1, or none outside the sale's lines
  key: Text = "",            // empty if the whole sale or line is wrong
  reason: Text,
}

pub Mistake is Shown {
  fn text(self) -> Text {
    var place = ""
    if @line_number is some(line_number) { place.add("line {line_number}: ") }
    if not @key.is_empty() { place.add("{printable(@key)} ") }
    place + @reason
  }
}

// An unknown key can be any text, so this cuts it short and replaces its control characters.
fn printable(key: Str) -> Text {
  var shown = ""
  json.add_path_step(edit shown, key)
  shown
}

pub fn read(source: [u8]) -> Sale fails Invalid {
  // Repeated keys are refused later, where it's known which sale and line they're in.
  options = json.Options { allow_duplicates: true, keep_deeper_raw: true }
  document = json.parse_with(source, options) catch e {
    fail Invalid { id: none, mistake: Mistake { reason: "{e.reason}" } }
  }

  read_sale(document.root()) catch mistake {
    fail Invalid { id: read_id(document.root()) catch _ { none }, mistake }
  }
}

fn read_sale(node: json.Node) -> Sale fails Mistake {
  check_keys(node, ["id", "paid", "lines", "coupon", "freight"])
  Sale {
    // A report already shows that there's no id, so it names a bad line instead, if there is one.
    id: read_id(node) catch bad_id { fail (first_bad_line(node) else bad_id) },
    paid: read_key(node, "paid", number.from_json),
    lines: read_lines(node),
    coupon: read_optional(node, "coupon"),
    freight: read_optional(node, "freight"),
  }
}

fn read_id(sale: json.Node) -> Text fails Mistake {
  check_not_repeated(sale, "id")
  read_key(sale, "id", read_text)
}

fn read_lines(sale: json.Node) -> List<Line> fails Mistake {
  nodes = sale.at("lines").items() catch e { fail mistake_in("lines", e) }
  var lines = List<Line>()
  for node in nodes {
    line = read_line(node) catch mistake { fail Mistake { ..mistake, line_number: lines.size + 1 } }
    lines.push(line)
  }

  if lines.is_empty() {
    fail Mistake { key: "lines", reason: "must have 1 or more items" }
  }

  lines
}

fn first_bad_line(sale: json.Node) -> Mistake? {
  for at, node in (try sale.at("lines").as_list()).list() {
    _ = read_line(node) catch mistake { return Mistake { ..mistake, line_number: at + 1 } }
  }

  none
}

fn read_line(node: json.Node) -> Line fails Mistake {
  check_keys(node, ["item", "tax_category", "quantity", "unit_price", "total", "discount"])
  Line {
    item: read_key(node, "item", read_text),
    tax_category: read_key(node, "tax_category", read_text),
    quantity: read_key(node, "quantity", read_quantity),
    unit_price: read_key(node, "unit_price", number.from_json),
    total: read_key(node, "total", number.from_json),
    discount: read_optional(node, "discount"),
  }
}

// An unknown or repeated key is an error, since it might be an amount that the invoice would then
// leave out.
fn check_keys(node: json.Node, keys: [Str]) fails Mistake {
  members = node.as_object() else fail Mistake { reason: "must be an object" }

  // The library's reason may suggest the key that was meant.
  node.deny_unknown_names(keys) catch e {
    unknown =
      members.first_where(member => not keys.has(member.name)) else panic("a key was refused")
    fail mistake_in(unknown.name, e)
  }

  if not node.has_duplicate_names() { return }
  for key in keys { check_not_repeated(node, key) }
}

fn check_not_repeated(node: json.Node, key: Str) fails Mistake {
  members = node.as_object() else return
  var count = 0
  for member in members { count += Int(member.name == key) }
  if count > 1 { fail Mistake { key, reason: "is a duplicate key" } }
}

fn read_key<T: Owned>(
  node: json.Node,
  key: Str,
  read_value: fn(json.Node) -> T fails json.Error,
) -> T fails Mistake {
  read_value(node.at(key)) catch e { fail mistake_in(key, e) }
}

fn read_optional(node: json.Node, key: Str) -> Number? fails Mistake {
  number.from_json(try node.get(key)) catch e { fail mistake_in(key, e) }
}

fn mistake_in(key: Str, error: json.Error) -> Mistake { Mistake { key, reason: "{error.reason}" } }

fn read_quantity(node: json.Node) -> Quantity {
  Quantity.of(number.from_json(node)) else fail node.error("must be more than 0")
}

// Half a pair is read as U+FFFD, which would change an id or merge two tax categories.
fn read_text(node: json.Node) -> Text {
  text = node.text(min: 1)
  if text.contains("\u{FFFD}") and json.has_lone_surrogate(node.json()) {
    fail node.error("must not have an escape for half a surrogate pair")
  }

  text
}

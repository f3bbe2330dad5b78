// Joins a sale's repeated scans of an item into one line.
import ./number { Number }
import ./sale { Line, Quantity, Sale }

// For each line of a merged sale, the supplied lines that are in it, counting from 1.
pub type LineNumbers = List<List<Int>>

pub data Merged { sale: Sale, line_numbers: LineNumbers }

// Whether this is the supplied sale, with each of its lines counted exactly once.
pub spec fn Merged.accounts_for(self, supplied: Sale) -> Bool {
  @sale == Sale { ..supplied, lines: @sale.lines }
    and @line_numbers.size == @sale.lines.size
    and (every at, line in @sale.lines { stands_for(line, @line_numbers[at], supplied.lines) })
    and (every at in 0..supplied.lines.size {
      @line_numbers.count(scans => scans.has(at + 1)) == 1
    })
    and sell_the_same(@sale.lines, supplied.lines)
}

// Whether `scans` lists just the line's repeats, in rising order, and the line is their sum.
spec fn stands_for(line: Line, scans: [Int], supplied: [Line]) -> Bool {
  scans.size > 0
    and (every at in 1..scans.size { scans[at - 1] < scans[at] })
    and (every scan in scans { 1 <= scan <= supplied.size })
    and (every at, each in supplied { scans.has(at + 1) == is_repeat(each, line) })
    and line.quantity == supplied.sum(each => if is_repeat(each, line) { each.quantity } else { 0 })
    and line.total == supplied.sum(each => if is_repeat(each, line) { each.total } else { 0 })
    and line.own_discount()
      == supplied.sum(each => if is_repeat(each, line) { each.own_discount() } else { 0 })
}

spec fn is_repeat(a: Line, b: Line) -> Bool {
  a.item == b.item and a.unit_price == b.unit_price and a.tax_category == b.tax_category
}

// Whatever counts as a repeat, no item's quantity or category's value may change, or the discounts.
spec fn sell_the_same(a: [Line], b: [Line]) -> Bool {
  (every item: Text { quantity_of(a, item) == quantity_of(b, item) })
    and (every category: Text { value_of(a, category) == value_of(b, category) })
    and a.sum(line => line.own_discount()) == b.sum(line => line.own_discount())
}

spec fn quantity_of(lines: [Line], item: Text) -> Int {
  lines.sum(line => if line.item == item { line.quantity } else { 0 })
}

spec fn value_of(lines: [Line], category: Text) -> Int {
  lines.sum(line => if line.tax_category == category { line.total } else { 0 })
}

// What repeats have in common. A record has one tax category, so merging lines from two would move
// value between them.
type Product { item: Text, tax_category: Text, unit_price: Number }

fn product_of(line: Line) -> Product {
  Product { item: line.item, tax_category: line.tax_category, unit_price: line.unit_price }
}

type Group { line: Line, line_numbers: List<Int> }

// Returns none if a sum is too large for a Number, and so for any field.
pub fn repeats(sale: Sale) -> Merged? {
  claim if result is some(merged) { merged.accounts_for(sale) }

  groups = try groups_of(sale.lines)
  Merged {
    sale: Sale { ..sale, lines: groups.map(group => group.line) },
    line_numbers: groups.map(group => group.line_numbers),
  }
}

// They're in the order of their first lines.
fn groups_of(lines: [Line]) -> List<Group>? {
  claim if result is some(groups) {
    (every group in groups { stands_for(group.line, group.line_numbers, lines) })
      and (every at in 0..lines.size { groups.count(group => group.line_numbers.has(at + 1)) == 1 })
      and sell_the_same(groups.map(group => group.line), lines)
  }

  var groups = Map<Product, Group>()
  for at, line in lines {
    invariant every key, group in groups {
      product_of(group.line) == key and stands_for(group.line, group.line_numbers, lines[..at])
    }

    invariant every done in lines[..at] { groups.has(product_of(done)) }
    invariant every done in 0..at {
      groups.values().count(group => group.line_numbers.has(done + 1)) == 1
    }

    invariant sell_the_same(groups.values().map(group => group.line), lines[..at])

    product = product_of(line)
    if edit groups.get(product) is some(group) {
      group.line = try joined(group.line, line)
      group.line_numbers.push(at + 1)
    } else {
      groups[product] = Group { line, line_numbers: [at + 1] }
    }
  }

  groups.values()
}

fn joined(first: Line, repeat: Line) -> Line? {
  has_discount = first.discount is not none or repeat.discount is not none
  discount = try Number.of(first.own_discount() + repeat.own_discount())
  Line {
    ..first,
    quantity: try Quantity.of(first.quantity + repeat.quantity),
    total: try Number.of(first.total + repeat.total),
    discount: if has_discount { discount } else { none },
  }
}

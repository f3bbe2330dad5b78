// Joins a sale's repeated scans of an item into one line.
import ./number { Number }
import ./sale { Line, Quantity, Sale }

// For each line of a merged sale, the supplied lines that are in it, counting from 1.
pub type LineNumbers = List<List<Int>>

pub data Merged { sale: Sale, line_numbers: LineNumbers }

// What repeats have in common. A record has one tax category, so merging lines from two would move
// value between them.
type Product { item: Text, tax_category: Text, unit_price: Number }

fn product_of(line: Line) -> Product {
  Product { item: line.item, tax_category: line.tax_category, unit_price: line.unit_price }
}

type Group { line: Line, line_numbers: List<Int> }

// Returns none if a sum is too large for a Number, and so for any field.
pub fn repeats(sale: Sale) -> Merged? {
  groups = try groups_of(sale.lines)
  Merged {
    sale: Sale { ..sale, lines: groups.map(group => group.line) },
    line_numbers: groups.map(group => group.line_numbers),
  }
}

// They're in the order of their first lines.
fn groups_of(lines: [Line]) -> List<Group>? {
  var groups = Map<Product, Group>()
  for at, line in lines {
    product = product_of(line)
    if edit groups.get(product) is some(group) {
      group.line = try joined(group.line, line)
      group.line_numbers.push(at + 1)
    } else {
      groups[product] = Group { line, line_numbers: [at + 1] }
    }
  }

  groups.values()
}

fn joined(first: Line, repeat: Line) -> Line? {
  has_discount = first.discount is not none or repeat.discount is not none
  discount = try Number.of(first.own_discount() + repeat.own_discount())
  Line {
    ..first,
    quantity: try Quantity.of(first.quantity + repeat.quantity),
    total: try Number.of(first.total + repeat.total),
    discount: if has_discount { discount } else { none },
  }
}

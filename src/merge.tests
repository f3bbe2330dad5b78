import ./samples { line_of, sale_of }

fn merged(sale: Sale) -> Merged { repeats(sale) else panic("its sums are small") }

test "repeats are added up where the first of them stood" {
  sale = sale_of(["1 x 4.50 = 4.50", "1 x 2 = 2", "2.5 x 4.5 = 11.25", "1 x 1 = 1", "3 x 2 = 6"])
  expect merged(sale) == Merged {
    sale: sale_of(["3.5 x 4.50 = 15.75", "4 x 2 = 8", "1 x 1 = 1"]),
    line_numbers: [[1, 3], [2, 5], [4]],
  }
}

test "another item, price or tax category isn't a repeat" {
  line = line_of("1 x 4.50 = 4.50")
  other = each(
    Line { ..line, item: "ITEM" },
    Line { ..line, item: "item " },
    line_of("1 x 4.500000000000001 = 4.50"),
    Line { ..line, tax_category: "exempt" },
  )
  sale = Sale { ..sale_of([]), lines: [line, other, other, line] }
  expect merged(sale).line_numbers == [[1, 4], [2, 3]]
}

test "a merged line has a discount if any of its scans has, even one of 0" {
  expect merged(sale_of(["1 x 3 - 1 = 2", "1 x 3 = 3", "1 x 3 - 0.5 = 2.5"])).sale
    == sale_of(["3 x 3 - 1.5 = 7.5"])
  expect merged(sale_of(["1 x 3 = 3", "1 x 3 - 0 = 3"])).sale == sale_of(["2 x 3 - 0 = 6"])
}

test "a sum that's too large for a number isn't merged" {
  line = line_of(each("5e17 x 0 = 0", "1 x 5e17 = 5e17", "1 x 5e17 - 5e17 = 0"))
  expect repeats(Sale { ..sale_of([]), lines: [line, line] }) is none
}

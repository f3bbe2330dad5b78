import ./samples { number_of }

// Each line is written as its tax category and its total, as in "A 1.50".
fn shares(amount: Str, written: [Str]) -> Text {
  lines = written.map(each => {
    [tax_category, total] = each.words().list() else panic("not a line")
    Line { ..samples.line_of("1 x {total} = {total}"), tax_category }
  })

  line_shares(number_of(amount), lines, 2).map(each => number.text(each)).join(" ")
}

test "categories get their shares before their lines do" {
  expect shares("0.02", ["A 1", "A 1", "B 1", "B 1"]) == "0.01 0 0.01 0"
  expect shares("0.03", ["A 1", "B 1", "B 1", "A 1"]) == "0.01 0.01 0 0.01"
}

test "a tie goes to the category that appears first, even by a free line" {
  expect shares("0.01", ["B 1", "A 1"]) == "0.01 0"
  expect shares("0.01", ["B 0", "A 1", "B 1"]) == "0 0 0.01"
}

test "the coupon and the freight are shared separately, by the supplied totals" {
  sale = Sale {
    ..samples.sale_of(["1 x 1 = 1", "1 x 9 - 8 = 1"]),
    coupon: number_of("1.99"),
    freight: number_of("0.01"),
  }

  expect share(sale, 2).lines.map(line => (line.coupon_share, line.freight_share))
    == [(number_of("1"), number_of("0.01")), (number_of("0.99"), 0)]
}

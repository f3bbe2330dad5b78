import ./samples { number_of, profile_of, sale_of }

fn as_listed(sale: Sale) -> List<Plan> { sale.lines.map(line => Plan.as_listed(line)) }

test "each row names its line" {
  sale = sale_of(["2 x 1.50 = 3", "1 x 4 = 4"])
  invoice = issue(profile_of(), sale, as_listed(sale)) else panic("it multiplies out")
  expect invoice.rows.map(row => row.line_number) == [1, 2]
  expect invoice.rows.map(row => row.record.total) == [number_of("3"), number_of("4")]
}

test "one wrong record stops the whole invoice" {
  sale = sale_of(["2 x 1.50 = 3", "3 x 3.33 = 10"])
  expect issue(profile_of(), sale, as_listed(sale)) is none
}

test "the lines have to add up to an amount that fits" {
  short = Sale { ..sale_of(["2 x 1.50 = 3"]), paid: number_of("3.01") }
  expect issue(profile_of(), short, as_listed(short)) is none

  large = sale_of(["9e6 x 1e6 = 9e12", "1e6 x 1e6 = 1e12"])
  expect issue(profile_of(), large, as_listed(large)) is none
}

test "a repair that isn't permitted is refused, though it passes the equations" {
  sale = sale_of(["1 x 10 = 10.12"])
  profile = profile_of(repairs: [samples.price_may_move])
  expect issue(profile, sale, [:whole(number_of("10.12"), number_of("10.12"))]) is none
}

test "a split has to be permitted, and can't cut a unit or leave a part empty" {
  sale = sale_of(["4 x 3.33 = 13.32"])
  profile = profile_of("total = gross", [samples.price_may_move, `"split": true`])
  expect issue(profile, sale, [split_off("1")]) is some(invoice) and invoice.rows.size == 2
  expect issue(profile, sale, [split_off(each("0.5", "0", "4"))]) is none
  expect issue(profile_of("total = gross", [samples.price_may_move]), sale, [split_off("1")])
    is none
}

fn split_off(quantity: Str) -> Plan {
  price = number_of("3.33")
  :split(plan.Split {
    low_price: price,
    decimals: 2,
    high_quantity: number_of(quantity),
    high: record.Target { gross: price },
  })
}

test "a sale equation is checked over all the records" {
  sale = sale_of(["2 x 1.50 = 3", "1 x 4 = 4"])
  expect issue(profile_of(sale_rules: ["paid = sum(gross)"]), sale, as_listed(sale)) is not none
  expect issue(profile_of(sale_rules: ["sum(1) <= 1"]), sale, as_listed(sale)) is none
  expect issue(profile_of(sale_rules: ["sum(1 / discount) >= 0"]), sale, as_listed(sale)) is none
}

test "a split's prices have to be adjacent" {
  sale = sale_of(["4 x 3.33 = 13.32"])
  profile = profile_of("total = gross", [
    `"max_price_change": {"amount": 1}`,
    `"split": true`,
    `"max_price_decimals": 3`,
  ])
  :split(adjacent) = split_off("1") else panic("it's a split")
  expect issue(profile, sale, [:split(adjacent)]) is not none
  expect issue(profile, sale, [
    :split(plan.Split { ..adjacent, low_price: number_of("3.3"), decimals: 1 }),
  ]) is none
  expect issue(profile, sale, [:split(plan.Split { ..adjacent, low_price: number_of("3.335") })])
    is none
}

test "a split has to share a given discount by its records' gross" {
  sale = sale_of(["4 x 3.33 - 0.02 = 13.30"])
  profile = profile_of("gross > 0", [samples.price_may_move, `"split": true`])
  :split(fair) = split_off("1") else panic("it's a split")
  expect issue(profile, sale, [:split(fair)]) is not none

  // The exact shares are 0.015 and 0.005, and the tie goes to the first.
  high = record.Target { ..fair.high, given_discount: number_of("0.01") }
  expect issue(profile, sale, [:split(plan.Split { ..fair, high })]) is none
}

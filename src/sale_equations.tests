// The owner's cases in which a sale equation decides the repairs, run through the real main.
import server/scenarios
import ./command { expect_invoices }
import ./example { ProfileJson }
import ./samples { within_a_cent }
import ./shorthand { invoice, sale }

const rounded_sum = "sum(gross) = round(sum(quantity * unit_price), 2)"

fn rounded_sum_profile() -> ProfileJson {
  example.profile().with_extra_sale_equations([rounded_sum])
}

fn five_record_profile() -> ProfileJson {
  rounded_sum_profile()
    .with_record_equations([within_a_cent])
    .with_extra_sale_equations(["sum(1) <= 5"])
}

test "a sale gets its invoice whether or not splits are permitted" with scenarios {
  profile = five_record_profile().with_value("repairs.split", each("false", "true"))
  sales = [
    sale("3|6450.88||", [
      "Farinha|ICMS 7|300|9.61||2884.14",
      "Queijo|ICMS 7|1.363|12.43||16.94",
      "Cafe|ICMS 7|300|11.67||3501.36",
      "Presunto|ICMS 7|1.357|19.98||27.11",
      "Salame|ICMS 7|1.14|18.71||21.33",
    ]),
  ]
  expect_invoices(profile, sales, [
    invoice("3|6450.88", [
      (1, "Farinha|ICMS 7|discount|300.0000|9.614|2884.19|0.05|0.00|||2884.14"),
      (2, "Queijo|ICMS 7|unchanged|1.3630|12.43|16.94|0.00|0.00|||16.94"),
      (3, "Cafe|ICMS 7|surcharge|300.0000|11.671|3501.31|0.00|0.05|||3501.36"),
      (4, "Presunto|ICMS 7|unchanged|1.3570|19.98|27.11|0.00|0.00|||27.11"),
      (5, "Salame|ICMS 7|unchanged|1.1400|18.71|21.33|0.00|0.00|||21.33"),
    ]),
  ])
}

test "a merged sale gives up its splits, if it can't be fitted as it was supplied" with scenarios {
  input = sale("3|6450.88||", [
    "Farinha|ICMS 7|150|9.61||1442.07",
    "Queijo|ICMS 7|1.363|12.43||16.94",
    "Cafe|ICMS 7|300|11.67||3501.36",
    "Presunto|ICMS 7|1.357|19.98||27.11",
    "Salame|ICMS 7|1.14|18.71||21.33",
    "Farinha|ICMS 7|150|9.61||1442.07",
  ])
  command.with_profile(five_record_profile(), () => {
    expect command.run([input], "--merge").stdout.contains(`"merged_lines":[1,6]`)
  })
}

// Merged, this is only fitted without splits, and then with two adjustments.
test "a sale gives up merging before it gives up splits" with scenarios {
  input = sale("7|470.00||", [
    "Cafe|ICMS 7|6|13.35||80.11",
    "Leite|ICMS 7|3|4.31||12.91",
    "Batata|ICMS 7|0.802|4.93||3.95",
    "Cebola|ICMS 7|0.965|4.93||4.75",
    "Arroz|ICMS 7|7|6.84||47.84",
    "Cafe|ICMS 7|24|13.35||320.44",
  ])
  expected = invoice("7|470.00", [
    (1, "Cafe|ICMS 7|price|6.0000|13.352|80.11|0.00|0.00|||80.11"),
    (2, "Leite|ICMS 7|price|3.0000|4.304|12.91|0.00|0.00|||12.91"),
    (3, "Batata|ICMS 7|price|0.8020|4.926|3.95|0.00|0.00|||3.95"),
    (4, "Cebola|ICMS 7|price|0.9650|4.92|4.75|0.00|0.00|||4.75"),
    (5, "Arroz|ICMS 7|price|7.0000|6.834|47.84|0.00|0.00|||47.84"),
    (6, "Cafe|ICMS 7|split|20.0000|13.35|267.00|0.00|0.00|||267.00"),
    (6, "Cafe|ICMS 7|split|4.0000|13.36|53.44|0.00|0.00|||53.44"),
  ])
  sale_rules = ["abs(sum(quantity) - sum(gross / unit_price)) <= 0.00001", rounded_sum]
  command.with_profile(example.profile().with_extra_sale_equations(sale_rules), () => {
    as_supplied = command.run([input])
    expect (as_supplied.exit_code, as_supplied.stdout) == (0, expected)
    expect command.run([input], "--merge") == as_supplied
  })
}

test "two new prices and a discount are gentler than two discounts" with scenarios {
  profile = rounded_sum_profile().without_digits_or_splits()
  sales = [
    sale("4|2.43||", [
      "Batata|ICMS 7|0.479|2.67||1.27",
      "Cebola|ICMS 7|0.265|3.31||0.87",
      "Cenoura|ICMS 7|0.104|2.84||0.29",
    ]),
  ]
  expect_invoices(profile, sales, [
    invoice("4|2.43", [
      (1, "Batata|ICMS 7|price|0.4790|2.66|1.27|0.00|0.00|||1.27"),
      (2, "Cebola|ICMS 7|price|0.2650|3.30|0.87|0.00|0.00|||0.87"),
      (3, "Cenoura|ICMS 7|discount|0.1040|2.84|0.30|0.01|0.00|||0.29"),
    ]),
  ])
}

test "a sale gets just one discount where it has extra digits and splits to choose from"
    with scenarios {
  input = sale("5|5.04||", [
    "A|T|0.302|4.36||1.31",
    "B|T|0.323|3.13||1.01",
    "C|T|0.383|6.16||2.35",
    "D|T|0.167|2.26||0.37",
  ])
  command.with_profile(rounded_sum_profile(), () => {
    printed = command.run([input]).stdout
    expect printed.count(`"repair":"discount"`) == 1
      and not printed.contains(`"repair":"surcharge"`)
  })
}

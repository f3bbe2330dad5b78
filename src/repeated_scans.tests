// The owner's cases for --merge and a few more, run through the real main.
import server/scenarios
import ./command { expect_invoices }
import ./example
import ./shorthand { merged_invoice, sale }

fn expect_with_merge(sales: [Text], invoices: [Text]) {
  expect_invoices(example.profile(), sales, invoices, "--merge")
}

test "repeated scans are merged, but only with the option" with scenarios {
  sales = [
    sale("1|48.90||", [
      "Cerveja|ICMS 25|1|4.50||4.50",
      "Arroz|ICMS 7|1|22.90||22.90",
      "Cerveja|ICMS 25|2|4.5||9.00",
      "Cerveja|ICMS 25|1|4.50||4.50",
      "Leite|ICMS 7|2|4.00||8.00",
    ]),
  ]
  expect_with_merge(sales, [
    merged_invoice("1|48.90", [
      "1,3,4|Cerveja|ICMS 25|unchanged|4.0000|4.50|18.00|0.00|0.00|||18.00",
      "2|Arroz|ICMS 7|unchanged|1.0000|22.90|22.90|0.00|0.00|||22.90",
      "5|Leite|ICMS 7|unchanged|2.0000|4.00|8.00|0.00|0.00|||8.00",
    ]),
  ])
  expect_invoices(example.profile(), sales, [
    merged_invoice("1|48.90", [
      "1|Cerveja|ICMS 25|unchanged|1.0000|4.50|4.50|0.00|0.00|||4.50",
      "2|Arroz|ICMS 7|unchanged|1.0000|22.90|22.90|0.00|0.00|||22.90",
      "3|Cerveja|ICMS 25|unchanged|2.0000|4.50|9.00|0.00|0.00|||9.00",
      "4|Cerveja|ICMS 25|unchanged|1.0000|4.50|4.50|0.00|0.00|||4.50",
      "5|Leite|ICMS 7|unchanged|2.0000|4.00|8.00|0.00|0.00|||8.00",
    ]),
  ])
}

test "a sale without repeats is left alone" with scenarios {
  sales = [
    sale("2|12.99||", [
      "Cerveja|ICMS 25|1|4.50||4.50",
      "Cerveja|ICMS 25|1|3.99||3.99",
      "CERVEJA|ICMS 25|1|4.50||4.50",
    ]),
    sale("3|4.50||", ["Cerveja|ICMS 25|1|4.50||4.50"]),
  ]
  expect_with_merge(sales, [
    merged_invoice("2|12.99", [
      "1|Cerveja|ICMS 25|unchanged|1.0000|4.50|4.50|0.00|0.00|||4.50",
      "2|Cerveja|ICMS 25|unchanged|1.0000|3.99|3.99|0.00|0.00|||3.99",
      "3|CERVEJA|ICMS 25|unchanged|1.0000|4.50|4.50|0.00|0.00|||4.50",
    ]),
    merged_invoice("3|4.50", ["1|Cerveja|ICMS 25|unchanged|1.0000|4.50|4.50|0.00|0.00|||4.50"]),
  ])
}

test "a merged line may need a repair" with scenarios {
  sales = [
    sale("4|4.66||", ["Banana|ICMS 7|0.395|5.89||2.33", "Banana|ICMS 7|0.395|5.89||2.33"]),
    sale("5|122.90||", [
      "Arroz|ICMS 7|1|22.90||22.90",
      "Parafuso|ICMS 18|150|0.33||50.00",
      "Parafuso|ICMS 18|150|0.33||50.00",
    ]),
  ]
  expect_with_merge(sales, [
    merged_invoice("4|4.66", ["1,2|Banana|ICMS 7|price|0.7900|5.90|4.66|0.00|0.00|||4.66"]),
    merged_invoice("5|122.90", [
      "1|Arroz|ICMS 7|unchanged|1.0000|22.90|22.90|0.00|0.00|||22.90",
      "2,3|Parafuso|ICMS 18|split|200.0000|0.33|66.00|0.00|0.00|||66.00",
      "2,3|Parafuso|ICMS 18|split|100.0000|0.34|34.00|0.00|0.00|||34.00",
    ]),
  ])
}

test "discounts are added up, and the coupon and freight are shared after merging" with scenarios {
  sales = [
    sale("7|12.00||", [
      "Cerveja|ICMS 25|1|4.50||4.50",
      "Cerveja|ICMS 25|1|4.50|0.50|4.00",
      "Cerveja|ICMS 25|1|4.50|1.00|3.50",
    ]),
    sale("8|31.00|1.00|2.00", [
      "Feijão|ICMS 7|1|10.00||10.00",
      "Café|ICMS 7|1|10.00||10.00",
      "Café|ICMS 7|1|10.00||10.00",
    ]),
  ]
  expect_with_merge(sales, [
    merged_invoice("7|12.00", [
      "1,2,3|Cerveja|ICMS 25|unchanged|3.0000|4.50|13.50|1.50|0.00|1.50|0.00|12.00",
    ]),
    merged_invoice("8|31.00", [
      "1|Feijão|ICMS 7|unchanged|1.0000|10.00|10.00|0.33|0.00|0.33|0.67|10.34",
      "2,3|Café|ICMS 7|unchanged|2.0000|10.00|20.00|0.67|0.00|0.67|1.33|20.66",
    ]),
  ])
}

test "if the merged sale can't be fitted, none of its lines are merged" with scenarios {
  sales = [
    sale("9|48.80||", [
      "Cerveja|ICMS 25|1|4.50||4.50",
      "Cerveja|ICMS 25|1|4.50||4.50",
      "Camiseta|ICMS 18|1|19.99||19.90",
      "Camiseta|ICMS 18|1|19.99||19.90",
    ]),
  ]
  expect_with_merge(sales, [
    merged_invoice("9|48.80", [
      "1|Cerveja|ICMS 25|unchanged|1.0000|4.50|4.50|0.00|0.00|||4.50",
      "2|Cerveja|ICMS 25|unchanged|1.0000|4.50|4.50|0.00|0.00|||4.50",
      "3|Camiseta|ICMS 18|discount|1.0000|19.99|19.99|0.09|0.00|||19.90",
      "4|Camiseta|ICMS 18|discount|1.0000|19.99|19.99|0.09|0.00|||19.90",
    ]),
  ])
}

test "a report is about the lines as they were supplied" with scenarios {
  sales = [
    sale("10|59.00||", [
      "Cerveja|ICMS 25|1|4.50||4.50",
      "Cerveja|ICMS 25|1|4.50||4.50",
      "Arroz|ICMS 7|1|5.00||50.00",
    ]),
    sale("11|9.00||", ["Cerveja|ICMS 25|1|4.50||4.50", "Cerveja|ICMS 25|1|4.50||4.50"]),
  ]
  invoices = [
    merged_invoice("11|9.00", ["1,2|Cerveja|ICMS 25|unchanged|2.0000|4.50|9.00|0.00|0.00|||9.00"]),
  ]
  command.with_profile(example.profile(), () => {
    result = command.run(sales, "--merge")
    expect (result.exit_code, result.stdout) == (1, invoices.join(""))
    expect result.stderr.contains("line 3 (Arroz)")
    expect result.stderr == command.run(sales).stderr
  })
}

test "merging fits a sale that had too many records" with scenarios {
  sales = [
    sale("12|36.40||", [
      "Cerveja|ICMS 25|1|4.50||4.50",
      "Cerveja|ICMS 25|1|4.50||4.50",
      "Arroz|ICMS 7|1|22.90||22.90",
      "Cerveja|ICMS 25|1|4.50||4.50",
    ]),
  ]
  profile = example.profile().with_extra_sale_equations(["sum(1) <= 2"])
  invoices = [
    merged_invoice("12|36.40", [
      "1,2,4|Cerveja|ICMS 25|unchanged|3.0000|4.50|13.50|0.00|0.00|||13.50",
      "3|Arroz|ICMS 7|unchanged|1.0000|22.90|22.90|0.00|0.00|||22.90",
    ]),
  ]
  expect_invoices(profile, sales, invoices, "--merge")
}

test "an item that's sold in two tax categories is merged within each" with scenarios {
  (low, high) = ("Cerveja|ICMS 7|1|4.50||4.50", "Cerveja|ICMS 25|1|4.50||4.50")
  expect_with_merge(
    [sale("13|13.50||", [high, low, high])],
    [
      merged_invoice("13|13.50", [
        "1,3|Cerveja|ICMS 25|unchanged|2.0000|4.50|9.00|0.00|0.00|||9.00",
        "2|Cerveja|ICMS 7|unchanged|1.0000|4.50|4.50|0.00|0.00|||4.50",
      ]),
    ],
  )
}

test "merging hides scans whose errors cancel" with scenarios {
  sales = [sale("6|10.00||", ["Arroz|ICMS 7|1|5.00||0.00", "Arroz|ICMS 7|1|5.00||10.00"])]
  expect_with_merge(sales, [
    merged_invoice("6|10.00", ["1,2|Arroz|ICMS 7|unchanged|2.0000|5.00|10.00|0.00|0.00|||10.00"]),
  ])
}

test "scans whose sum is too long for its field stay apart" with scenarios {
  line = "Brinde|ICMS 7|6e10|0||0"
  expect_with_merge(
    [sale("14|0||", [line, line])],
    [
      merged_invoice("14|0.00", [
        "1|Brinde|ICMS 7|unchanged|60000000000.0000|0.00|0.00|0.00|0.00|||0.00",
        "2|Brinde|ICMS 7|unchanged|60000000000.0000|0.00|0.00|0.00|0.00|||0.00",
      ]),
    ],
  )
}

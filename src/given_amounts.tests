// The owner's cases for discounts, coupons and freight, run through the real main.
import server/scenarios
import ./command { expect_invoices }
import ./example
import ./samples { rounded }
import ./shorthand { invoice, sale }

test "given amounts are printed only for a sale that has one of their keys" with scenarios {
  profile = example.profile().without_repairs()
  sales = [
    sale("1|97.00|10.00|7.00", [
      "Café|ICMS 7|2|15.00||30.00",
      "Camiseta|ICMS 18|1|80.00|10.00|70.00",
    ]),
    sale("2|9.00||", ["Café|ICMS 7|2|4.50||9.00"]),
    sale("3|9.00|0|", ["Café|ICMS 7|2|4.50||9.00"]),
  ]
  expect_invoices(profile, sales, [
    invoice("1|97.00", [
      (1, "Café|ICMS 7|unchanged|2.0000|15.00|30.00|3.00|0.00|3.00|2.10|29.10"),
      (2, "Camiseta|ICMS 18|unchanged|1.0000|80.00|80.00|17.00|0.00|17.00|4.90|67.90"),
    ]),
    invoice("2|9.00", [(1, "Café|ICMS 7|unchanged|2.0000|4.50|9.00|0.00|0.00|||9.00")]),
    invoice("3|9.00", [(1, "Café|ICMS 7|unchanged|2.0000|4.50|9.00|0.00|0.00|0.00|0.00|9.00")]),
  ])
}

test "leftover cents go to categories, and then to their lines" with scenarios {
  profile = example.profile().without_repairs()
  sales = [
    sale("4|4.01|0.02|0.03", [
      "Pão|ICMS 7|1|1.00||1.00",
      "Sal|ICMS 7|1|1.00||1.00",
      "Lápis|ICMS 18|1|1.00||1.00",
      "Cola|ICMS 18|1|1.00||1.00",
    ]),
    sale("5|6.00|1.00|", [
      "Brinde|ICMS 18|1|0.00||0.00",
      "Pão|ICMS 7|1|1.00||1.00",
      "Cola|ICMS 18|1|4.00||4.00",
      "Sal|ICMS 7|1|2.00||2.00",
    ]),
  ]
  expect_invoices(profile, sales, [
    invoice("4|4.01", [
      (1, "Pão|ICMS 7|unchanged|1.0000|1.00|1.00|0.01|0.00|0.01|0.01|1.00"),
      (2, "Sal|ICMS 7|unchanged|1.0000|1.00|1.00|0.00|0.00|0.00|0.01|1.01"),
      (3, "Lápis|ICMS 18|unchanged|1.0000|1.00|1.00|0.01|0.00|0.01|0.01|1.00"),
      (4, "Cola|ICMS 18|unchanged|1.0000|1.00|1.00|0.00|0.00|0.00|0.00|1.00"),
    ]),
    invoice("5|6.00", [
      (1, "Brinde|ICMS 18|unchanged|1.0000|0.00|0.00|0.00|0.00|0.00|0.00|0.00"),
      (2, "Pão|ICMS 7|unchanged|1.0000|1.00|1.00|0.14|0.00|0.14|0.00|0.86"),
      (3, "Cola|ICMS 18|unchanged|1.0000|4.00|4.00|0.57|0.00|0.57|0.00|3.43"),
      (4, "Sal|ICMS 7|unchanged|1.0000|2.00|2.00|0.29|0.00|0.29|0.00|1.71"),
    ]),
  ])
}

test "a split shares its line's given amounts by gross" with scenarios {
  profile = example.profile()
  sales = [
    sale("6|100.35|0.25|5.60", ["Parafuso|ICMS 18|300|0.33|5.00|95.00"]),
    sale("7|0.00|100.00|", ["Parafuso|ICMS 18|300|0.33||100.00"]),
  ]
  expect_invoices(profile, sales, [
    invoice("6|100.35", [
      (1, "Parafuso|ICMS 18|split|200.0000|0.33|66.00|3.47|0.00|3.47|3.70|66.23"),
      (1, "Parafuso|ICMS 18|split|100.0000|0.34|34.00|1.78|0.00|1.78|1.90|34.12"),
    ]),
    invoice("7|0.00", [
      (1, "Parafuso|ICMS 18|split|200.0000|0.33|66.00|66.00|0.00|66.00|0.00|0.00"),
      (1, "Parafuso|ICMS 18|split|100.0000|0.34|34.00|34.00|0.00|34.00|0.00|0.00"),
    ]),
  ])
}

test "a repair comes on top of a given discount" with scenarios {
  profile = example.profile()
  sales = [
    sale("8|9.00||", ["Pão|ICMS 7|3|3.33|1.00|9.00"]),
    sale("9|14.90|5.00|", ["Camiseta|ICMS 18|1|19.99||19.90"]),
    sale("10|18.00||", ["Camiseta|ICMS 18|1|19.95|2.00|18.00"]),
  ]
  expect_invoices(profile, sales, [
    invoice("8|9.00", [(1, "Pão|ICMS 7|price|3.0000|3.332|10.00|1.00|0.00|1.00|0.00|9.00")]),
    invoice("9|14.90", [
      (1, "Camiseta|ICMS 18|discount|1.0000|19.99|19.99|5.09|0.00|5.00|0.00|14.90"),
    ]),
    invoice("10|18.00", [
      (1, "Camiseta|ICMS 18|surcharge|1.0000|19.95|19.95|2.00|0.05|2.00|0.00|18.00"),
    ]),
  ])
}

test "a percent limit is of the supplied total" with scenarios {
  profile =
    example.profile().without_repairs().with_value("repairs.max_discount", `{"percent": "1"}`)
  sales = [
    sale("11|5.00||", ["Meia|ICMS 18|1|10.08|5.00|5.00"]),
    sale("12|5.00|5.00|", ["Meia|ICMS 18|1|10.08||10.00"]),
  ]
  expect_invoices(profile, sales, [
    invoice("12|5.00", [(1, "Meia|ICMS 18|discount|1.0000|10.08|10.08|5.08|0.00|5.00|0.00|5.00")]),
  ])
}

test "equations judge the records with their given amounts" with scenarios {
  profile = example.profile()
    .without_digits_or_splits()
    .with_value("repairs.max_price_change", `{}`)
    .with_record_equations([
      rounded,
      "discount <= gross",
      "discount - given_discount <= 0.05",
      "freight <= gross",
    ])
  sales = [
    sale("13|0.00|10.00|", ["Pão|ICMS 7|3|3.33||10.00"]),
    sale("14|2.01|9.99|2.00", ["Pão|ICMS 7|3|3.33||10.00"]),
    sale("15|14.90|5.00|", ["Camiseta|ICMS 18|1|19.99||19.90"]),
    sale("16|19.00||10.00", ["Café|ICMS 7|2|4.50||9.00"]),
  ]
  expect_invoices(profile, sales, [
    invoice("14|2.01", [(1, "Pão|ICMS 7|surcharge|3.0000|3.33|9.99|9.99|0.01|9.99|2.00|2.01")]),
  ])
}

test "amounts that don't add up or can't be shared are reported" with scenarios {
  profile = example.profile()
  sales = [
    sale("17|9.00|1.00|", ["Café|ICMS 7|2|4.50||9.00"]),
    sale("18|4.00|10.00|5.00", ["Café|ICMS 7|2|4.50||9.00"]),
    sale("19|5.00||5.00", ["Café|ICMS 7|2|4.50|9.00|0.00"]),
    sale("20|9.00|0.005|0.005", ["Café|ICMS 7|2|4.50||9.00"]),
    sale("21|5.00|9.00|5.00", ["Café|ICMS 7|2|4.50||9.00"]),
    sale("22|0.00||0.00", ["Café|ICMS 7|2|4.50|9.00|0.00"]),
  ]
  expect_invoices(profile, sales, [
    invoice("21|5.00", [(1, "Café|ICMS 7|unchanged|2.0000|4.50|9.00|9.00|0.00|9.00|5.00|5.00")]),
    invoice("22|0.00", [(1, "Café|ICMS 7|unchanged|2.0000|4.50|9.00|9.00|0.00|9.00|0.00|0.00")]),
  ])
}

test "shares are in the amount field's smallest step" with scenarios {
  profile = example.profile().without_repairs().with_value("fields.amount.decimals", "3")
  sales = [sale("23|2.00|1.00|", ["Pão|ICMS 7|1|1.00||1.00", "Cola|ICMS 18|1|2.00||2.00"])]
  expect_invoices(profile, sales, [
    invoice("23|2.000", [
      (1, "Pão|ICMS 7|unchanged|1.0000|1.00|1.000|0.333|0.000|0.333|0.000|0.667"),
      (2, "Cola|ICMS 18|unchanged|1.0000|2.00|2.000|0.667|0.000|0.667|0.000|1.333"),
    ]),
  ])
}

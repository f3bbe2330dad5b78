// The owner's cases in which a sale equation decides the repairs, run through the real main.
import server/scenarios { run_command }
import ./main
import ./owner_cases { adjustments, all_repairs, invoice, sale }
import ./samples { within_a_cent }

const rounded_sum = "sum(gross) = round(sum(quantity * unit_price), 2)"

fn profile_with(rule: Str, repairs: [Str], sale_rules: [Str]) -> Text {
  samples.profile_json(
    rule,
    repairs,
    ["paid = sum(gross) - sum(discount) + sum(surcharge) + sum(freight)", "sum(1) <= 990"]
      + sale_rules,
  )
}

fn expect_invoice(profile: Str, input: Str, expected: Str) {
  scenarios.run(main.main, autostart: false, files: [("profile.json", profile)], () => {
    result = run_command("--profile profile.json", input: input)
    expect result.stdout == expected and result.exit_code == 0
  })
}

test "a sale gets its invoice whether or not splits are permitted" with scenarios {
  repairs = [
    all_repairs[0],
    `"max_price_decimals": 3`,
    each(`"split": false`, `"split": true`),
    adjustments,
  ]
  expect_invoice(
    profile_with(within_a_cent, repairs, [rounded_sum, "sum(1) <= 5"]),
    sale("3|6450.88||", [
      "Farinha|ICMS 7|300|9.61||2884.14",
      "Queijo|ICMS 7|1.363|12.43||16.94",
      "Cafe|ICMS 7|300|11.67||3501.36",
      "Presunto|ICMS 7|1.357|19.98||27.11",
      "Salame|ICMS 7|1.14|18.71||21.33",
    ]),
    invoice("3|6450.88", [
      (1, "Farinha|ICMS 7|discount|300.0000|9.614|2884.19|0.05|0.00|||2884.14"),
      (2, "Queijo|ICMS 7|unchanged|1.3630|12.43|16.94|0.00|0.00|||16.94"),
      (3, "Cafe|ICMS 7|surcharge|300.0000|11.671|3501.31|0.00|0.05|||3501.36"),
      (4, "Presunto|ICMS 7|unchanged|1.3570|19.98|27.11|0.00|0.00|||27.11"),
      (5, "Salame|ICMS 7|unchanged|1.1400|18.71|21.33|0.00|0.00|||21.33"),
    ]),
  )
}

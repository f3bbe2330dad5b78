// The owner's cases in which a sale equation decides the repairs, run through the real main.
import server/scenarios { run_command }
import ./main
import ./owner_cases { adjustments, all_repairs, invoice, sale }
import ./samples { rounded, within_a_cent }

const rounded_sum = "sum(gross) = round(sum(quantity * unit_price), 2)"

fn profile_with(rule: Str, repairs: [Str], sale_rules: [Str]) -> Text {
  samples.profile_json(
    rule,
    repairs,
    ["paid = sum(gross) - sum(discount) + sum(surcharge) + sum(freight)", "sum(1) <= 990"]
      + sale_rules,
  )
}

fn with_profile(profile: Str, scene: fn()) {
  scenarios.run(main.main, autostart: false, files: [("profile.json", profile)], scene)
}

fn expect_invoice(profile: Str, input: Str, expected: Str) {
  with_profile(profile, () => {
    result = run_command("--profile profile.json", input: input)
    expect result.stdout == expected and result.exit_code == 0
  })
}

test "a sale gets its invoice whether or not splits are permitted" with scenarios {
  repairs = [
    all_repairs[0],
    `"max_price_decimals": 3`,
    each(`"split": false`, `"split": true`),
    adjustments,
  ]
  expect_invoice(
    profile_with(within_a_cent, repairs, [rounded_sum, "sum(1) <= 5"]),
    sale("3|6450.88||", [
      "Farinha|ICMS 7|300|9.61||2884.14",
      "Queijo|ICMS 7|1.363|12.43||16.94",
      "Cafe|ICMS 7|300|11.67||3501.36",
      "Presunto|ICMS 7|1.357|19.98||27.11",
      "Salame|ICMS 7|1.14|18.71||21.33",
    ]),
    invoice("3|6450.88", [
      (1, "Farinha|ICMS 7|discount|300.0000|9.614|2884.19|0.05|0.00|||2884.14"),
      (2, "Queijo|ICMS 7|unchanged|1.3630|12.43|16.94|0.00|0.00|||16.94"),
      (3, "Cafe|ICMS 7|surcharge|300.0000|11.671|3501.31|0.00|0.05|||3501.36"),
      (4, "Presunto|ICMS 7|unchanged|1.3570|19.98|27.11|0.00|0.00|||27.11"),
      (5, "Salame|ICMS 7|unchanged|1.1400|18.71|21.33|0.00|0.00|||21.33"),
    ]),
  )
}

test "a merged sale gives up its splits, if it can't be fitted as it was supplied" with scenarios {
  input = sale("3|6450.88||", [
    "Farinha|ICMS 7|150|9.61||1442.07",
    "Queijo|ICMS 7|1.363|12.43||16.94",
    "Cafe|ICMS 7|300|11.67||3501.36",
    "Presunto|ICMS 7|1.357|19.98||27.11",
    "Salame|ICMS 7|1.14|18.71||21.33",
    "Farinha|ICMS 7|150|9.61||1442.07",
  ])
  with_profile(profile_with(within_a_cent, all_repairs, [rounded_sum, "sum(1) <= 5"]), () => {
    expect run_command("-p profile.json --merge", input: input).stdout
      .contains(`"merged_lines":[1,6]`)
  })
}

// Merged, this is only fitted without splits, and then with two adjustments.
test "a sale gives up merging before it gives up splits" with scenarios {
  input = sale("1|470.00||", [
    "A|T|6|13.35||80.11",
    "B|T|3|4.31||12.91",
    "C|T|0.802|4.93||3.95",
    "D|T|0.965|4.93||4.75",
    "E|T|7|6.84||47.84",
    "A|T|24|13.35||320.44",
  ])
  sale_rules = ["abs(sum(quantity) - sum(gross / unit_price)) <= 0.00001", rounded_sum]
  with_profile(profile_with(rounded, all_repairs, sale_rules), () => {
    as_supplied = run_command("-p profile.json", input: input)
    expect as_supplied.stdout.contains(`"repair":"split"`)
    expect run_command("-p profile.json --merge", input: input) == as_supplied
  })
}

test "two new prices and a discount are gentler than two discounts" with scenarios {
  expect_invoice(
    profile_with(rounded, [all_repairs[0], adjustments], [rounded_sum]),
    sale("4|2.43||", [
      "Batata|ICMS 7|0.479|2.67||1.27",
      "Cebola|ICMS 7|0.265|3.31||0.87",
      "Cenoura|ICMS 7|0.104|2.84||0.29",
    ]),
    invoice("4|2.43", [
      (1, "Batata|ICMS 7|price|0.4790|2.66|1.27|0.00|0.00|||1.27"),
      (2, "Cebola|ICMS 7|price|0.2650|3.30|0.87|0.00|0.00|||0.87"),
      (3, "Cenoura|ICMS 7|discount|0.1040|2.84|0.30|0.01|0.00|||0.29"),
    ]),
  )
}

test "a sale gets just one discount where it has extra digits and splits to choose from"
    with scenarios {
  input = sale("5|5.04||", [
    "A|T|0.302|4.36||1.31",
    "B|T|0.323|3.13||1.01",
    "C|T|0.383|6.16||2.35",
    "D|T|0.167|2.26||0.37",
  ])
  with_profile(profile_with(rounded, all_repairs, [rounded_sum]), () => {
    printed = run_command("-p profile.json", input: input).stdout
    expect printed.count(`"repair":"discount"`) == 1
      and not printed.contains(`"repair":"surcharge"`)
  })
}

test "reads every spelling of a value alike" {
  expect read(each("12.5", "12.50", "012.5", "1.25e1", "125E-1", "12.5000000000000000000"))
    == some(12 * one + one / 2)
  expect read(each("0", "0.00", "-0", "0e999")) == some(0)
}

test "reads the largest and the smallest number" {
  expect read("999999999999999999.999999999999999") == some(limit - 1)
  expect read("0.000000000000001") == some(1)
}

test "refuses what it would have to round or guess" {
  expect read(each("", "1,50", " 1", "-1", "R$1", "1e18", "1e-16", "1e99999999999999999999"))
    is none
}

test "pads, and never rounds" {
  expect text(3 * one) == "3"
  expect text(3 * one, 4) == "3.0000"
  expect text(one / 20, 2) == "0.05"
  expect text(5_899 * one / 1_000, 2) == "5.899"
}

test "what's printed reads back" (value: Number, decimals: Decimals) {
  expect read(text(value, decimals)) == some(value)
}

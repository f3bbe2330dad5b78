import ./number
import ./samples {
  line_of, no_repairs, price_may_move, profile_of, rounded, truncated, within_a_cent,
}

// The gentlest plan for a line, as "repair: quantity x price = gross".
fn fitted(written: Str, repairs: [Str], rule: Str = rounded) -> Text {
  profile = profile_of(rule, repairs)
  line = line_of(written)
  plan = gentlest_plan(profile, line) else return "unfixable"
  records = plan.records(line).map(each => {
    "{number.text(each.quantity)} x {number.text(each.unit_price, 2)} = {number.text(each.gross, 2)}"
  })

  "{plan.repair(profile, line).name}: {records.join(", ")}"
}

const ten_decimals = `"max_price_decimals": 10`

test "a line that passes is left alone" {
  expect fitted("3 x 3.33 = 9.99", [price_may_move, ten_decimals]) == "unchanged: 3 x 3.33 = 9.99"
  expect fitted("3 x 3.33 = 10", [no_repairs], within_a_cent) == "unchanged: 3 x 3.33 = 10.00"
  expect fitted("2 x 0 = 0", [no_repairs]) == "unchanged: 2 x 0.00 = 0.00"
}

test "a price gets the fewest digits, and then the smallest change" {
  repairs = [price_may_move, ten_decimals]
  expect fitted("3 x 3.33 = 10", repairs) == "price: 3 x 3.332 = 10.00"
  expect fitted("3 x 3.33 = 10", repairs, truncated) == "price: 3 x 3.334 = 10.00"
  expect fitted("3000 x 3.33 = 10000", repairs) == "price: 3000 x 3.333332 = 10000.00"
  expect fitted("0.333 x 89.90 = 29.97", repairs) == "price: 0.333 x 89.99 = 29.97"
}

test "a long price keeps its digits if it may, and is rounded if not" {
  expect fitted("1 x 5.899 = 5.90", [no_repairs, ten_decimals]) == "price: 1 x 5.899 = 5.90"
  expect fitted("1 x 5.899 = 5.90", [price_may_move]) == "price: 1 x 5.90 = 5.90"
}

test "a price moves as far as its limit, and no further" {
  expect fitted("1 x 10 = 10.11", [price_may_move]) == "price: 1 x 10.11 = 10.11"
  expect fitted("1 x 10 = 9.89", [price_may_move]) == "price: 1 x 9.89 = 9.89"
  expect fitted(each("1 x 10 = 10.12", "1 x 10 = 9.88"), [price_may_move, ten_decimals])
    == "unfixable"
}

test "a price has no more digits than the profile permits" {
  expect fitted("3000 x 3.33 = 10000", [price_may_move, `"max_price_decimals": 5`]) == "unfixable"
  expect fitted("1 x 99999999999.99 = 1e11", [price_may_move, ten_decimals])
    == "price: 1 x 99999999999.995 = 100000000000.00"
}

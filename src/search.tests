import random
import ./example
import ./repairs { Repairs }
import ./samples {
  line_of, no_repairs, price_may_move, profile_of, rounded, truncated, within_a_cent,
}
import ./search_model

// The gentlest plan for a line, as "repair: quantity x price = gross".
fn fitted(written: Str, repairs: [Str], rule: Str = rounded) -> Text {
  fitted_under(profile_of(rule, repairs), written)
}

fn fitted_under(profile: Profile, written: Str) -> Text {
  line = line_of(written)
  plan = gentlest_plan(profile, line) else return "unfixable"
  records = plan.records(line).map(each => {
    "{number.text(each.quantity)} x {number.text(each.unit_price, 2)} = {number.text(each.gross, 2)}"
  })

  "{plan.repair(profile, line).name}: {records.join(", ")}"
}

const ten_decimals = `"max_price_decimals": 10`

test "a line that passes is left alone" {
  expect fitted("3 x 3.33 = 9.99", [price_may_move, ten_decimals]) == "unchanged: 3 x 3.33 = 9.99"
  expect fitted("3 x 3.33 = 10", [no_repairs], within_a_cent) == "unchanged: 3 x 3.33 = 10.00"
  expect fitted("2 x 0 = 0", [no_repairs]) == "unchanged: 2 x 0.00 = 0.00"
}

test "a price gets the fewest digits, and then the smallest change" {
  repairs = [price_may_move, ten_decimals]
  expect fitted("3 x 3.33 = 10", repairs) == "price: 3 x 3.332 = 10.00"
  expect fitted("3 x 3.33 = 10", repairs, truncated) == "price: 3 x 3.334 = 10.00"
  expect fitted("3000 x 3.33 = 10000", repairs) == "price: 3000 x 3.333332 = 10000.00"
  expect fitted("0.333 x 89.90 = 29.97", repairs) == "price: 0.333 x 89.99 = 29.97"
}

test "a long price keeps its digits if it may, and is rounded if not" {
  expect fitted("1 x 5.899 = 5.90", [no_repairs, ten_decimals]) == "price: 1 x 5.899 = 5.90"
  expect fitted("1 x 5.899 = 5.90", [price_may_move]) == "price: 1 x 5.90 = 5.90"
}

test "a price moves as far as its limit, and no further" {
  expect fitted("1 x 10 = 10.11", [price_may_move]) == "price: 1 x 10.11 = 10.11"
  expect fitted("1 x 10 = 9.89", [price_may_move]) == "price: 1 x 9.89 = 9.89"
  expect fitted(each("1 x 10 = 10.12", "1 x 10 = 9.88"), [price_may_move, ten_decimals])
    == "unfixable"
}

test "a price has no more digits than the profile permits" {
  expect fitted("3000 x 3.33 = 10000", [price_may_move, `"max_price_decimals": 5`]) == "unfixable"
  expect fitted("1 x 99999999999.99 = 1e11", [price_may_move, ten_decimals])
    == "price: 1 x 99999999999.995 = 100000000000.00"
}

const split = `"split": true`

test "a line is split between adjacent prices" {
  expect fitted("3 x 3.33 = 10", [price_may_move, split])
    == "split: 2 x 3.33 = 6.66, 1 x 3.34 = 3.34"
  expect fitted("3 x 3.34 = 10.01", [price_may_move, split], truncated)
    == "split: 1 x 3.33 = 3.33, 2 x 3.34 = 6.68"
  expect fitted("8.476 x 5.899 = 49.97", [price_may_move, split])
    == "split: 3.476 x 5.89 = 20.47, 5 x 5.90 = 29.50"
}

test "extra digits come before a split" {
  expect fitted("3 x 3.33 = 10", [price_may_move, split, ten_decimals])
    == "price: 3 x 3.332 = 10.00"
}

test "a split uses extra digits only if the price can't move a whole cent" {
  digits = `"max_price_decimals": 3`
  expect fitted("3000 x 3.33 = 9991", [price_may_move, split, digits])
    == "split: 2900 x 3.33 = 9657.00, 100 x 3.34 = 334.00"
  expect fitted("3000 x 3.33 = 9991", [`"max_price_change": {"amount": 0.005}`, split, digits])
    == "split: 2000 x 3.33 = 6660.00, 1000 x 3.331 = 3331.00"
}

test "things that are counted are never cut" {
  // Prices go in steps of 0.10 here, so only 2.5 at 1.00 and 0.5 at 1.10 would do.
  coarse = `"max_price_change": {"amount": 1}`
  profile = Profile {
    ..profile_of(rounded, [coarse, split]),
    unit_price: Field { whole_digits: 5, decimals: 1 },
  }

  tenths = Profile { ..profile, repairs: Repairs { ..profile.repairs, max_price_decimals: 1 } }
  expect gentlest_plan(tenths, line_of("3 x 1 = 3.05")) is none
  expect gentlest_plan(tenths, line_of("3.5 x 1 = 3.55")) is some(:split(_))
}

test "both of a split's prices stay within the limit" {
  expect fitted("3 x 10 = 30.34", [price_may_move, split]) == "unfixable"
  expect fitted("3 x 3.33 = 10", [no_repairs, split]) == "unfixable"
}

const discount = `"max_discount": {"amount": 0.05}`
const surcharge = `"max_surcharge": {"amount": 0.05}`

test "an adjustment keeps the listed price if it can" {
  repairs = [price_may_move, discount, surcharge]
  expect fitted("7 x 3.33 = 23.36", repairs) == "surcharge: 7 x 3.33 = 23.31"
  expect fitted("7 x 3.33 = 23.30", repairs) == "discount: 7 x 3.33 = 23.31"
}

test "an adjustment is the last resort" {
  expect fitted("3 x 3.33 = 10", [price_may_move, split, surcharge]).starts_with("split")
  expect fitted("3 x 3.33 = 10", [price_may_move, ten_decimals, surcharge]).starts_with("price")
}

test "an adjustment is as small as the equations allow" {
  expect fitted("3 x 3.33 = 10.05", [no_repairs, surcharge], within_a_cent)
    == "surcharge: 3 x 3.33 = 10.00"
}

test "with only discounts, the price goes up a step" {
  expect fitted("3 x 3.33 = 10", [price_may_move, discount]) == "discount: 3 x 3.34 = 10.02"
}

test "a long price is rounded toward the smaller adjustment" {
  expect fitted("7 x 5.899 = 41.28", [price_may_move, discount, surcharge])
    == "discount: 7 x 5.90 = 41.30"
  expect fitted("7 x 5.899 = 41.25", [price_may_move, discount, surcharge])
    == "surcharge: 7 x 5.89 = 41.23"
}

test "an adjustment stays within its limit" {
  expect fitted("1 x 10 = 9.95", [no_repairs, discount]) == "discount: 1 x 10.00 = 10.00"
  expect fitted(each("1 x 10 = 9.94", "1 x 10 = 10.01"), [no_repairs, discount]) == "unfixable"
  expect fitted(each("1 x 10 = 10.06", "1 x 10 = 9.99"), [no_repairs, surcharge]) == "unfixable"

  share = `"max_discount": {"percent": 1}`
  expect fitted("1 x 101 = 100", [no_repairs, share]) == "discount: 1 x 101.00 = 101.00"
  expect fitted("1 x 101.01 = 100", [no_repairs, share]) == "unfixable"
}

test "a split can reach a total that no permitted price does" {
  expect fitted("1.5 x 3.01 = 4.53", [
    `"max_price_change": {"amount": 0.005}`,
    `"max_price_decimals": 3`,
    split,
  ]).starts_with("split")
}

test "an equation may round to fewer decimals than the amount's field has" {
  whole = "gross = round(quantity * unit_price, 0)"
  expect fitted("3 x 3.40 = 11", [no_repairs, `"max_surcharge": {"amount": 1}`], whole)
    == "surcharge: 3 x 3.40 = 10.00"
  expect fitted("1000 x 3.33 = 3334", [price_may_move, split], whole)
    == "split: 600 x 3.33 = 1998.00, 400 x 3.34 = 1336.00"
  expect fitted("1001 x 3.33 = 3337", [price_may_move, split], whole).starts_with("split")
}

test "a free item gets a price, if an equation forbids a price of 0" {
  rule = "{rounded}; {samples.not_free}"
  expect fitted("0.2 x 0 = 0", [price_may_move], rule) == "price: 0.2 x 0.01 = 0.00"
  expect fitted("3 x 0 = 0", [price_may_move, discount], rule) == "discount: 3 x 0.01 = 0.03"
}

test "repairs aim at the total plus the line's own discount, which isn't a repair" {
  expect fitted("1 x 80 - 10 = 70", [no_repairs]) == "unchanged: 1 x 80.00 = 80.00"

  line = "3 x 3.33 - 1 = 9"
  expect fitted(line, [price_may_move, ten_decimals]) == "price: 3 x 3.332 = 10.00"
  expect fitted(line, [price_may_move, split]) == "split: 2 x 3.33 = 6.66, 1 x 3.34 = 3.34"
  expect fitted(line, [price_may_move, discount]) == "discount: 3 x 3.34 = 10.02"
  expect fitted(line, [no_repairs, surcharge]) == "surcharge: 3 x 3.33 = 9.99"
}

test "an adjustment's percent limit is of the supplied total" {
  repairs = [no_repairs, `"max_discount": {"percent": 1}`, `"max_surcharge": {"percent": 1}`]
  expect fitted("1 x 10.05 - 5 = 5", repairs) == "discount: 1 x 10.05 = 10.05"
  expect fitted("1 x 9.95 - 5 = 5", repairs) == "surcharge: 1 x 9.95 = 9.95"
  expect fitted(each("1 x 10.06 - 5 = 5", "1 x 9.94 - 5 = 5"), repairs) == "unfixable"
}

test "a weighed line that no split can reach gets an adjustment" {
  long_prices =
    profile.read(example.profile().with_value("repairs.max_price_decimals", "10").text())
  expect fitted_under(long_prices, "0.35 x 19.90 = 6.99") == "surcharge: 0.35 x 19.90 = 6.97"
  expect fitted_under(long_prices, "0.35 x 19.90 = 6.94") == "discount: 0.35 x 19.90 = 6.97"
}

// search_model.tests covers the shortcuts that rely on the equations' tolerance.
test "the fields and targets that are skipped lead to no other split" {
  var rng = random.new(1), splits = 0
  for _ in 0..2_000 {
    case = search_model.Case { ..search_model.draw(edit rng), may_split: true }
    (drawn, line) = (case.profile(), case.line())
    search = Search { profile: drawn, line }
    prices = search.prices(2) else continue
    parts = Grid.within(drawn.quantity, 1, line.quantity - 1) else continue
    if prices.first == prices.last { continue }

    targets = search.split_targets(drawn.amount)
    found = targets.filter_map(target => search.split_for(target, prices, parts, drawn.amount))
    kept = search.reachable_fields([drawn.amount], prices).flat_map(amount => {
      search.distinct_targets(targets, prices)
        .filter_map(target => search.split_for(target, prices, parts, amount))
    })

    expect kept.first() == found.first() and found.all(plan => kept.has(plan))
    if not found.is_empty() { splits += 1 }
  }

  expect splits > 200
}

import random
import ./number
import ./samples { price_may_move, profile_of, rounded, sale_of }

const split = `"split": true`
const adjust = `"max_discount": {"amount": 0.05}, "max_surcharge": {"amount": 0.05}`

// Each line's repair and its first price.
fn balanced(lines: [Str], repairs: [Str], sale_rules: [Str], rule: Str = rounded) -> Text {
  profile = profile_of(rule, repairs, sale_rules)
  sale = sale_of(lines)
  chosen = plans(profile, sale) else return "unfixable"
  List
    .filled_by(lines.size, at => {
      line = sale.lines[at]
      "{chosen[at].repair(profile, line).name} {number.text(chosen[at].records(line)[0].unit_price)}"
    })
    .join(", ")
}

const third = "3 x 3.33 = 10"

test "a limit on records gives up only as many splits as it has to" {
  repairs = [price_may_move, split, adjust]
  expect balanced([third, third, third], repairs, ["sum(1) <= 5"])
    == "surcharge 3.33, split 3.33, split 3.33"
  expect balanced([third, third], repairs, ["sum(1) < 3"]) == "surcharge 3.33, surcharge 3.33"
  expect balanced([third, third], repairs, ["sum(1) <= 1"]) == "unfixable"
}

test "a limit on all surcharges turns one into a discount" {
  expect balanced([third, third], [price_may_move, adjust], ["sum(surcharge) <= 0.01"])
    == "discount 3.34, surcharge 3.33"
}

test "prices get more exact when the products are added up before they're rounded" {
  repairs = [price_may_move, `"max_price_decimals": 4`]
  rule = "paid = round(sum(quantity * unit_price), 2)"
  expect balanced([third, third, "1 x 2 = 2"], repairs, [rule])
    == "price 3.333, price 3.332, unchanged 2"
}

test "a plan that makes a sum divide by zero isn't chosen" {
  repairs = [price_may_move, split, adjust]
  expect balanced([third], repairs, ["sum(1 / surcharge) > 0"]) == "surcharge 3.33"
  expect balanced([third], repairs, ["1 / sum(surcharge) > 0"]) == "surcharge 3.33"
  expect balanced([third], repairs, ["sum(1 / 0) > 0"]) == "unfixable"
}

test "roundings that nearly cancel don't hide an exact answer" {
  // At 3.332 and 1.429 these are 0.004 short and 0.003 over, so mending either one looks worse.
  lines = [third, "7 x 1.43 = 10"]
  repairs = [price_may_move, split, `"max_price_decimals": 3`]
  expect balanced(lines, repairs, ["paid = sum(quantity * unit_price)"]) == "split 3.33, split 1.42"
}

test "a price is ranked by its change, whichever attempt found it" {
  // 4.533 is nearest to the exact price, but 4.534 passes too, and is nearer to the listed one.
  repairs = [price_may_move, `"max_price_decimals": 3`]
  expect balanced(["0.9 x 4.55 = 4.08"], repairs, [
    "abs(sum(gross - quantity * unit_price)) <= 0.002",
  ]) == "price 4.534"
}

test "a listed price's own digits don't make one line's repair rank behind another's" {
  gross = samples.number_of(each("5.90", "5.91"))
  lines = sale_of(["1 x 5.90 = 5.90", "1 x 5.899 = 5.90"]).lines
  ranks = lines.map(line => Plan.whole(line.unit_price, gross).intrusion(profile_of(), line))
  expect ranks[0] == ranks[1]
}

test "two lines get gentler repairs together, where neither could alone" {
  repairs = [`"max_price_change": {"amount": 0.018}`, `"max_price_decimals": 3`, split]
  rule = "sum(gross) = round(sum(quantity * unit_price), 2)"
  expect balanced(
    ["1.5 x 2.781 = 4.15", "15 x 3.4 = 50.83"],
    repairs,
    [rule],
    samples.within_a_cent,
  ) == "price 2.77, price 3.388"
}

test "a short sale is fitted though no single change gets nearer to passing" {
  repairs = [`"max_price_change": {"amount": 0.021}`, `"max_price_decimals": 3`, adjust]
  rule = "paid = round(sum(quantity * unit_price), 2)"
  expect balanced(["13.4 x 2.661 = 35.57", "0.5 x 3.08 = 1.53"], repairs, [rule])
    == "surcharge 2.654, price 3.069"
}

test "a line that passes within a tolerance can still get an adjustment" {
  rule = "sum(gross) = round(sum(quantity * unit_price), 2)"
  repairs = [samples.no_repairs, adjust]
  expect balanced([third], repairs, [rule], samples.within_a_cent) == "surcharge 3.33"

  // Each comes to 4.995, so the nearest gross won't do for both.
  half = "1.5 x 3.33 = 5"
  expect balanced([half, half], repairs, [rule], samples.within_a_cent)
    == "surcharge 3.33, unchanged 3.33"
}

test "a line isn't given an adjustment where other lines' prices would do" {
  repairs = [price_may_move, `"max_price_decimals": 3`, adjust]
  rule = "sum(gross) = round(sum(quantity * unit_price), 2)"
  expect balanced(["5.9 x 3.20 = 18.89", "15 x 3.41 = 51.11", "5.1 x 1.58 = 8.06"], repairs, [rule])
    == "price 3.202, price 3.407, price 1.581"
}

test "small changes add up, where the equation's rounding hides each one" {
  // Ten at 3.333 come to 99.99, and it takes two at 3.334 to round up to 100.00.
  repairs = [price_may_move, `"max_price_decimals": 3`]
  rule = "paid = round(sum(quantity * unit_price), 2)"
  expect balanced(List.filled(10, third), repairs, [rule]).count("price 3.33") == 10
}

test "a few digits never rule out a change that the exact sums would take" {
  quotients = each(
    "sum(quantity) = sum(gross / unit_price)",
    "sum(quantity) = round(sum(gross / unit_price), 3)",
    "sum(gross / quantity) < sum(1 / unit_price)",
    "sum(quantity / 3) * 3 = sum(quantity)",
    "1 / sum(surcharge / 3) > 1000",
  )
  repairs = [price_may_move, `"max_price_decimals": 15`, split, adjust]
  profile = profile_of(rounded, repairs, ["sum(1) <= 4", quotients, "paid = sum(gross)"])
  sale = sale_of([third, "7 x 1.43 = 10", "0.35 x 19.90 = 6.97", "0.103 x 2.06 = 0.21"])
  choices = sale.lines.map(line => choices_for(profile, line))
  var balance = Balance.gentlest(profile, sale, choices) else panic("each line has a choice")
  gauges = if each(false, true) {
    profile.sale_equations.map(rule => rule.unrounded())
  } else {
    copy profile.sale_equations
  }

  var rng = random.new(1), ruled_out = 0
  for _ in 0..500 {
    line = rng.below(choices.size)
    choice = rng.below(choices[line].size)
    miss = balance.miss(balance.sums, gauges)
    best_case = balance.best_case(balance.standing(miss), line, choice, gauges)
    exact = balance.miss(balance.sums_with(line, choice), gauges).progress_from(miss)
    expect Int(best_case) <= Int(exact)
    if best_case is :further { ruled_out += 1 }
    balance.choose(line, choice)
  }

  expect ruled_out > 50
}

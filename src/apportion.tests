import ./samples { number_of }

fn shares(amount: Str, weights: [Weight], decimals: Decimals = 2) -> Text {
  by_weight(number_of(amount), weights, decimals).map(share => number.text(share)).join(" ")
}

test "leftover cents go to the largest remainders, and a tie to the first" {
  expect shares("1", [1, 4, 2]) == "0.14 0.57 0.29"
  expect shares("1", [1, 1, 1]) == "0.34 0.33 0.33"
  expect shares("0.02", [1, 3]) == "0.01 0.01"
  expect shares("0.02", [3, 1]) == "0.02 0"
}

test "a weight of 0 gets nothing" {
  expect shares("0.01", [0, 1, 1]) == "0 0.01 0"
  expect shares("0", [0, 0]) == "0 0"
}

test "a cent is the smallest step at the given decimals" {
  expect shares("1", [1, 2], 3) == "0.333 0.667"
  expect shares("10", [1, 2], 0) == "3 7"
}

test "the largest amounts are shared exactly" {
  weight = number_of("9e17")
  expect shares("999999999999999999.999999999999998", [weight, 2 * weight], 15)
    == "333333333333333333.333333333333333 666666666666666666.666666666666665"
}

test "the shares are those of handing each cent to whoever is owed the most" (
  cents: u8,
  drawn: List<u8>,
) {
  weights = drawn.map(weight => Int(weight) % 8) + [1]
  var model = List.filled(weights.size, 0)
  for _ in 0..Int(cents) {
    overpaid = List.filled_by(weights.size, at => model[at] * weights.sum() - cents * weights[at])
    model[overpaid.find_min_by(each => each) else panic("there's a weight")] += 1
  }

  expect shares("{cents}", weights.map(weight => Weight(weight)), 0)
    == model.map(share => "{share}").join(" ")
}

test "the only fair pair is the one that the method gives" {
  (amount, weights) = (each(0..6), [each(0..4), each(1..4)])
  first = each(0..=amount)
  pair: [Number; 2] = [first, amount - first]
  expect is_fair_pair(pair, [weights[0], weights[1]], 15)
    == (by_weight(amount, [weights[0], weights[1]], 15) == pair[..])
}

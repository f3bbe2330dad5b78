// These only save time. Each skips splits that are sure to be refused or were already tried, so the
// search would find the same split without them.
part of search

// No part can use more slack than the equations allow.
fn Search.usable_slack(self, slack: Tolerance) -> Tolerance {
  allowed = @profile.tolerance else return slack
  Tolerance { below: min(slack.below, allowed.below), above: min(slack.above, allowed.above) }
}

// If the whole range of prices is out of reach, so is each pair in it.
fn Search.reachable_fields(self, amounts: [Field], prices: Grid) -> List<Field> {
  amounts.filter(
    amount => @is_in_reach(prices.first, prices.last, @usable_slack(max_slack(amount)))
  )
}

// All the targets beyond one end of the prices lead to the same splits, so only the first is kept.
fn Search.distinct_targets(self, take targets: List<Fraction>, prices: Grid) -> List<Fraction> {
  (least, most) = (@product(prices.first), @product(prices.last))
  var kept = List<Fraction>(), has_one_below = false, has_one_above = false
  for target in take targets {
    if target.compare(least) < 0 {
      if has_one_below { continue }
      has_one_below = true
    } else if target.compare(most) > 0 {
      if has_one_above { continue }
      has_one_above = true
    }

    kept.push(target)
  }

  kept
}

// Whether the gross can't be shared between the two parts with each in the equations' tolerance.
// Most splits are like that, and this is much quicker than evaluating the equations.
fn Search.is_hopeless(
  self,
  low_price: Number,
  high_price: Number,
  high_quantity: Number,
  amount: Field,
) -> Bool {
  (low_least, low_most) = @gross_range(@line.quantity - high_quantity, low_price) else return false
  (least, most) = @gross_range(high_quantity, high_price) else return false
  gross = @line.gross()
  Grid.within(amount, max(least, gross - low_most), min(most, gross - low_least)) is none
}

// The least and the most that a record's gross can be, if that's known.
fn Search.gross_range(self, quantity: Number, price: Number) -> (i128, i128)? {
  tolerance = try @profile.tolerance
  product = try Number.of(try quantity.mul_div(price, number.one, :floor))
  (product - tolerance.below, product + tolerance.above)
}

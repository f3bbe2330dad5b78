// Looks for a split of one line between two adjacent prices. split_limits.stet decides which splits
// are tried, and split_shortcuts.stet skips those of them that can't be the answer.
part of search

fn Search.split(self, decimals: Decimals) -> Plan? {
  claim if result is some(plan) { plan.works(@profile, @line) }

  prices = try @prices(decimals)
  if @split_within(prices) is some(plan) { return plan }

  // The lower price may have been 0, which an equation may refuse.
  if prices.first > 0 { return none }
  @split_within(try Grid.within(Field { ..@profile.unit_price, decimals }, 1, prices.last))
}

// Tries whole units first, and then ever finer parts of the quantity.
fn Search.split_within(self, prices: Grid) -> Plan? {
  claim if result is some(plan) { plan.works(@profile, @line) }

  if prices.first == prices.last { return none }
  amounts = @reachable_fields(@profile.gross_fields(), prices)

  finest = if number.is_whole(@line.quantity) { 0 } else { @profile.quantity.decimals }
  for decimals in 0..=finest {
    parts =
      Grid.within(Field { ..@profile.quantity, decimals }, 1, @line.quantity - 1) else continue
    for amount in amounts {
      for target in @distinct_targets(@split_targets(amount), prices) {
        if @split_for(target, prices, parts, amount) is some(plan) { return plan }
      }
    }
  }

  none
}

// Tries the splits whose exact products add up to about `target`.
fn Search.split_for(self, target: Fraction, prices: Grid, parts: Grid, amount: Field) -> Plan? {
  claim if result is some(plan) { plan.works(@profile, @line) }

  step = prices.step()
  low_price: Number = min(prices.snap(@price_for(target), :floor), prices.last - step)
  if not @is_in_reach(low_price, low_price + step, @usable_slack(max_slack(amount))) { return none }

  shortfall = target.minus(@product(low_price))
  exact_part = shortfall.divided_by(Fraction.of(step)) else panic("a step is never 0")
  grosses = try Grid.within(amount, 0, @line.gross())

  for high_quantity in parts.around(exact_part, quantity_reach) {
    if @is_hopeless(low_price, low_price + step, high_quantity, amount) { continue }

    product = Fraction.of(high_quantity).times(Fraction.of(low_price + step))
    for high_gross in grosses.around(product, gross_reach) {
      high = @high_part(high_gross)
      plan = Plan.split(Split { low_price, decimals: prices.decimals, high_quantity, high })
      if @accepts(plan) { return plan }
    }
  }

  none
}

// The second part of a split, with its share of the line's given amounts.
fn Search.high_part(self, gross: Number) -> Target {
  whole = @line.target()
  weights: [apportion.Weight; 2] = [whole.gross - gross, gross]
  decimals = @profile.amount.decimals
  Target {
    gross,
    given_discount: apportion.by_weight(whole.given_discount, weights, decimals)[1],
    freight: apportion.by_weight(whole.freight, weights, decimals)[1],
  }
}

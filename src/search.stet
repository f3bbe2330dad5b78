// Looks for ways to write one line. Equations can say anything, so the search only proposes plans
// in which gross is near quantity times price, and keeps those that the profile accepts.
part search/split, search/split_limits, search/split_shortcuts

import ./apportion
import ./equation { Tolerance }
import ./fraction { Fraction }
import ./grid { Grid }
import ./number { Decimals, Number }
import ./plan { Plan, Split, listed_plan }
import ./profile { Field, Profile }
import ./record { Target }
import ./sale { Line }

// Each count of decimals is the price's.
type Attempt =
  | as_listed
  | new_price(Decimals)
  | exact_price(Decimals)  // the one that multiplies out best, which a sale equation may need
  | split(Decimals)
  | adjustment
  // at the listed price, for a sale equation that's stricter than a record's
  | rounded_gross(Round)
  | adjustment_with_new_price(Decimals)
  | opposite_adjustment(Decimals)  // the larger of that attempt's two, for a sale equation too

// They follow the order of `intrusion.Kind`, so the least intrusive comes first.
fn attempts(profile: Profile) -> List<Attempt> {
  claim result.first() is some(:as_listed)

  fewest = profile.unit_price.decimals
  most = profile.repairs.max_price_decimals
  var order: List<Attempt> = [:as_listed]
  for decimals in fewest..=most {
    order.push(:new_price(decimals))
    order.push(:exact_price(decimals))
  }

  if profile.repairs.split {
    for decimals in fewest..=most { order.push(:split(decimals)) }
  }

  order.push(:adjustment)
  order.push(:rounded_gross(:floor))
  order.push(:rounded_gross(:ceiling))
  for decimals in fewest..=most {
    order.push(:adjustment_with_new_price(decimals))
    order.push(:opposite_adjustment(decimals))
  }

  order
}

pub fn gentlest_plan(profile: Profile, line: Line) -> Plan? {
  claim if result is some(plan) { plan.works(profile, line) }
  claim if listed_plan(line).works(profile, line) { result == some(listed_plan(line)) }

  search = Search { profile, line }
  for at, attempt in attempts(profile) {
    // A line that passes as it was listed gets no further than the first attempt.
    invariant at == 0 or not listed_plan(line).works(profile, line)

    if search.run(attempt) is some(plan) { return plan }
  }

  none
}

// Every plan that an attempt found, with the least intrusive first. That isn't the order of the
// attempts, since a late one may find a price that needs no adjustment after all.
pub fn all_plans(profile: Profile, line: Line) -> List<Plan> {
  claim every plan in result { plan.works(profile, line) }

  search = Search { profile, line }
  var plans = List<Plan>()
  for attempt in attempts(profile) {
    if search.run(attempt) is some(plan) { plans.push_unique(plan) }
  }

  plans.sorted_by(plan => plan.intrusion(profile, line))
}

type Search { profile: read Profile, line: read Line }

fn Search.run(self, attempt: Attempt) -> Plan? {
  claim if attempt is :as_listed and listed_plan(@line).works(@profile, @line) {
    result == some(listed_plan(@line))
  }

  claim if result is some(plan) { plan.works(@profile, @line) }

  match attempt {
    :as_listed => @if_acceptable(Plan.as_listed(@line))
    :new_price(decimals) => @price_near(Fraction.of(@line.unit_price), decimals)
    :exact_price(decimals) => @price_near(@exact_price(), decimals)
    :split(decimals) => @split(decimals)
    :adjustment =>
      @adjusted_gross(@line.unit_price).map(gross => Plan.whole(@line.unit_price, gross))
    :rounded_gross(rounding) => @rounded_gross(rounding)
    :adjustment_with_new_price(decimals) => @adjustments(decimals).get(0)
    :opposite_adjustment(decimals) => @adjustments(decimals).get(1)
  }
}

fn Search.accepts(self, plan: Plan) -> Bool { plan.is_acceptable(@profile, @line) }

fn Search.if_acceptable(self, plan: Plan) -> Plan? {
  if @accepts(plan) { plan } else { none }
}

// The permitted prices that have this many decimals.
fn Search.prices(self, decimals: Decimals) -> Grid? {
  listed = @line.unit_price
  change = @profile.repairs.max_price_change.on(listed)
  Grid.within(Field { ..@profile.unit_price, decimals }, listed - change, listed + change)
}

// The price at which the line's quantity comes to exactly this amount.
fn Search.price_for(self, amount: Fraction) -> Fraction {
  amount.divided_by(Fraction.of(@line.quantity)) else panic("a line's quantity is never 0")
}

fn Search.exact_price(self) -> Fraction { @price_for(Fraction.of(@line.gross())) }

fn Search.price_near(self, wanted: Fraction, decimals: Decimals) -> Plan? {
  claim if result is some(plan) { plan.works(@profile, @line) }

  prices = try @prices(decimals)
  gross: Number = @line.gross()
  price = try prices.nearest_accepted(wanted, @exact_price(), each => @accepts(:whole(each, gross)))
  :whole(price, gross)
}

// The grosses that need no more than a permitted discount or surcharge.
fn Search.grosses(self, amount: Field) -> Grid? {
  lowest = @line.gross() - @profile.repairs.max_surcharge.on(@line.total)
  highest = @line.gross() + @profile.repairs.max_discount.on(@line.total)
  Grid.within(amount, lowest, highest)
}

fn Search.product(self, price: Number) -> Fraction {
  Fraction.of(@line.quantity).times(Fraction.of(price))
}

fn Search.rounded_gross(self, rounding: Round) -> Plan? {
  claim if result is some(plan) { plan.works(@profile, @line) }

  price = @line.unit_price
  @if_acceptable(:whole(price, (try @grosses(@profile.amount)).snap(@product(price), rounding)))
}

// The accepted gross at this price that leaves the smallest discount or surcharge.
fn Search.adjusted_gross(self, price: Number) -> Number? {
  claim if result is some(gross) { Plan.whole(price, gross).works(@profile, @line) }

  wanted = @line.gross()
  var best: Number? = none
  for amount in @profile.gross_fields() {
    gross = @nearest_gross(price, amount) else continue
    if best is some(other) and (other - wanted).abs() <= (gross - wanted).abs() { continue }
    best = gross
  }

  best
}

fn Search.nearest_gross(self, price: Number, amount: Field) -> Number? {
  claim if result is some(gross) { Plan.whole(price, gross).works(@profile, @line) }

  grosses = try @grosses(amount)
  grosses.nearest_accepted(
    Fraction.of(@line.gross()),
    @product(price),
    gross => @accepts(:whole(price, gross)),
  )
}

// The prices on either side of the exact one leave the smallest discount and the smallest
// surcharge, and the smaller of those comes first. Often only one of them is permitted.
fn Search.adjustments(self, decimals: Decimals) -> List<Plan> {
  claim every plan in result { plan.works(@profile, @line) }

  prices = @prices(decimals) else return []
  found = @adjustments_at(prices.neighbors(@exact_price()))

  // Both neighbors may be the exact price, and an equation such as `unit_price > 0` may refuse it.
  if found.is_empty() { @adjustments_at(prices.around(@exact_price(), 1)) } else { found }
}

fn Search.adjustments_at(self, prices: [Number]) -> List<Plan> {
  claim every plan in result { plan.works(@profile, @line) }

  options = prices.filter_map(price => @adjusted_gross(price).map(gross => (price, gross)))
  options
    .sorted_by(
      ((price, gross)) => ((gross - @line.gross()).abs(), (price - @line.unit_price).abs())
    )
    .map(((price, gross)) => Plan.whole(price, gross))
}

// Looks for ways to write one line. Equations can say anything, so the search only proposes plans
// in which gross is near quantity times price, and keeps those that the profile accepts.
import ./fraction { Fraction }
import ./grid { Grid }
import ./number { Decimals }
import ./plan { Plan }
import ./profile { Field, Profile }
import ./sale { Line }

type Attempt = as_listed | new_price(Decimals)

// The least intrusive comes first.
fn attempts(profile: Profile) -> List<Attempt> {
  var order: List<Attempt> = [:as_listed]
  for decimals in profile.unit_price.decimals..=profile.repairs.max_price_decimals {
    order.push(:new_price(decimals))
  }

  order
}

pub fn gentlest_plan(profile: Profile, line: Line) -> Plan? {
  search = Search { profile, line }
  for attempt in attempts(profile) {
    if search.run(attempt) is some(plan) { return plan }
  }

  none
}

type Search { profile: read Profile, line: read Line }

fn Search.run(self, attempt: Attempt) -> Plan? {
  match attempt {
    :as_listed => @if_acceptable(Plan.as_listed(@line))
    :new_price(decimals) => @new_price(decimals)
  }
}

fn Search.accepts(self, plan: Plan) -> Bool { plan.is_acceptable(@profile, @line) }

fn Search.if_acceptable(self, plan: Plan) -> Plan? {
  if @accepts(plan) { plan } else { none }
}

// The permitted prices that have this many decimals.
fn Search.prices(self, decimals: Decimals) -> Grid? {
  listed = @line.unit_price
  change = @profile.repairs.max_price_change.on(listed)
  Grid.within(Field { ..@profile.unit_price, decimals }, listed - change, listed + change)
}

// The price at which the line's quantity comes to exactly this amount.
fn Search.price_for(self, amount: Fraction) -> Fraction {
  amount.divided_by(Fraction.of(@line.quantity)) else panic("a line's quantity is never 0")
}

fn Search.exact_price(self) -> Fraction { @price_for(Fraction.of(@line.total)) }

fn Search.new_price(self, decimals: Decimals) -> Plan? {
  prices = try @prices(decimals)
  price = try prices.nearest_accepted(
    @line.unit_price,
    @exact_price(),
    each => @accepts(:whole(each, @line.total)),
  )
  :whole(price, @line.total)
}

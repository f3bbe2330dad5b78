// The values that a search may give one field: all those in a range that the field can print.
import ./fraction { Fraction }
import ./number { Decimals, Number }
import ./profile { Field }

pub type Grid {
  pub readonly first: Number,
  pub readonly last: Number,
  pub readonly decimals: Decimals,
}

// Returns none if the field can print nothing from `low` to `high`.
pub fn Grid.within(field: Field, low: i128, high: i128) -> Grid? {
  step = number.step(field.decimals)
  largest = number.power_of_ten(field.whole_digits) * number.one - step
  first = (max(low, 0) + step - 1) / step * step
  last = min(high, largest).floor_div(step) * step
  if first > last { return none }
  Grid { first, last, decimals: field.decimals }
}

pub fn Grid.step(self) -> Number { number.step(@decimals) }

// Rounds the value to the grid. A value beyond either end gives that end.
pub fn Grid.snap(self, value: Fraction, rounding: Round) -> Number {
  if value.compare(Fraction.of(@first)) <= 0 { return @first }
  if value.compare(Fraction.of(@last)) >= 0 { return @last }
  value.rounded(@decimals, rounding).to_number() else panic("it's between two Numbers")
}

// The values just below and just above `exact`, which may be the same.
pub fn Grid.neighbors(self, exact: Fraction) -> [Number; 2] {
  [@snap(exact, :floor), @snap(exact, :ceiling)]
}

// Finds the accepted value that's nearest to `wanted`. It bisects, so it can miss that value unless
// the accepted ones are a single range around `exact`, as they are for a rounding or a tolerance.
pub fn Grid.nearest_accepted(
  self,
  wanted: Fraction,
  exact: Fraction,
  accepts: fn(Number) -> Bool,
) -> Number? {
  claim if result is some(value) { accepts(value) }

  var refused = @snap(wanted, :half_up)
  if accepts(refused) { return refused }

  // An equation such as `unit_price > 0` may refuse `exact` itself, and accept the next value.
  var accepted = try @around(exact, 1).first_where(value => accepts(value))
  step = @step()
  while (refused - accepted).abs() > step {
    middle: Number = accepted + (refused - accepted) / step / 2 * step
    if accepts(middle) { accepted = middle } else { refused = middle }
  }

  accepted
}

// The value that's nearest to `exact`, and then those up to `reach` steps from it on either side.
pub fn Grid.around(self, exact: Fraction, reach: Int) -> List<Number> {
  nearest = @snap(exact, :half_up)
  var values: List<Number> = [nearest]
  for steps in 1..=reach {
    distance = @step() * steps
    if nearest + distance <= @last { values.push(nearest + distance) }
    if nearest - distance >= @first { values.push(nearest - distance) }
  }

  values
}

// Compares the search with a model that tries every repair, in plain integers. Quantities are in
// tenths, prices in thousandths and amounts in cents, so a product is in hundredths of a cent.
import decimal
import random
import ./number
import ./profile { Profile }
import ./sale { Line }
import ./samples
import ./search

pub table Rule | source: Str {
  half_up      | "gross = round(quantity * unit_price, 2)"
  half_even    | "gross = round_even(quantity * unit_price, 2)"
  truncated    | "gross = truncate(quantity * unit_price, 2)"
  tolerant     | "abs(gross - quantity * unit_price) <= 0.01"
}

// Every gross that the rule accepts for a product.
fn Rule.grosses(self, product: Int) -> List<Int> {
  cents = product / 100
  rest = product % 100
  match self {
    :half_up => [cents + Int(rest >= 50)]
    :half_even => [cents + Int(rest > 50 or (rest == 50 and cents % 2 == 1))]
    :truncated => [cents]
    :tolerant => [cents - 1, cents, cents + 1].filter(
      each => each >= 0 and (each * 100 - product).abs() <= 100
    )
  }
}

pub data Case {
  rule: Rule,
  quantity: Int,
  price: Int,
  total: Int,  // before the line's own discount, so this is what repairs aim at
  max_change: Int,
  has_extra_digit: Bool,
  may_split: Bool,
  max_discount: Int,
  max_surcharge: Int,
  may_be_free: Bool = true,
  discount: Int = 0,
}

// What matters about a repair. Two that are equally intrusive have the same outcome.
type Outcome =
  | price(step: Int, change: Int)
  | split(step: Int)
  | adjustment(size: Int)
  | adjustment_with_new_price(step: Int, size: Int)
  | unfixable

fn Case.prices(self, step: Int) -> List<Int> {
  List
    .filled_by(2 * @max_change + 1, at => @price - @max_change + at)
    .filter(each => @is_allowed(each) and each % step == 0)
}

fn Case.is_allowed(self, price: Int) -> Bool { price > 0 or (price == 0 and @may_be_free) }

fn Case.passes(self, price: Int) -> Bool { @rule.grosses(@quantity * price).has(@total) }

fn Case.can_split(self, step: Int) -> Bool {
  prices = @prices(step)
  unit = if @quantity % 10 == 0 { 10 } else { 1 }
  for low in prices.filter(each => prices.has(each + step)) {
    for part in 1..@quantity / unit {
      rest = @rule.grosses((@quantity - part * unit) * low)
      if @rule.grosses(part * unit * (low + step)).any(gross => rest.has(@total - gross)) {
        return true
      }
    }
  }

  false
}

fn Case.smallest_adjustment(self, prices: [Int]) -> Int? {
  prices
    .flat_map(price => @rule.grosses(@quantity * price))
    .filter(gross => @total - @max_surcharge <= gross <= @total + @max_discount)
    .map(gross => (gross - @total).abs())
    .min()
}

// The permitted grosses at the listed price that are its product rounded up or down.
pub fn Case.rounded_grosses(self) -> List<Int> {
  if @price % 10 != 0 and not @has_extra_digit { return [] }
  product = @quantity * @price
  @rule.grosses(product).filter(gross => {
    (gross * 100 - product).abs() < 100 and -@max_surcharge <= gross - @total <= @max_discount
  })
}

fn Case.model(self) -> Outcome {
  steps: List<Int> = if @has_extra_digit { [10, 1] } else { [10] }
  is_printable = @is_allowed(@price) and steps.any(step => @price % step == 0)
  if is_printable and @passes(@price) { return :price(step_of(@price), 0) }
  for step in steps {
    changes = @prices(step).filter(each => @passes(each)).map(each => (each - @price).abs())
    if changes.min() is some(change) { return :price(step, change) }
  }

  for step in steps {
    if @may_split and @can_split(step) { return :split(step) }
  }

  if is_printable and @smallest_adjustment([@price]) is some(size) { return :adjustment(size) }
  for step in steps {
    if @smallest_adjustment(@prices(step)) is some(size) {
      return :adjustment_with_new_price(step, size)
    }
  }

  :unfixable
}

fn step_of(price: Int) -> Int {
  if price % 10 == 0 { 10 } else { 1 }
}

pub fn Case.profile(self, sale_rules: [Str] = []) -> Profile {
  repairs: List<Text> = [
    "\"max_price_change\": \{\"amount\": {decimal.text(@max_change, 3)}}",
    "\"max_price_decimals\": {if @has_extra_digit { 3 } else { 2 }}",
    "\"split\": {@may_split}",
    "\"max_discount\": \{\"amount\": {decimal.text(@max_discount, 2)}}",
    "\"max_surcharge\": \{\"amount\": {decimal.text(@max_surcharge, 2)}}",
  ]
  rule = if @may_be_free { "{@rule.source}" } else { "{@rule.source}; {samples.not_free}" }
  var profile = samples.profile_of(rule, repairs.map(each => each[..]), sale_rules)
  profile.quantity.decimals = 1
  profile
}

pub fn Case.line(self) -> Line {
  var written = "{decimal.text(@quantity, 1)} x {decimal.text(@price, 3)}"
  if @discount > 0 { written.add(" - {decimal.text(@discount, 2)}") }
  samples.line_of("{written} = {decimal.text(@total - @discount, 2)}")
}

fn Case.searched(self, amount_decimals: number.Decimals = 2) -> Outcome {
  var profile = @profile()
  profile.amount.decimals = amount_decimals
  match search.gentlest_plan(profile, @line()) else return :unfixable {
    :split(split) => :split(if split.decimals == 2 { 10 } else { 1 })
    :whole(unit_price, gross) => {
      price = Int(unit_price / number.step(3))
      size = (Int(gross / number.step(2)) - @total).abs()
      if size == 0 { return :price(step_of(price), (price - @price).abs()) }
      if price == @price {
        :adjustment(size)
      } else {
        :adjustment_with_new_price(step_of(price), size)
      }
    }
  }
}

pub fn draw(edit rng: random.Rng) -> Case {
  quantity = match rng.below(3) {
    0 => 1 + rng.below(40)
    1 => 10 + 10 * rng.below(30)
    else => 1 + rng.below(300)
  }

  price = if rng.below(3) == 0 { rng.below(5_000) } else { 10 * rng.below(500) }
  spread = 2 + quantity / 5
  Case {
    rule: Rule.all[rng.below(Rule.all.size)],
    quantity,
    price,
    total: max(quantity * price / 100 + rng.below(2 * spread + 1) - spread, 0),
    max_change: rng.below(30),
    has_extra_digit: rng.below(2) == 0,
    may_split: rng.below(3) > 0,
    max_discount: rng.below(2) * rng.below(20),
    max_surcharge: rng.below(2) * rng.below(20),
  }
}

// The seed is fixed because the search for a split is bounded, and so may miss a rare one.
test "the search finds the least intrusive repair that there is" {
  set_time_limit(120s)
  var rng = random.new(1)
  for _ in 0..40_000 {
    case = draw(edit rng)
    expect (case, case.searched()) == (case, case.model())
  }
}

test "room for more decimals changes nothing, where the equation rounds to cents" {
  set_time_limit(120s)
  var rng = random.new(2)
  for _ in 0..10_000 {
    case = draw(edit rng)
    amount_decimals = 3 + rng.below(13)
    if case.rule is :tolerant { continue }
    expect (case, case.searched(amount_decimals)) == (case, case.model())
  }
}

test "a line that's free or nearly so gets its least intrusive repair, if no price may be 0" {
  set_time_limit(120s)
  var rng = random.new(3)
  for _ in 0..10_000 {
    case = Case {
      ..draw(edit rng),
      price: rng.below(2) * rng.below(30),
      total: rng.below(2) * rng.below(4),
      may_be_free: false,
    }

    expect (case, case.searched()) == (case, case.model())
  }
}

test "a line with a discount of its own gets its least intrusive repair too" {
  set_time_limit(120s)
  var rng = random.new(4)
  for _ in 0..10_000 {
    var case = draw(edit rng)
    case.discount = if rng.below(4) == 0 { case.total } else { rng.below(case.total + 1) }
    expect (case, case.searched()) == (case, case.model())
  }
}

// The last few have no tolerance that the program can work out, or only part of one.
const odd_rules: [Str; 12] = [
  "gross = quantity * unit_price",
  "round(unit_price * quantity, 1) = gross",
  "gross = truncate(quantity * unit_price + 0.009, 2)",
  "gross = -truncate(-(quantity * unit_price), 2)",
  "gross = truncate(quantity * unit_price - 0.5, 2) + 0.5",
  "truncate(gross - quantity * unit_price, 2) = 0",
  "abs(gross - round(quantity * unit_price, 2)) < 0.02",
  "0.003 >= abs(quantity * unit_price - gross - 0.004)",
  "gross > quantity * unit_price - 0.001; gross <= quantity * unit_price + 0.007",
  "gross >= quantity * unit_price",
  "abs(gross - quantity * unit_price) <= 0.001 * gross",
  "gross = round(quantity * quantity, 2)",
]

test "knowing the equations' tolerance changes no plan that's found" {
  set_time_limit(120s)
  var rng = random.new(5), splits = 0
  for _ in 0..3_000 {
    case = Case { ..draw(edit rng), may_split: true }
    at = rng.below(odd_rules.size + Rule.all.size)
    rules = samples.profile_of(odd_rules.get(at) else case.rule.source)
    profile = Profile {
      ..case.profile(),
      record_equations: rules.record_equations,
      tolerance: rules.tolerance,
    }

    plans = search.all_plans(Profile { ..profile, tolerance: none }, case.line())
    expect (at, case, search.all_plans(profile, case.line())) == (at, case, plans)
    if plans.any(plan => plan is :split(_)) { splits += 1 }
  }

  expect splits > 500
}

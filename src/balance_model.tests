// Compares whole fitted sales with a model that tries every combination of the repairs that were
// found for their lines. It has its own sale equations and its own order of repairs, in the plain
// integers of search_model.tests.
import random
import ./fit
import ./number
import ./record { Record }
import ./sale { Sale }
import ./search
import ./search_model { Case }
import ./sharing

// `total` is before the given amounts, as a Case's is.
data Part {
  quantity: Int,
  price: Int,
  gross: Int,
  total: Int,
  given_discount: Int = 0,
  freight: Int = 0,
}

// One way to write a line.
type Way = List<Part>

fn way_of(records: [Record]) -> Way {
  records.map(each => Part {
    quantity: Int(each.quantity / number.step(1)),
    price: Int(each.unit_price / number.step(3)),
    gross: Int(each.gross / number.step(2)),
    total: Int((each.total + each.given_discount - each.freight) / number.step(2)),
    given_discount: Int(each.given_discount / number.step(2)),
    freight: Int(each.freight / number.step(2)),
  })
}

fn whole(line: Case, gross: Int) -> Way {
  [Part { quantity: line.quantity, price: line.price, gross, total: line.total }]
}

table SaleRule       | source: Str {
  few_records        | "sum(1) <= 4"
  rounded_once       | "sum(gross) = round(sum(quantity * unit_price), 2)"
  paid_rounded_once  | "paid = round(sum(quantity * unit_price), 2)"
  nearly_exact       | "abs(sum(gross - quantity * unit_price)) <= 0.002"
  no_net_surcharge   | "sum(surcharge) <= sum(discount)"
  adjustments_cancel | "paid = sum(gross)"
  little_adjustment  | "sum(discount + surcharge) <= 0.05"
}

fn SaleRule.holds(self, parts: [Part]) -> Bool {
  products = parts.sum(each => each.quantity * each.price)
  gross = parts.sum(each => each.gross)
  total = parts.sum(each => each.total)
  given = parts.sum(each => each.given_discount)
  paid = total - given + parts.sum(each => each.freight)
  match self {
    :few_records => parts.size <= 4
    :rounded_once => gross == (products + 50) / 100
    :paid_rounded_once => paid == (products + 50) / 100
    :nearly_exact => (gross * 100 - products).abs() <= 20
    :no_net_surcharge => total - given <= gross
    :adjustments_cancel => paid == gross
    :little_adjustment => given + parts.sum(each => (each.gross - each.total).abs()) <= 5
  }
}

// The order in README.md's "Which repair is chosen". Lower is gentler.
fn intrusion(line: Case, way: Way) -> (Int, Int, Int) {
  decimals = if way.all(each => each.price % 10 == 0) { 2 } else { 3 }
  [part] = way else return (2, decimals, 0)
  change = (part.price - line.price).abs()
  adjustment = (part.gross - part.total).abs()
  match (change > 0, adjustment > 0) {
    (false, false) => (0, 0, 0)
    (true, false) => (1, decimals, change)
    (false, true) => (3, 0, adjustment)
    (true, true) => (4, decimals, adjustment)
  }
}

data SaleCase { lines: List<Case>, rules: List<SaleRule>, coupon: Int = 0, freight: Int = 0 }

fn SaleCase.sale(self) -> Sale {
  lines = @lines.map(case => case.line())
  cent = number.step(2)
  Sale {
    id: "A1",
    paid: lines.sum(line => line.total) + cent * (@freight - @coupon),
    lines,
    coupon: if @coupon > 0 { cent * @coupon } else { none },
    freight: if @freight > 0 { cent * @freight } else { none },
  }
}

fn SaleCase.passes(self, ways: [Way]) -> Bool {
  parts = ways.flat_map(way => copy way)
  @rules.all(rule => rule.holds(parts))
}

// The repairs that the search finds for each line. search_model.tests judges that search.
fn SaleCase.found(self) -> List<List<Way>> {
  profile = @lines[0].profile()
  sharing.share(@sale(), 2).lines.map(line => {
    search.all_plans(profile, line).map(plan => way_of(plan.records(line)))
  })
}

// Every choice of one way for each line.
fn combinations_of(lines: [List<Way>]) -> List<List<Way>> {
  var combinations: List<List<Way>> = [[]]
  for ways in lines {
    combinations = combinations.flat_map(before => ways.map(way => before + [way]))
  }

  combinations
}

// Whether some line is gentler in `ways`, and none is more intrusive.
fn SaleCase.is_gentler(self, ways: [Way], than: [Way]) -> Bool {
  var is_gentler = false
  for at, line in @lines {
    if intrusion(line, ways[at]) > intrusion(line, than[at]) { return false }
    if intrusion(line, ways[at]) < intrusion(line, than[at]) { is_gentler = true }
  }

  is_gentler
}

// The spec's order: 1 for prices, 2 for a split and 3 for an adjustment.
fn stage(way: Way) -> Int {
  [part] = way else return 2
  if part.gross == part.total { 1 } else { 3 }
}

// The last stage that a line is taken to for the sale's sake, and not for its own.
fn last_stage(ways: [Way], found: [List<Way>]) -> Int {
  var last = 1
  for at, way in ways {
    if found[at].all(each => stage(each) >= stage(way)) { continue }
    last = max(last, stage(way))
  }

  last
}

// How many lines are adjusted, and then how many are split. Lower is gentler.
fn tally(ways: [Way]) -> (Int, Int) {
  (ways.count(way => stage(way) == 3), ways.count(way => stage(way) == 2))
}

fn SaleCase.fitted(self) -> List<Way>? {
  profile = @lines[0].profile(@rules.map(rule => rule.source))
  fitted = fit.fit(profile, @sale()) catch _ { return none }
  fitted.invoice.rows
    .chunks_by(row => row.line_number)
    .map(rows => way_of(rows.map(row => row.record)))
}

// The lines share the first one's profile, and each can be fitted by itself.
fn draw(edit rng: random.Rng, size: Int) -> SaleCase {
  shared = search_model.draw(edit rng)
  profile = shared.profile()
  var lines = List<Case>()
  while lines.size < size {
    drawn = search_model.draw(edit rng)
    line = Case { ..shared, quantity: drawn.quantity, price: drawn.price, total: drawn.total }
    if search.gentlest_plan(profile, line.line()) is not none { lines.push(line) }
  }

  rules = List.filled_by(1 + rng.below(2), _ => SaleRule.all[rng.below(SaleRule.all.size)])
  SaleCase { lines, rules }
}

test "a short sale is fitted if its repairs can pass together, and none could be gentler" {
  set_time_limit(120s)
  compare_short_sales(draw)
}

test "so is a short sale with discounts, a coupon or freight" {
  set_time_limit(120s)
  compare_short_sales(draw_with_given_amounts)
}

test "so is a short sale of weighed lines, whose totals are all cut the same way" {
  set_time_limit(120s)
  compare_short_sales(draw_weighed)
}

// Roundings add up here, so several lines often need a repair for the sale's sake.
fn draw_weighed(edit rng: random.Rng, size: Int) -> SaleCase {
  shared = Case { ..search_model.draw(edit rng), max_discount: 10, max_surcharge: 10 }
  profile = shared.profile()
  var lines = List<Case>()
  while lines.size < size {
    (quantity, price) = (1 + rng.below(9), 10 * (100 + rng.below(500)))
    line = Case { ..shared, quantity, price, total: quantity * price / 100 }
    if search.gentlest_plan(profile, line.line()) is not none { lines.push(line) }
  }

  SaleCase { lines, rules: [:rounded_once, SaleRule.all[rng.below(SaleRule.all.size)]] }
}

// The amounts are a few cents each, so that repairs can still make up for them in an equation.
fn draw_with_given_amounts(edit rng: random.Rng, size: Int) -> SaleCase {
  var case = draw(edit rng, size)
  for edit line in case.lines { line.discount = min(rng.below(2), line.total) }
  total = case.lines.sum(line => line.total - line.discount)
  SaleCase { ..case, coupon: min(rng.below(4), total), freight: min(rng.below(4), total) }
}

fn compare_short_sales<E>(draw_sale: fn(edit random.Rng, Int) -> SaleCase fails E) {
  var rng = random.new(1), balanced = 0, unfixable = 0
  for _ in 0..6_000 {
    size = 1 + rng.below(4)
    case = draw_sale(edit rng, size)
    found = case.found()
    combinations = combinations_of(found)
    passing = combinations.filter(ways => case.passes(ways))
    chosen = case.fitted() else {
      expect (case, passing) == (case, [])
      unfixable += 1
      continue
    }

    expect passing.has(chosen)
    expect (case, passing.filter(ways => case.is_gentler(ways, chosen))) == (case, [])
    last = last_stage(chosen, found)
    expect (case, passing.filter(ways => last_stage(ways, found) < last)) == (case, [])
    if combinations.size <= 1_000 {
      expect (case, some(tally(chosen))) == (case, passing.map(ways => tally(ways)).min())
    }

    if chosen != combinations[0] { balanced += 1 }
  }

  expect balanced > 500 and unfixable > 500
}

// The ways here don't come from the search, so this notices one that it never offers.
test "a short sale is fitted if rounding each line up or down at its listed price passes" {
  set_time_limit(120s)
  var rng = random.new(3), fitted = 0
  for _ in 0..6_000 {
    size = 1 + rng.below(3)
    case = draw(edit rng, size)
    ways = case.lines.map(line => line.rounded_grosses().map(gross => whole(line, gross)))
    if not combinations_of(ways).any(each => case.passes(each)) { continue }
    expect (case, case.fitted() is not none) == (case, true)
    fitted += 1
  }

  expect fitted > 500
}

// These have too many combinations for the program or the model to try them all.
test "no line of a long sale could have a gentler repair by itself" {
  set_time_limit(120s)
  var rng = random.new(2), balanced = 0
  for _ in 0..600 {
    size = 10 + rng.below(20)
    case = draw(edit rng, size)
    chosen = case.fitted() else continue
    expect case.passes(chosen)

    found = case.found()
    for line, ways in found {
      expect ways.has(chosen[line])
      for way in ways {
        var changed = copy chosen
        changed[line] = way
        expect not (case.is_gentler(changed, chosen) and case.passes(changed))
      }
    }

    if chosen != found.map(ways => ways[0]) { balanced += 1 }
  }

  expect balanced > 50
}

// With up to 5 units, the prices on both sides of the exact one round to the line's total. All the
// low ones come to no more than was paid and all the high ones to no less, and each step from one
// to the other is half a cent at most, so some mix of them has to pass.
test "a long sale of small quantities is fitted by its prices alone" {
  set_time_limit(120s)
  var rng = random.new(4)
  for _ in 0..600 {
    shared = Case {
      ..search_model.draw(edit rng),
      rule: if rng.below(2) == 0 { :half_up } else { :tolerant },
      max_change: 20,
      has_extra_digit: true,
    }

    // Lines that repeat all round the same way, so their errors don't cancel.
    items = List.filled_by(1 + rng.below(3), _ => {
      quantity = 10 + rng.below(41)
      price = 100 + rng.below(5_000)
      Case { ..shared, quantity, price: price / 10 * 10, total: (quantity * price + 50) / 100 }
    })

    case = SaleCase {
      lines: List.filled_by(10 + rng.below(20), _ => items[rng.below(items.size)]),
      rules: [if rng.below(2) == 0 { :rounded_once } else { :paid_rounded_once }],
    }

    is_fitted = case.fitted() is some(ways) and ways.all(way => stage(way) == 1)
    expect (case, is_fitted) == (case, true)
  }
}

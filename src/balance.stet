// Chooses other plans for a sale's lines, when the gentlest ones together break a sale equation.
//
// It tries other prices first, then splits too, and finally adjustments. There can be too many
// combinations to try, so at each of those stages it changes one line at a time for as long as that
// gets nearer to passing, and then takes back every change that turns out not to be needed. Where
// the combinations that could still do better are few, it then tries them all. Last, it looks for a
// combination with fewer adjustments or splits, even if other lines' prices have to change for
// that.
part proofs/balance

import ./equation { Equation }
import ./fraction { Fraction, exact_list }
import ./interval { Interval }
import ./number
import ./plan { Intrusion, Plan, work_together, written_up_to }
import ./profile { Profile }
import ./ratio { Ratio }
import ./record { Record }
import ./sale { Line, Sale }
import ./search

// For each sale equation, the value of each of its sums.
type Sums = List<List<Fraction>>

// The same, to a few digits.
type RoughSums = List<List<Interval>>

fn roughly(sums: Sums) -> RoughSums { sums.map(row => row.map(sum => Interval.around(sum))) }

type Choice {
  plan: Plan,
  intrusion: Intrusion,
  sums: Sums,  // what its records add to the sale's
  rough_sums: RoughSums,
  rounding: Fraction,  // how far their gross is from quantity times price
}

// The spec's order of repairs: 1 for a price, 2 for a split and 3 for an adjustment.
fn Choice.stage(self) -> Int { @intrusion.0.clamp(1, 3) }

// Added up, these order the combinations for a sale of this many lines: by their adjustments, since
// one of those outweighs splitting every line, and then by their splits.
fn Choice.weight(self, lines: Size) -> Int {
  match @stage() {
    1 => 0
    2 => 1
    else => lines + 1
  }
}

// How far a sale is from passing its equations.
type Miss { broken: Int, gap: Fraction }

fn Miss.compare(self, other: Miss) -> Int {
  if @broken != other.broken { (@broken - other.broken).sign() } else { @gap.compare(other.gap) }
}

type Balance {
  profile: read Profile,
  sale: read Sale,
  choices: List<List<Choice>>,  // for each line, with the gentlest first
  chosen: List<Size>,
  sums: Sums,
}
  claim are_choices_for(@choices, @profile, @sale.lines)
  claim @chosen.size == @choices.size
    and every line, choice in @chosen { choice < @choices[line].size }
  // The running sums never drift from those of the chosen records.
  claim are_sums_of(@sums, @profile, chosen_records(@sale.lines, @choices, @chosen))

// Returns a plan for each line, such that the sale passes its equations.
pub fn plans(profile: Profile, sale: Sale) -> List<Plan>? {
  claim if result is some(chosen) { work_together(chosen, profile, sale) }

  found = sale.lines.map(line => choices_for(profile, line))
  for stage in 1..=3 {
    // A stage that adds no choice would only repeat the one before it.
    if stage > 1 and not found.any(choices => adds_choice(stage, choices)) { continue }

    allowed = found.map(choices => up_to(stage, choices))
    if plans_among(profile, sale, allowed) is some(chosen) { return chosen }
  }

  none
}

// A line that needs a later stage by itself keeps its choices from that one.
fn up_to(stage: Int, choices: [Choice]) -> List<Choice> {
  choices.filter(choice => choice.stage() <= max(stage, choices[0].stage()))
}

fn adds_choice(stage: Int, choices: [Choice]) -> Bool {
  choices.any(choice => choice.stage() == stage and choices[0].stage() < stage)
}

fn plans_among(profile: Profile, sale: Sale, take choices: List<List<Choice>>) -> List<Plan>? {
  proved require are_choices_for(choices, profile, sale.lines)

  claim if result is some(chosen) { work_together(chosen, profile, sale) }

  var balance = try Balance.gentlest(profile, sale, choices)
  if not balance.find_passing() { return none }

  while balance.take_back() or balance.take_back_together() or balance.lighten() {
    invariant balance.is_balanced()
  }

  chosen = List.filled_by(sale.lines.size, line => balance.current(line).plan)
  prove chosen == chosen_plans(balance.choices, balance.chosen)
  chosen
}

// Starts each line at its gentlest choice. Returns none if a line has no choice at all.
fn Balance.gentlest(profile: Profile, sale: Sale, take choices: List<List<Choice>>) -> Balance? {
  proved require are_choices_for(choices, profile, sale.lines)

  claim if result is some(balance) {
    identical(balance.profile, profile) and identical(balance.sale, sale)
  }

  chosen: List<Size> = List.filled(choices.size, 0)
  spec firsts = chosen_plans(choices, chosen)
  var sums = sums_of(profile, []) else panic("with no records, nothing is divided")
  for line, each in choices {
    // This is how the type's claim on `sums` first comes to hold.
    invariant are_sums_of(sums, profile, written_up_to(line, sale.lines, firsts))

    first = try each.first()
    spec before = sums
    sums = added(sums, first.sums)
    proof sums_are_joined(
      profile,
      before,
      first.sums,
      sums,
      written_up_to(line, sale.lines, firsts),
      first.plan.written(sale.lines[line]),
    )
  }

  Balance { profile, sale, choices, chosen, sums }
}

fn choices_for(profile: Profile, line: Line) -> List<Choice> {
  claim every choice in result { choice.is_for(profile, line) }

  var choices = List<Choice>()
  for plan in search.all_plans(profile, line) {
    records = plan.records(line)
    sums = sums_of(profile, records) else continue

    // To the sale equations this is the same as a gentler choice, so it would only add
    // combinations.
    if choices.any(gentler => are_equal(gentler.sums, sums)) { continue }

    var rounding = Fraction.of(0)
    for entry in records { rounding = rounding.plus(entry.rounding_error()) }
    choices.push(Choice {
      plan,
      intrusion: plan.intrusion(profile, line),
      sums,
      rough_sums: roughly(sums),
      rounding,
    })
  }

  choices
}

fn sums_of(profile: Profile, records: [Record]) -> Sums? {
  claim if result is some(sums) { are_sums_of(sums, profile, records) }

  rows = records.map(entry => entry.inputs())
  prove fraction.exact_rows(rows) == values_of(records)
  var sums = Sums()
  for each in profile.sale_equations { sums.push(try each.sums(rows)) }
  sums
}

fn are_equal(a: Sums, b: Sums) -> Bool {
  for i, row in a {
    for j, sum in row {
      if sum.compare(b[i][j]) != 0 { return false }
    }
  }

  true
}

fn added(a: Sums, b: Sums) -> Sums {
  claim is_total(result, a, b)

  combined(a, b, (x, y) => x.plus(y))
}

fn subtracted(a: Sums, b: Sums) -> Sums {
  claim is_difference(result, a, b)

  combined(a, b, (x, y) => x.minus(y))
}

fn combined(a: Sums, b: Sums, combine: fn(Fraction, Fraction) -> Fraction) -> Sums {
  List.filled_by(a.size, i => List.filled_by(a[i].size, j => combine(a[i][j], b[i][j])))
}

fn Balance.current(self, line: Size) -> read Choice { @choices[line][@chosen[line]] }

fn Balance.sums_with(self, line: Size, choice: Size) -> Sums {
  require line < @chosen.size, choice < @choices[line].size
  claim are_sums_of(
    result,
    @profile,
    chosen_records(@sale.lines, @choices, @chosen.with_item_at(line, choice)),
  )

  others = subtracted(@sums, @current(line).sums)
  sums = added(others, @choices[line][choice].sums)
  proof choice_is_replaced(self, line, choice, others, sums)
  sums
}

fn Balance.choose(edit self, line: Size, choice: Size) {
  claim @chosen == (old @chosen).with_item_at(line, choice)

  if choice == @chosen[line] { return }
  @sums = @sums_with(line, choice)
  @chosen[line] = choice
}

// `gauges` has an equation for each sale equation, whose gap counts if that one is broken.
fn Balance.miss(self, sums: Sums, gauges: [Equation]) -> Miss {
  claim (result.broken == 0) == @is_true_of(sums)

  var miss = Miss { broken: 0, gap: Fraction.of(0) }
  for at, each in @profile.sale_equations {
    inputs = [Fraction.of(@sale.paid)] + sums[at]
    prove exact_list(inputs) == [ratio.of(@sale.paid, number.one)] + exact_list(sums[at])
    if each.holds(inputs) { continue }
    miss.broken += 1
    if gauges[at].gap(inputs) is some(gap) { miss.gap = miss.gap.plus(gap) }
  }

  miss
}

// Where a sale stands, to a few digits. That's enough to rule out nearly every change that wouldn't
// help, and takes the same time however long the exact sums are.
type Standing {
  sums: RoughSums,
  miss: Miss,            // never less than the exact one
  equations: List<Int>,  // the broken ones come first, since they usually settle the question
}

fn Balance.standing(self, miss: Miss) -> Standing {
  sums = roughly(@sums)
  equations = List.filled_by(sums.size, at => at).sorted_by(at => {
    not @profile.sale_equations[at].is_surely_broken(
      [Interval.at(Fraction.of(@sale.paid))] + sums[at]
    )
  })

  Standing { sums, miss: Miss { ..miss, gap: miss.gap.shortened(:ceiling) }, equations }
}

// Returns 1 if this choice is sure to leave the sale further from passing, 0 if it's sure to get no
// nearer, and otherwise -1.
fn Balance.best_case(self, now: Standing, line: Size, choice: Size, gauges: [Equation]) -> Int {
  (removed, inserted) = (@current(line).rough_sums, @choices[line][choice].rough_sums)
  var least = Miss { broken: 0, gap: Fraction.of(0) }
  for at in now.equations {
    var inputs: List<Interval> = [Interval.at(Fraction.of(@sale.paid))]
    for i, sum in now.sums[at] { inputs.push(sum.minus(removed[at][i]).plus(inserted[at][i])) }
    if not @profile.sale_equations[at].is_surely_broken(inputs) { continue }

    least.broken += 1
    if gauges[at].least_gap(inputs) is some(gap) { least.gap = least.gap.plus(gap) }
    if least.compare(now.miss) > 0 { break }
  }

  least.compare(now.miss)
}

fn Balance.passes(self) -> Bool {
  claim result == @is_balanced()

  @miss(@sums, @profile.sale_equations).broken == 0
}

fn Balance.passes_with(self, line: Size, choice: Size) -> Bool {
  claim result == @profile.is_balanced(
    @sale.paid,
    chosen_records(@sale.lines, @choices, @chosen.with_item_at(line, choice)),
  )

  @miss(@sums_with(line, choice), @profile.sale_equations).broken == 0
}

// Returns false if no combination was found with which the sale passes.
fn Balance.find_passing(edit self) -> Bool {
  claim if result { @is_balanced() }

  equations = @profile.sale_equations
  if @settle(equations) { return true }

  // Roundings that nearly cancel make every single change look worse, so start again without them.
  @choose_most_exact()
  if @settle(equations) { return true }

  // It may take several small changes to move a sum that an equation rounds.
  is_rounded = equations.any(each => not each.roundings().is_empty())
  (is_rounded and @settle(equations.map(each => each.unrounded()))) or @try_everything()
}

fn Balance.choose_most_exact(edit self) {
  for line in 0..@chosen.size {
    var best = @chosen[line]
    for at, choice in @choices[line] {
      if choice.rounding.compare(@choices[line][best].rounding) < 0 { best = at }
    }

    @choose(line, best)
  }
}

fn Balance.is_more_exact(self, line: Size, choice: Size) -> Bool {
  @choices[line][choice].rounding.compare(@current(line).rounding) < 0
}

// Returns false if it gets stuck before the sale passes.
fn Balance.settle(edit self, gauges: [Equation]) -> Bool {
  claim if result { @is_balanced() }

  while not @passes() {
    if not @move_nearer(gauges) { return false }
  }

  true
}

// Offers each line each of its choices, with the gentler ones of all lines first, until the sale
// passes. Returns false if none was taken.
fn Balance.move_nearer(edit self, gauges: [Equation]) -> Bool {
  var offers = List<(Intrusion, Size, Size)>()
  for line, choices in @choices {
    for at, choice in choices { offers.push((choice.intrusion, line, at)) }
  }

  offers.sort()

  var miss = @miss(@sums, gauges), has_moved = false
  var now = @standing(miss)
  for (_, line, choice) in offers {
    if miss.broken == 0 { break }
    if choice == @chosen[line] { continue }
    if not @is_worth_moving(@best_case(now, line, choice, gauges), line, choice) { continue }

    offered = @miss(@sums_with(line, choice), gauges)
    if @is_worth_moving(offered.compare(miss), line, choice) {
      @choose(line, choice)
      miss = offered
      now = @standing(miss)
      has_moved = true
    }
  }

  has_moved
}

// `order` compares the choice's miss with the current one. An equation that rounds a sum may not
// notice one line's change, so a tie goes to the choice that multiplies out better. Every move
// lowers the miss or the rounding, so moves run out.
fn Balance.is_worth_moving(self, order: Int, line: Size, choice: Size) -> Bool {
  order < 0 or (order == 0 and @is_more_exact(line, choice))
}

// Gives each line its gentlest choice with which the sale still passes. Returns false if none
// changed.
fn Balance.take_back(edit self) -> Bool {
  claim if (old self).is_balanced() { @is_balanced() }

  passing = Miss { broken: 0, gap: Fraction.of(0) }
  var now = @standing(passing), has_changed = false
  for line in 0..@chosen.size {
    for choice in 0..@chosen[line] {
      if @best_case(now, line, choice, @profile.sale_equations) > 0 { continue }
      if @passes_with(line, choice) {
        @choose(line, choice)
        now = @standing(passing)
        has_changed = true
        break
      }
    }
  }

  has_changed
}

// Some lines can only have gentler choices if they all change at once. Returns false if none did.
fn Balance.take_back_together(edit self) -> Bool {
  claim if (old self).is_balanced() { @is_balanced() }

  before = List.filled_by(@chosen.size, line => @current(line).intrusion)
  counts = List.filled_by(@chosen.size, line => {
    @choices[line].count(choice => choice.intrusion <= before[line])
  })

  @try_combinations(counts, (line, choice) => choice.intrusion < before[line])
}

// Returns false if no combination passes, or there are too many to try.
fn Balance.try_everything(edit self) -> Bool {
  claim if result { @is_balanced() }

  @try_combinations(@choices.map(choices => choices.size), (_, _) => true)
}

// This keeps a sale that can't pass to a few milliseconds.
const max_combinations = 1_000

// Looks among each line's first `counts[line]` choices for a combination that passes and has a
// wanted choice in it. Returns false, and changes nothing, if it finds none.
fn Balance.try_combinations(edit self, counts: [Int], is_wanted: fn(Size, Choice) -> Bool) -> Bool {
  claim if result { @is_balanced() } else { @chosen == old @chosen }

  var combinations = 1
  for count in counts {
    combinations *= count
    if combinations > max_combinations { return false }
  }

  before = copy @chosen
  for combination in 0..combinations {
    var rest = combination, has_wanted = false
    for line, count in counts {
      @choose(line, rest % count)
      rest /= count
      has_wanted = has_wanted or is_wanted(line, @current(line))
    }

    if has_wanted and @passes() { return true }
  }

  @choose_all(before)
  false
}

fn Balance.choose_all(edit self, wanted: [Size]) {
  require wanted.size == @chosen.size

  claim @chosen == wanted

  for line, choice in wanted { @choose(line, choice) }
}

fn Balance.weight(self, chosen: [Size]) -> Int {
  var weight = 0
  for line, choice in chosen { weight += @choices[line][choice].weight(chosen.size) }
  weight
}

// Changes to the lightest passing combination, if it's among the first `max_combinations` that are
// lighter than this one. Returns false, and changes nothing, if none of those passes.
fn Balance.lighten(edit self) -> Bool {
  claim if (old self).is_balanced() { @is_balanced() }

  gentlest: List<Size> = List.filled(@chosen.size, 0)
  before = @weight(@chosen)
  if before == @weight(gentlest) { return false }

  var best = copy @chosen, least = before
  @choose_all(gentlest)
  for _ in 0..max_combinations {
    if @passes() {
      best = copy @chosen
      least = @weight(best)
    }

    if not @choose_next_below(least) { break }
  }

  @choose_all(best)
  least < before
}

// Counts through the combinations as an odometer does, skipping those that weigh `limit` or more. A
// line's later choices are never lighter. Returns false after the last combination.
fn Balance.choose_next_below(edit self, limit: Int) -> Bool {
  lines = @chosen.size
  var weight = @weight(@chosen)
  for line in 0..lines {
    others = weight - @current(line).weight(lines)
    next = @chosen[line] + 1
    if next < @choices[line].size and others + @choices[line][next].weight(lines) < limit {
      @choose(line, next)
      return true
    }

    @choose(line, 0)
    weight = others + @current(line).weight(lines)
  }

  false
}

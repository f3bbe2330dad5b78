// Chooses other plans for a sale's lines, when the gentlest ones together break a sale equation.
//
// There can be too many combinations to try, so it changes one line at a time for as long as that
// gets nearer to passing, and then takes back every change that turns out not to be needed. Where
// the combinations that could still do better are few, it then tries them all.
import ./fraction { Fraction }
import ./number { Number }
import ./plan { Intrusion, Plan }
import ./profile { Profile }
import ./record { Record }
import ./sale { Line, Sale }
import ./search

// For each sale equation, the value of each of its sums.
type Sums = List<List<Fraction>>

type Choice {
  plan: Plan,
  intrusion: Intrusion,
  sums: Sums,          // what its records add to the sale's
  rounding: Fraction,  // how far their gross is from quantity times price
}

// How far a sale is from passing its equations.
type Miss { broken: Int, gap: Fraction }

fn Miss.compare(self, other: Miss) -> Int {
  if @broken != other.broken { (@broken - other.broken).sign() } else { @gap.compare(other.gap) }
}

type Balance {
  profile: read Profile,
  paid: Number,
  choices: List<List<Choice>>,  // for each line, with the gentlest first
  chosen: List<Size>,
  sums: Sums,
}

// Returns a plan for each line, such that the sale passes its equations.
pub fn plans(profile: Profile, sale: Sale) -> List<Plan>? {
  choices = sale.lines.map(line => choices_for(profile, line))
  var sums = sums_of(profile, []) else panic("with no records, nothing is divided")
  for each in choices {
    sums = combined(sums, (try each.first()).sums, (a, b) => a.plus(b))
  }

  chosen: List<Size> = List.filled(choices.size, 0)
  var balance = Balance { profile, paid: sale.paid, choices, chosen, sums }
  if not balance.settle() {
    // Roundings that nearly cancel make every single change look worse, so start again without
    // them.
    balance.choose_most_exact()
    if not balance.settle() and not balance.try_everything() { return none }
  }

  while balance.take_back() or balance.take_back_together() {}
  List.filled_by(sale.lines.size, line => balance.current(line).plan)
}

fn choices_for(profile: Profile, line: Line) -> List<Choice> {
  var choices = List<Choice>()
  for plan in search.all_plans(profile, line) {
    records = plan.records(line)
    sums = sums_of(profile, records) else continue
    var rounding = Fraction.of(0)
    for entry in records { rounding = rounding.plus(entry.rounding_error()) }
    choices.push(Choice { plan, intrusion: plan.intrusion(profile, line), sums, rounding })
  }

  choices
}

fn sums_of(profile: Profile, records: [Record]) -> Sums? {
  rows = records.map(entry => entry.inputs())
  var sums = Sums()
  for equation in profile.sale_equations { sums.push(try equation.sums(rows)) }
  sums
}

fn combined(a: Sums, b: Sums, combine: fn(Fraction, Fraction) -> Fraction) -> Sums {
  List.filled_by(a.size, i => List.filled_by(a[i].size, j => combine(a[i][j], b[i][j])))
}

fn Balance.current(self, line: Size) -> read Choice { @choices[line][@chosen[line]] }

fn Balance.sums_with(self, line: Size, choice: Size) -> Sums {
  others = combined(@sums, @current(line).sums, (a, b) => a.minus(b))
  combined(others, @choices[line][choice].sums, (a, b) => a.plus(b))
}

fn Balance.choose(edit self, line: Size, choice: Size) {
  if choice == @chosen[line] { return }
  @sums = @sums_with(line, choice)
  @chosen[line] = choice
}

fn Balance.miss(self, sums: Sums) -> Miss {
  var miss = Miss { broken: 0, gap: Fraction.of(0) }
  for at, equation in @profile.sale_equations {
    inputs = [Fraction.of(@paid)] + sums[at]
    if equation.holds(inputs) { continue }
    miss.broken += 1
    if equation.gap(inputs) is some(gap) { miss.gap = miss.gap.plus(gap) }
  }

  miss
}

fn Balance.passes(self, sums: Sums) -> Bool { @miss(sums).broken == 0 }

fn Balance.choose_most_exact(edit self) {
  for line in 0..@chosen.size {
    for choice in 0..@choices[line].size {
      if @is_more_exact(line, choice) { @choose(line, choice) }
    }
  }
}

fn Balance.is_more_exact(self, line: Size, choice: Size) -> Bool {
  @choices[line][choice].rounding.compare(@current(line).rounding) < 0
}

// Returns false if it gets stuck before the sale passes.
fn Balance.settle(edit self) -> Bool {
  while not @passes(@sums) {
    if not @move_nearer() { return false }
  }

  true
}

// Offers each line each of its choices, with the gentler ones of all lines first, until the sale
// passes. Returns false if none was taken.
fn Balance.move_nearer(edit self) -> Bool {
  var offers = List<(Intrusion, Size, Size)>()
  for line, choices in @choices {
    for at, choice in choices { offers.push((choice.intrusion, line, at)) }
  }

  offers.sort()

  var miss = @miss(@sums), has_moved = false
  for (_, line, choice) in offers {
    if miss.broken == 0 { break }
    offered = @miss(@sums_with(line, choice))
    order = offered.compare(miss)

    // An equation that rounds a sum may not notice one line's change, so a tie goes to the choice
    // that multiplies out better. Every move lowers the miss or the rounding, so moves run out.
    if order < 0 or (order == 0 and @is_more_exact(line, choice)) {
      @choose(line, choice)
      miss = offered
      has_moved = true
    }
  }

  has_moved
}

// Gives each line its gentlest choice with which the sale still passes. Returns false if none
// changed.
fn Balance.take_back(edit self) -> Bool {
  var has_changed = false
  for line in 0..@chosen.size {
    for choice in 0..@chosen[line] {
      if @passes(@sums_with(line, choice)) {
        @choose(line, choice)
        has_changed = true
        break
      }
    }
  }

  has_changed
}

// Some lines can only have gentler choices if they all change at once. Returns false if none did.
fn Balance.take_back_together(edit self) -> Bool {
  before = List.filled_by(@chosen.size, line => @current(line).intrusion)
  counts = List.filled_by(@chosen.size, line => {
    @choices[line].count(choice => choice.intrusion <= before[line])
  })

  @try_combinations(counts, (line, choice) => choice.intrusion < before[line])
}

// Returns false if no combination passes, or there are too many to try.
fn Balance.try_everything(edit self) -> Bool {
  @try_combinations(@choices.map(choices => choices.size), (_, _) => true)
}

// This keeps a sale that can't pass to a few milliseconds.
const max_combinations = 1_000

// Looks among each line's first `counts[line]` choices for a combination that passes and has a
// wanted choice in it. Returns false, and changes nothing, if it finds none.
fn Balance.try_combinations(edit self, counts: [Int], is_wanted: fn(Size, Choice) -> Bool) -> Bool {
  var combinations = 1
  for count in counts {
    combinations *= count
    if combinations > max_combinations { return false }
  }

  before = copy @chosen
  for combination in 0..combinations {
    var rest = combination, has_wanted = false
    for line, count in counts {
      @choose(line, rest % count)
      rest /= count
      has_wanted = has_wanted or is_wanted(line, @current(line))
    }

    if has_wanted and @passes(@sums) { return true }
  }

  for line, choice in before { @choose(line, choice) }
  false
}

// Changes one line at a time, which works however many combinations a sale has.
part of balance

fn Balance.choose_most_exact(edit self) {
  for line in 0..@chosen.size {
    var best = @chosen[line]
    for at, choice in @choices[line] {
      if choice.rounding.compare(@choices[line][best].rounding) < 0 { best = at }
    }

    @choose(line, best)
  }
}

fn Balance.is_more_exact(self, line: Size, choice: Size) -> Bool {
  @choices[line][choice].rounding.compare(@current(line).rounding) < 0
}

// Returns false if it gets stuck before the sale passes.
fn Balance.settle(edit self, gauges: [Equation]) -> Bool {
  claim if result { @is_balanced() }

  while not @passes() {
    if not @move_nearer(gauges) { return false }
  }

  true
}

// Offers each line each of its choices, with the gentler ones of all lines first, until the sale
// passes. Returns false if none was taken.
fn Balance.move_nearer(edit self, gauges: [Equation]) -> Bool {
  var offers = List<(Intrusion, Size, Size)>()
  for line, choices in @choices {
    for at, choice in choices { offers.push((choice.intrusion, line, at)) }
  }

  offers.sort()

  var miss = @miss(@sums, gauges), has_moved = false
  var now = @standing(miss)
  for (_, line, choice) in offers {
    if miss.broken == 0 { break }
    if choice == @chosen[line] { continue }
    if not @is_worth_moving(@best_case(now, line, choice, gauges), line, choice) { continue }

    offered = @miss(@sums_with(line, choice), gauges)
    if @is_worth_moving(offered.progress_from(miss), line, choice) {
      @choose(line, choice)
      miss = offered
      now = @standing(miss)
      has_moved = true
    }
  }

  has_moved
}

// An equation that rounds a sum may not notice one line's change, so a tie goes to the choice that
// multiplies out better. Every move lowers the miss or the rounding, so moves run out.
fn Balance.is_worth_moving(self, progress: Progress, line: Size, choice: Size) -> Bool {
  match progress {
    :nearer => true
    :level => @is_more_exact(line, choice)
    :further => false
  }
}

// Gives each line its gentlest choice with which the sale still passes. Returns false if none
// changed.
fn Balance.take_back(edit self) -> Bool {
  claim if (old self).is_balanced() { @is_balanced() }

  passing = Miss { broken: 0, gap: Fraction.of(0) }
  var now = @standing(passing), has_changed = false
  for line in 0..@chosen.size {
    for choice in 0..@chosen[line] {
      if @best_case(now, line, choice, @profile.sale_equations) is :further { continue }
      if @passes_with(line, choice) {
        @choose(line, choice)
        now = @standing(passing)
        has_changed = true
        break
      }
    }
  }

  has_changed
}

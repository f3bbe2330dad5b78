// Chooses other plans for a sale's lines, when the gentlest ones together break a sale equation.
//
// It tries other prices first, then splits too, and finally adjustments. There can be too many
// combinations to try, so at each of those stages it changes one line at a time for as long as that
// gets nearer to passing, and then takes back every change that turns out not to be needed. Where
// the combinations that could still do better are few, it then tries them all. Last, it looks for a
// combination with fewer adjustments or splits, even if other lines' prices have to change for
// that.
part balance/choices, balance/sums, balance/state
part balance/moves, balance/shortcuts, balance/combinations
part proofs/balance

import ./equation { Equation }
import ./fraction { Fraction, exact_list }
import ./interval { Interval }
import ./intrusion { Intrusion, Kind, Stage, Weight }
import ./number
import ./plan { Plan, work_together, written_up_to }
import ./profile { Profile }
import ./ratio { Ratio }
import ./record { Record }
import ./sale { Line, Sale }
import ./search

// Returns a plan for each line, such that the sale passes its equations.
pub fn plans(profile: Profile, sale: Sale) -> List<Plan>? {
  claim if result is some(chosen) { work_together(chosen, profile, sale) }

  found = sale.lines.map(line => choices_for(profile, line))
  for stage in Stage.all {
    // A stage that adds no choice would only repeat the one before it.
    if stage is not :prices and not found.any(choices => adds_choice(stage, choices)) { continue }

    allowed = found.map(choices => up_to(stage, choices))
    if plans_among(profile, sale, allowed) is some(chosen) { return chosen }
  }

  none
}

// A line that needs a later stage by itself keeps its choices from that one.
fn up_to(stage: Stage, choices: [Choice]) -> List<Choice> {
  choices.filter(
    choice => not (choice.kind.stage.is_after(stage) and is_avoidable(choice, choices))
  )
}

fn adds_choice(stage: Stage, choices: [Choice]) -> Bool {
  choices.any(choice => choice.kind.stage == stage and is_avoidable(choice, choices))
}

// Whether the line has a choice from an earlier stage.
fn is_avoidable(choice: Choice, choices: [Choice]) -> Bool {
  choice.kind.stage.is_after(choices[0].kind.stage)
}

fn plans_among(profile: Profile, sale: Sale, take choices: List<List<Choice>>) -> List<Plan>? {
  proved require are_choices_for(choices, profile, sale.lines)

  claim if result is some(chosen) { work_together(chosen, profile, sale) }

  var balance = try Balance.gentlest(profile, sale, choices)
  if not balance.find_passing() { return none }

  while balance.take_back() or balance.take_back_together() or balance.lighten() {
    invariant balance.is_balanced()
  }

  chosen = List.filled_by(sale.lines.size, line => balance.current(line).plan)
  prove chosen == chosen_plans(balance.choices, balance.chosen)
  chosen
}

// Returns false if no combination was found with which the sale passes.
fn Balance.find_passing(edit self) -> Bool {
  claim if result { @is_balanced() }

  equations = @profile.sale_equations
  if @settle(equations) { return true }

  // Roundings that nearly cancel make every single change look worse, so start again without them.
  @choose_most_exact()
  if @settle(equations) { return true }

  // It may take several small changes to move a sum that an equation rounds.
  is_rounded = equations.any(each => not each.roundings().is_empty())
  (is_rounded and @settle(equations.map(each => each.unrounded()))) or @try_everything()
}

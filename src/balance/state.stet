// One choice for each line of a sale, and whether they pass the sale equations together.
part of balance

type Balance {
  profile: read Profile,
  sale: read Sale,
  choices: List<List<Choice>>,  // for each line, with the gentlest first
  chosen: List<Size>,
  sums: Sums,
}
  claim are_choices_for(@choices, @profile, @sale.lines)
  claim @chosen.size == @choices.size
    and every line, choice in @chosen { choice < @choices[line].size }
  // The running sums never drift from those of the chosen records.
  claim are_sums_of(@sums, @profile, chosen_records(@sale.lines, @choices, @chosen))

// Starts each line at its gentlest choice. Returns none if a line has no choice at all.
fn Balance.gentlest(profile: Profile, sale: Sale, take choices: List<List<Choice>>) -> Balance? {
  proved require are_choices_for(choices, profile, sale.lines)

  claim if result is some(balance) {
    identical(balance.profile, profile) and identical(balance.sale, sale)
  }

  chosen: List<Size> = List.filled(choices.size, 0)
  spec firsts = chosen_plans(choices, chosen)
  var sums = sums_of(profile, []) else panic("with no records, nothing is divided")
  for line, each in choices {
    // This is how the type's claim on `sums` first comes to hold.
    invariant are_sums_of(sums, profile, written_up_to(line, sale.lines, firsts))

    first = try each.first()
    spec before = sums
    sums = added(sums, first.sums)
    proof sums_are_joined(
      profile,
      before,
      first.sums,
      sums,
      written_up_to(line, sale.lines, firsts),
      first.plan.written(sale.lines[line]),
    )
  }

  Balance { profile, sale, choices, chosen, sums }
}

fn Balance.current(self, line: Size) -> read Choice { @choices[line][@chosen[line]] }

fn Balance.sums_with(self, line: Size, choice: Size) -> Sums {
  require line < @chosen.size, choice < @choices[line].size
  claim are_sums_of(
    result,
    @profile,
    chosen_records(@sale.lines, @choices, @chosen.with_item_at(line, choice)),
  )

  others = subtracted(@sums, @current(line).sums)
  sums = added(others, @choices[line][choice].sums)
  proof choice_is_replaced(self, line, choice, others, sums)
  sums
}

fn Balance.choose(edit self, line: Size, choice: Size) {
  claim @chosen == (old @chosen).with_item_at(line, choice)

  if choice == @chosen[line] { return }
  @sums = @sums_with(line, choice)
  @chosen[line] = choice
}

fn Balance.choose_all(edit self, wanted: [Size]) {
  require wanted.size == @chosen.size

  claim @chosen == wanted

  for line, choice in wanted { @choose(line, choice) }
}

// How far a sale is from passing its equations.
type Miss { broken: Int, gap: Fraction }

// Where a change leaves a sale, on its way to passing. The best comes first.
type Progress = nearer | level | further

fn Miss.progress_from(self, before: Miss) -> Progress {
  order = if @broken != before.broken { @broken - before.broken } else { @gap.compare(before.gap) }
  if order < 0 { :nearer } else if order == 0 { :level } else { :further }
}

// `gauges` has an equation for each sale equation, whose gap counts if that one is broken.
fn Balance.miss(self, sums: Sums, gauges: [Equation]) -> Miss {
  claim (result.broken == 0) == @is_true_of(sums)

  var miss = Miss { broken: 0, gap: Fraction.of(0) }
  for at, each in @profile.sale_equations {
    inputs = [Fraction.of(@sale.paid)] + sums[at]
    prove exact_list(inputs) == [ratio.of(@sale.paid, number.one)] + exact_list(sums[at])
    if each.holds(inputs) { continue }
    miss.broken += 1
    if gauges[at].gap(inputs) is some(gap) { miss.gap = miss.gap.plus(gap) }
  }

  miss
}

fn Balance.passes(self) -> Bool {
  claim result == @is_balanced()

  @miss(@sums, @profile.sale_equations).broken == 0
}

fn Balance.passes_with(self, line: Size, choice: Size) -> Bool {
  claim result == @profile.is_balanced(
    @sale.paid,
    chosen_records(@sale.lines, @choices, @chosen.with_item_at(line, choice)),
  )

  @miss(@sums_with(line, choice), @profile.sale_equations).broken == 0
}

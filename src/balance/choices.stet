// The repairs that each line offers to its sale.
part of balance

type Choice {
  plan: Plan,
  kind: Kind,
  intrusion: Intrusion,
  sums: Sums,  // what its records add to the sale's
  rough_sums: RoughSums,
  rounding: Fraction,  // how far their gross is from quantity times price
}

fn choices_for(profile: Profile, line: Line) -> List<Choice> {
  claim every choice in result { choice.is_for(profile, line) }

  var choices = List<Choice>()
  for plan in search.all_plans(profile, line) {
    records = plan.records(line)
    sums = sums_of(profile, records) else continue

    // To the sale equations this is the same as a gentler choice, so it would only add
    // combinations.
    if choices.any(gentler => are_equal(gentler.sums, sums)) { continue }

    var rounding = Fraction.of(0)
    for entry in records { rounding = rounding.plus(entry.rounding_error()) }
    choices.push(Choice {
      plan,
      kind: plan.kind(line),
      intrusion: plan.intrusion(profile, line),
      sums,
      rough_sums: roughly(sums),
      rounding,
    })
  }

  choices
}

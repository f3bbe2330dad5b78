// Why the running sums always equal those that the final check works out from the records.
part of balance

spec fn values_of(records: [Record]) -> [List<Ratio>] { records.map(entry => entry.values()) }

spec fn are_sums_of(sums: Sums, profile: Profile, records: [Record]) -> Bool {
  sums.size == profile.sale_equations.size and every at, each in profile.sale_equations {
    each.has_sums(values_of(records))
      and exact_list(sums[at]) == each.exact_sums(values_of(records))
  }
}

spec fn Choice.is_for(self, profile: Profile, line: Line) -> Bool {
  @plan.works(profile, line) and are_sums_of(@sums, profile, @plan.written(line))
}

spec fn are_choices_for(choices: [List<Choice>], profile: Profile, lines: [Line]) -> Bool {
  choices.size == lines.size and every at, line in lines {
    every choice in choices[at] { choice.is_for(profile, line) }
  }
}

spec fn chosen_plans(choices: [List<Choice>], chosen: [Size]) -> [Plan] {
  range_list(0, min(choices.size, chosen.size))
    .map(line => if choices[line].get(chosen[line]) is some(choice) {
      choice.plan
    } else {
      Plan.whole(0, 0)
    })
}

spec fn chosen_records(lines: [Line], choices: [List<Choice>], chosen: [Size]) -> [Record] {
  written_up_to(lines.size, lines, chosen_plans(choices, chosen))
}

spec fn Balance.is_balanced(self) -> Bool {
  @profile.is_balanced(@sale.paid, chosen_records(@sale.lines, @choices, @chosen))
}

spec fn Balance.is_true_of(self, sums: Sums) -> Bool {
  every at, each in @profile.sale_equations {
    at < sums.size and each.is_true([ratio.of(@sale.paid, number.one)] + exact_list(sums[at]))
  }
}

spec fn is_total(total: Sums, a: Sums, b: Sums) -> Bool {
  total.size == a.size and every i, row in a {
    total[i].size == row.size and every j, x in row {
      i < b.size and j < b[i].size and total[i][j].exact() == x.exact().plus(b[i][j].exact())
    }
  }
}

spec fn is_difference(difference: Sums, a: Sums, b: Sums) -> Bool {
  difference.size == a.size and every i, row in a {
    difference[i].size == row.size and every j, x in row {
      i < b.size and j < b[i].size and difference[i][j].exact() == x.exact().minus(b[i][j].exact())
    }
  }
}

proof fn sums_are_joined(
  profile: Profile,
  a: Sums,
  b: Sums,
  total: Sums,
  first: [Record],
  second: [Record],
) {
  require are_sums_of(a, profile, first), are_sums_of(b, profile, second), is_total(total, a, b)
  claim are_sums_of(total, profile, first + second)

  prove values_of(first + second) == values_of(first) + values_of(second)
  prove every at, each in profile.sale_equations {
    each.has_sums(values_of(first + second))
      and exact_list(total[at]) == each.exact_sums(values_of(first + second))
  } by {
    equation.sums_add_up(each, values_of(first), values_of(second))
  }
}

proof fn choice_is_replaced(balance: Balance, line: Size, choice: Size, others: Sums, sums: Sums) {
  require line < balance.chosen.size, choice < balance.choices[line].size
  require is_difference(others, balance.sums, balance.choices[line][balance.chosen[line]].sums)
  require is_total(sums, others, balance.choices[line][choice].sums)
  claim are_sums_of(
    sums,
    balance.profile,
    chosen_records(balance.sale.lines, balance.choices, balance.chosen.with_item_at(line, choice)),
  )

  lines = balance.sale.lines
  removed = balance.choices[line][balance.chosen[line]]
  inserted = balance.choices[line][choice]
  current = chosen_plans(balance.choices, balance.chosen)
  prove chosen_plans(balance.choices, balance.chosen.with_item_at(line, choice))
    == current.with_item_at(line, inserted.plan)
  plan_is_replaced(lines.size, lines, current, line, inserted.plan)

  before = written_up_to(line, lines, current)
  after = written_after(line, lines.size, lines, current)
  records_are_replaced(
    balance.profile,
    before,
    removed.plan.written(lines[line]),
    inserted.plan.written(lines[line]),
    after,
    balance.sums,
    removed.sums,
    inserted.sums,
    others,
    sums,
  )
}

spec fn written_after(line: Int, count: Int, lines: [Line], current: [Plan]) -> [Record] {
  if count <= 0 or count <= line + 1 or count > lines.size or count > current.size { return [] }
  written_after(line, count - 1, lines, current) + current[count - 1].written(lines[count - 1])
}

proof fn plan_is_replaced(count: Int, lines: [Line], current: [Plan], line: Int, plan: Plan) {
  require 0 <= line < lines.size, 0 <= count <= lines.size, current.size == lines.size
  claim if count <= line {
    written_up_to(count, lines, current.with_item_at(line, plan))
      == written_up_to(count, lines, current)
  } else {
    written_up_to(count, lines, current)
        == written_up_to(line, lines, current)
          + current[line].written(lines[line])
          + written_after(line, count, lines, current)
      and written_up_to(count, lines, current.with_item_at(line, plan))
        == written_up_to(line, lines, current)
          + plan.written(lines[line])
          + written_after(line, count, lines, current)
  }

  if count > 0 { plan_is_replaced(count - 1, lines, current, line, plan) }
}

proof fn records_are_replaced(
  profile: Profile,
  before: [Record],
  removed: [Record],
  inserted: [Record],
  after: [Record],
  old_sums: Sums,
  removed_sums: Sums,
  inserted_sums: Sums,
  others: Sums,
  sums: Sums,
) {
  require are_sums_of(old_sums, profile, before + removed + after)
  require are_sums_of(removed_sums, profile, removed), are_sums_of(inserted_sums, profile, inserted)
  require is_difference(others, old_sums, removed_sums), is_total(sums, others, inserted_sums)
  claim are_sums_of(sums, profile, before + inserted + after)

  (a, x, y, b) = (values_of(before), values_of(removed), values_of(inserted), values_of(after))
  prove values_of(before + removed + after) == a + x + b
  prove values_of(before + inserted + after) == a + y + b
  prove every at, each in profile.sale_equations {
    each.has_sums(a + y + b) and exact_list(sums[at]) == each.exact_sums(a + y + b)
  } by {
    equation.rows_are_replaced(each, a, x, y, b)
  }
}

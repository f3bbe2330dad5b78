// Rules out useless moves from a few digits of the sums. This only saves time, and changes no
// invoice.
part of balance

// A sale's or a choice's sums, to a few digits.
type RoughSums = List<List<Interval>>

fn roughly(sums: Sums) -> RoughSums { sums.map(row => row.map(sum => Interval.around(sum))) }

// Where a sale stands, to a few digits. That's enough to rule out nearly every change that wouldn't
// help, and takes the same time however long the exact sums are.
type Standing {
  sums: RoughSums,
  miss: Miss,            // never less than the exact one
  equations: List<Int>,  // the broken ones come first, since they usually settle the question
}

fn Balance.standing(self, miss: Miss) -> Standing {
  sums = roughly(@sums)
  equations = List.filled_by(sums.size, at => at).sorted_by(at => {
    not @profile.sale_equations[at].is_surely_broken(
      [Interval.at(Fraction.of(@sale.paid))] + sums[at]
    )
  })

  Standing { sums, miss: Miss { ..miss, gap: miss.gap.shortened(:ceiling) }, equations }
}

// The exact sums never show better progress for this choice, but may show worse.
fn Balance.best_case(
  self,
  now: Standing,
  line: Size,
  choice: Size,
  gauges: [Equation],
) -> Progress {
  (removed, inserted) = (@current(line).rough_sums, @choices[line][choice].rough_sums)
  var least = Miss { broken: 0, gap: Fraction.of(0) }
  for at in now.equations {
    var inputs: List<Interval> = [Interval.at(Fraction.of(@sale.paid))]
    for i, sum in now.sums[at] { inputs.push(sum.minus(removed[at][i]).plus(inserted[at][i])) }
    if not @profile.sale_equations[at].is_surely_broken(inputs) { continue }

    least.broken += 1
    if gauges[at].least_gap(inputs) is some(gap) { least.gap = least.gap.plus(gap) }
    if least.progress_from(now.miss) is :further { return :further }
  }

  least.progress_from(now.miss)
}

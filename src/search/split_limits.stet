// How far the search for a split looks. A split beyond these limits is never found, even if it
// would pass, so changing anything here can change an invoice.
part of search

// How many quantities to try on each side of the exact one. At the edge of the permitted prices,
// only a few splits round the right way, and a line can have billions, so this trades misses for
// time.
const quantity_reach = 30

// How many grosses to try on each side of a part's rounded product.
const gross_reach = 1

// The amounts that a split's exact products might add up to. Each part is rounded by itself, so the
// gross may only be reached from a little to one side: two truncated parts lose up to two cents.
fn Search.split_targets(self, amount: Field) -> List<Fraction> {
  gross = Fraction.of(@line.gross())
  cent = number.step(amount.decimals)
  var targets: List<Fraction> = [gross]
  for offset in [Fraction.of(cent / 2), Fraction.of(cent), Fraction.of(2 * cent)] {
    targets.push(gross.plus(offset))
    targets.push(gross.minus(offset))
  }

  targets
}

// A pair of prices is only tried if it can reach the gross with each part gaining or losing a cent,
// even where the equations allow more.
fn max_slack(amount: Field) -> Tolerance {
  cent = number.step(amount.decimals)
  Tolerance { below: cent, above: cent }
}

// Whether these prices can come to the line's gross, if each of two parts has this much slack.
fn Search.is_in_reach(self, lowest: Number, highest: Number, slack: Tolerance) -> Bool {
  gross = Fraction.of(@line.gross())
  (loss, gain) = (Fraction.of(2 * slack.below), Fraction.of(2 * slack.above))
  @price_for(gross.plus(loss)).compare(Fraction.of(lowest)) >= 0
    and @price_for(gross.minus(gain)).compare(Fraction.of(highest)) <= 0
}

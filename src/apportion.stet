// Divides an amount in proportion to some weights, by the largest remainder method.
import ./number { Decimals, Number }

// A weight may be a sum of Numbers, and so too large for one.
pub type Weight = i128 where it >= 0

// Rounds each share down to a cent, which has this many decimals. The leftover cents go to the
// largest remainders, and a tie goes to the first.
pub fn by_weight(amount: Number, weights: [Weight], decimals: Decimals) -> List<Number> {
  require amount % number.step(decimals) == 0

  if amount == 0 { return List.filled(weights.size, 0) }
  cent = number.step(decimals)
  cents_by_weight(amount / cent, weights).map(cents => cents * cent)
}

fn cents_by_weight(cents: Number, weights: [Weight]) -> List<i128> {
  whole = weights.sum()
  var shares = List<i128>(), remainders = List<i128>()
  for weight in weights {
    (share, remainder) = divided(cents, weight, whole)
    shares.push(share)
    remainders.push(remainder)
  }

  leftover = Int(cents - shares.sum())
  order = List.filled_by(weights.size, at => at).sorted_by(at => (-remainders[at], at))
  for at in order[..leftover] { shares[at] += 1 }
  shares
}

// The quotient and the remainder of `cents * weight / whole`.
fn divided(cents: Number, weight: Weight, whole: i128) -> (i128, i128) {
  require whole > 0

  quotient = cents.mul_div(weight, whole, :floor) else panic("a weight is part of the whole")

  // The products may not fit in an i128, but their difference does.
  (quotient, cents *% weight -% quotient *% whole)
}

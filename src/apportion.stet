// Divides an amount in proportion to some weights, by the largest remainder method.
import big { Integer }
import ./number { Decimals, Number }

// A weight may be a sum of Numbers, and so too large for one.
pub type Weight = i128 where it >= 0

// Rounds each share down to a cent, which has this many decimals. The leftover cents go to the
// largest remainders, and a tie goes to the first.
pub fn by_weight(amount: Number, weights: [Weight], decimals: Decimals) -> List<Number> {
  require amount % number.step(decimals) == 0

  if amount == 0 { return List.filled(weights.size, 0) }
  cent = number.step(decimals)
  cents_by_weight(amount / cent, weights).map(cents => cents * cent)
}

fn cents_by_weight(cents: Number, weights: [Weight]) -> List<i128> {
  whole = weights.sum()
  var shares = List<i128>(), remainders = List<i128>()
  for weight in weights {
    (share, remainder) = divided(cents, weight, whole)
    shares.push(share)
    remainders.push(remainder)
  }

  leftover = Int(cents - shares.sum())
  order = List.filled_by(weights.size, at => at).sorted_by(at => (-remainders[at], at))
  for at in order[..leftover] { shares[at] += 1 }
  shares
}

// The quotient and the remainder of `cents * weight / whole`.
fn divided(cents: Number, weight: Weight, whole: i128) -> (i128, i128) {
  require whole > 0

  quotient = cents.mul_div(weight, whole, :floor) else panic("a weight is part of the whole")

  // The products may not fit in an i128, but their difference does.
  (quotient, cents *% weight -% quotient *% whole)
}

// Between two shares, the method rounds the first to the nearest cent, and half a cent upward.
pub spec fn is_nearest(shares: [Number; 2], weights: [Number; 2], decimals: Decimals) -> Bool {
  amount = shares[0] + shares[1]
  whole = weights[0] + weights[1]
  cent = number.step(decimals)
  amount == 0 or -cent * whole < 2 * (shares[0] * whole - amount * weights[0]) <= cent * whole
}

pub fn is_fair_pair(shares: [Number; 2], weights: [Number; 2], decimals: Decimals) -> Bool {
  claim result == is_nearest(shares, weights, decimals)

  if shares == [0, 0] { return true }
  excess = product(2 * shares[0], weights[1]).sub(product(2 * shares[1], weights[0]))
  bound = product(number.step(decimals), weights[0] + weights[1])
  bound.neg().compare(excess) < 0 and excess.compare(bound) <= 0
}

fn product(a: i128, b: i128) -> Integer { Integer.from_i128(a).mul(Integer.from_i128(b)) }

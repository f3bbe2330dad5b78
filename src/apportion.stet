// Divides an amount in proportion to some weights, by the largest remainder method.
import big { Integer }
import ./number { Decimals, Number }

// A weight may be a sum of Numbers, and so too large for one.
pub type Weight = i128 where it >= 0

// Whether `share` is less than a cent from `amount * weight / whole`.
pub spec fn is_near(share: Int, amount: Int, weight: Int, whole: Int, cent: Int) -> Bool {
  if amount == 0 {
    share == 0
  } else {
    -cent * whole < share * whole - amount * weight < cent * whole
  }
}

// Rounds each share down to a cent, which has this many decimals. The leftover cents go to the
// largest remainders, and a tie goes to the first.
pub fn by_weight(amount: Number, weights: [Weight], decimals: Decimals) -> List<Number> {
  require amount % number.step(decimals) == 0

  claim result.size == weights.size and result.sum() == amount
  claim every at, share in result {
    is_near(share, amount, weights[at], weights.sum(), number.step(decimals))
  }

  if amount == 0 { return List.filled(weights.size, 0) }
  cent = number.step(decimals)
  cents_by_weight(amount / cent, weights).map(cents => cents * cent)
}

fn cents_by_weight(cents: Number, weights: [Weight]) -> List<i128> {
  claim result.size == weights.size and result.sum() == cents
  claim every at, share in result {
    -weights.sum() < share * weights.sum() - cents * weights[at] < weights.sum()
  }

  whole = weights.sum()
  var shares = List<i128>(), remainders = List<i128>()
  for at, weight in weights {
    invariant shares.size == at and remainders.size == at
    invariant shares.sum() * whole + remainders.sum() == cents * weights[..at].sum()
    invariant every done in 0..at {
      shares[done] * whole + remainders[done] == cents * weights[done]
        and 0 <= remainders[done] < whole
    }

    (share, remainder) = divided(cents, weight, whole)
    shares.push(share)
    remainders.push(remainder)
  }

  leftover = Int(cents - shares.sum())
  order = largest_first(remainders)
  spec floors = shares
  for place in 0..leftover {
    invariant shares.size == floors.size and shares.sum() == floors.sum() + place
    invariant every later in place..order.size { shares[order[later]] == floors[order[later]] }
    invariant every at, share in shares {
      share == floors[at] or (share == floors[at] + 1 and remainders[at] > 0)
    }

    at = order[place]
    proof has_remainder(order.map(each => remainders[each]), whole, leftover, place)
    shares[at] += 1
  }

  shares
}

// The positions of the values, with ties in their own order.
fn largest_first(values: [i128]) -> List<Int> {
  claim result.size == values.size and every at in result { 0 <= at < values.size }
  claim result.sum(at => values.get(at) else 0) == values.sum()
  claim every i, first in result {
    every j in i + 1..result.size {
      values[first] > values[result[j]]
        or (values[first] == values[result[j]] and first < result[j])
    }
  }

  List.filled_by(values.size, at => at).sorted_by(at => (-values[at], at))
}

// Each remainder is less than a cent, so the leftover cents run out before those above 0 do.
proof fn has_remainder(sorted: [i128], whole: Int, leftover: Int, place: Int) {
  require 0 <= place < leftover, place < sorted.size, sorted.sum() == leftover * whole
  require every remainder in sorted { 0 <= remainder < whole }
  require every later in place..sorted.size { sorted[later] <= sorted[place] }
  claim sorted[place] > 0
}

// The quotient and the remainder of `cents * weight / whole`.
fn divided(cents: Number, weight: Weight, whole: i128) -> (i128, i128) {
  require whole > 0

  claim result.0 * whole + result.1 == cents * weight and 0 <= result.1 < whole

  division = product(cents, weight).div_rem_floor(Integer.from_i128(whole))
    else panic("the whole is above 0")
  quotient = division.quotient.to_i128() else panic("a weight is part of the whole")
  (quotient, division.remainder.to_i128() else panic("a remainder is less than the whole"))
}

// Between two shares, the method rounds the first to the nearest cent, and half a cent upward.
pub spec fn is_nearest(shares: [Number; 2], weights: [Number; 2], decimals: Decimals) -> Bool {
  amount = shares[0] + shares[1]
  whole = weights[0] + weights[1]
  cent = number.step(decimals)
  amount == 0 or -cent * whole < 2 * (shares[0] * whole - amount * weights[0]) <= cent * whole
}

pub fn is_fair_pair(shares: [Number; 2], weights: [Number; 2], decimals: Decimals) -> Bool {
  claim result == is_nearest(shares, weights, decimals)

  if shares == [0, 0] { return true }
  excess = product(2 * shares[0], weights[1]).sub(product(2 * shares[1], weights[0]))
  bound = product(number.step(decimals), weights[0] + weights[1])
  bound.neg().compare(excess) < 0 and excess.compare(bound) <= 0
}

fn product(a: i128, b: i128) -> Integer { Integer.from_i128(a).mul(Integer.from_i128(b)) }

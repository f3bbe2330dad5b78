// The ways to write one line of a sale. Whatever numbers a plan holds, its records keep the line's
// quantity, total and given amounts, so the search for a plan can't get those wrong.
import ./apportion
import ./intrusion { Intrusion, Kind }
import ./number { Decimals, Number }
import ./profile { Profile }
import ./record { Record, Target, target_of }
import ./repairs { is_part_of }
import ./sale { Line, Sale }

pub type Plan = whole(unit_price: Number, gross: Number) | split(Split)

// Part of the quantity is sold at `low_price`, and the rest at the next price with as many
// decimals.
pub data Split { low_price: Number, decimals: Decimals, high_quantity: Number, high: Target }

// The plan that repeats what the sale says.
pub fn Plan.as_listed(line: Line) -> Plan { :whole(line.unit_price, line.gross()) }

// The same, for claims. It doesn't call `Plan.as_listed`, or a slip there would change them too.
pub spec fn listed_plan(line: Line) -> Plan {
  // No plan works for a gross that's too large for a Number.
  :whole(line.unit_price, Number.of(line.total + (line.discount else 0)) else 0)
}

pub fn Plan.records(self, line: Line) -> List<Record> {
  claim result.sum(each => each.quantity) == line.quantity
  claim result.sum(each => each.total) == line.charge()
  claim result.sum(each => each.given_discount) == line.own_discount() + line.coupon_share
  claim result.sum(each => each.freight) == line.freight_share
  claim result == @written(line)

  target = line.target()
  match self {
    :whole(unit_price, gross) => [Record.new(line.quantity, unit_price, gross, target)]
    :split(split) => {
      low = target.without(split.high)
      high_price = split.low_price + number.step(split.decimals)
      [
        Record.new(line.quantity - split.high_quantity, split.low_price, low.gross, low),
        Record.new(split.high_quantity, high_price, split.high.gross, split.high),
      ]
    }
  }
}

// The same, for claims, which need a value even for a split that takes more than the line has.
pub spec fn Plan.written(self, line: Line) -> [Record] {
  own = line.own_discount()
  target = target_of(line.total + own, own + line.coupon_share, line.freight_share) else return []
  match self {
    :whole(unit_price, gross) => [Record.new(line.quantity, unit_price, gross, target)]
    :split(split) => {
      low_quantity = Number.of(line.quantity - split.high_quantity) else return []
      low = target_of(
        target.gross - split.high.gross,
        target.given_discount - split.high.given_discount,
        target.freight - split.high.freight,
      ) else return []
      high_price = Number.of(split.low_price + number.step(split.decimals)) else return []
      [
        Record.new(low_quantity, split.low_price, low.gross, low),
        Record.new(split.high_quantity, high_price, split.high.gross, split.high),
      ]
    }
  }
}

// The records of a sale's first `count` lines.
pub spec fn written_up_to(count: Int, lines: [Line], plans: [Plan]) -> [Record] {
  if count <= 0 or count > lines.size or count > plans.size { return [] }
  written_up_to(count - 1, lines, plans) + plans[count - 1].written(lines[count - 1])
}

pub spec fn Plan.works(self, profile: Profile, line: Line) -> Bool {
  is_permitted(profile, line, @repair(profile, line), @written(line))
    and every entry in @written(line) { profile.is_valid(entry) }
}

// Whether each line's plan works, and their records pass the sale equations too.
pub spec fn work_together(plans: [Plan], profile: Profile, sale: Sale) -> Bool {
  plans.size == sale.lines.size
    and (every at, line in sale.lines { plans[at].works(profile, line) })
    and profile.is_balanced(sale.paid, written_up_to(plans.size, sale.lines, plans))
}

pub fn Plan.is_acceptable(self, profile: Profile, line: Line) -> Bool {
  claim result == @works(profile, line)

  if self is :split(split) and not split.has_adjacent_prices(profile) { return false }
  records = @records(line)
  records.all(entry => profile.repairs.permit(line, entry) and profile.accepts(entry))
    and if records is [low, high] { share_by_gross(profile, low, high) } else { true }
}

fn share_by_gross(profile: Profile, low: Record, high: Record) -> Bool {
  grosses = [low.gross, high.gross]
  decimals = profile.amount.decimals
  apportion.is_fair_pair([low.given_discount, high.given_discount], grosses, decimals)
    and apportion.is_fair_pair([low.freight, high.freight], grosses, decimals)
}

fn Split.has_adjacent_prices(self, profile: Profile) -> Bool {
  profile.unit_price.decimals <= @decimals <= profile.repairs.max_price_decimals
    and @low_price % number.step(@decimals) == 0
}

// The label that's printed on a record.
pub type Repair = unchanged | price | split | discount | surcharge

// Whether these records are the repair that they're called, and the profile permits it.
pub spec fn is_permitted(profile: Profile, line: Line, repair: Repair, records: [Record]) -> Bool {
  (every entry in records { profile.repairs.keeps_limits(line, entry) }) and match records {
    [only] => match repair {
      :unchanged => is_unadjusted(only) and has_listed_price(profile, line, only)
      :price => is_unadjusted(only) and not has_listed_price(profile, line, only)
      :discount => only.discount > only.given_discount
      :surcharge => only.surcharge > 0
      :split => false
    }
    [low, high] => repair is :split
      and profile.repairs.split
      and is_part_of(low.quantity, line)
      and is_part_of(high.quantity, line)
      and is_unadjusted(low)
      and is_unadjusted(high)
      and apportion.is_nearest(
        [low.given_discount, high.given_discount],
        [low.gross, high.gross],
        profile.amount.decimals,
      )
      and apportion.is_nearest(
        [low.freight, high.freight],
        [low.gross, high.gross],
        profile.amount.decimals,
      )
      and are_adjacent(profile, low.unit_price, high.unit_price)
    else => false
  }
}

spec fn is_unadjusted(entry: Record) -> Bool {
  entry.discount == entry.given_discount and entry.surcharge == 0
}

// A listed price that needs extra digits counts as repaired.
spec fn has_listed_price(profile: Profile, line: Line, entry: Record) -> Bool {
  entry.unit_price == line.unit_price and profile.unit_price.can_hold(entry.unit_price)
}

// Whether `high` is the next price after `low`, at some permitted count of decimals.
spec fn are_adjacent(profile: Profile, low: Int, high: Int) -> Bool {
  any decimals in profile.unit_price.decimals..=profile.repairs.max_price_decimals {
    low % number.step(decimals) == 0 and high == low + number.step(decimals)
  }
}

pub fn Plan.kind(self, line: Line) -> Kind {
  :whole(price, gross) = self else return :split
  if gross == line.gross() {
    if price == line.unit_price { :listed_price } else { :new_price }
  } else {
    if price == line.unit_price { :adjustment } else { :adjustment_with_new_price }
  }
}

pub fn Plan.repair(self, profile: Profile, line: Line) -> Repair {
  match @kind(line) {
    :listed_price if profile.unit_price.fits(line.unit_price) => :unchanged
    :listed_price | :new_price => :price
    :split => :split
    :adjustment | :adjustment_with_new_price => if @adjustment(line) > 0 {
      :discount
    } else {
      :surcharge
    }
  }
}

pub fn Plan.intrusion(self, profile: Profile, line: Line) -> Intrusion {
  kind = @kind(line)
  match self {
    :split(split) => Intrusion(kind, split.decimals, change: 0)
    :whole(price, _) => {
      decimals = max(number.decimals_needed(price), profile.unit_price.decimals)
      change = if kind.stage is :adjustments { @adjustment(line) } else { price - line.unit_price }
      Intrusion(kind, if price == line.unit_price { 0 } else { decimals }, change.abs())
    }
  }
}

// This is above 0 for a discount, and below 0 for a surcharge.
fn Plan.adjustment(self, line: Line) -> i128 {
  if self is :whole(_, gross) { gross - line.gross() } else { 0 }
}

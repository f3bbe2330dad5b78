// The ways to write one line of a sale. Whatever numbers a plan holds, its records keep the line's
// quantity and total, so the search for a plan can't get those wrong.
import ./number { Decimals, Number }
import ./profile { Profile }
import ./record { Record, Target }
import ./repairs { is_part_of }
import ./sale { Line, Sale }

pub type Plan = whole(unit_price: Number, gross: Number) | split(Split)

// Part of the quantity is sold at `low_price`, and the rest at the next price with as many
// decimals.
pub data Split { low_price: Number, decimals: Decimals, high_quantity: Number, high_total: Number }

// The plan that repeats what the sale says.
pub fn Plan.as_listed(line: Line) -> Plan { :whole(line.unit_price, line.total) }

pub fn Plan.records(self, line: Line) -> List<Record> {
  claim result.sum(each => each.quantity) == line.quantity
  claim result.sum(each => each.total) == line.total
  claim result == @written(line)

  match self {
    :whole(unit_price, gross) => [
      Record.new(line.quantity, unit_price, gross, Target { gross: line.total }),
    ]
    :split(split) => {
      low_total = line.total - split.high_total
      high_price = split.low_price + number.step(split.decimals)
      [
        Record.new(line.quantity - split.high_quantity, split.low_price, low_total, Target {
          gross: low_total,
        }),
        Record.new(split.high_quantity, high_price, split.high_total, Target {
          gross: split.high_total,
        }),
      ]
    }
  }
}

// The same, for claims, which need a value even for a split that takes more than the line has.
pub spec fn Plan.written(self, line: Line) -> [Record] {
  match self {
    :whole(unit_price, gross) => [
      Record.new(line.quantity, unit_price, gross, Target { gross: line.total }),
    ]
    :split(split) => {
      low_quantity = Number.of(line.quantity - split.high_quantity) else return []
      low_total = Number.of(line.total - split.high_total) else return []
      high_price = Number.of(split.low_price + number.step(split.decimals)) else return []
      [
        Record.new(low_quantity, split.low_price, low_total, Target { gross: low_total }),
        Record.new(split.high_quantity, high_price, split.high_total, Target {
          gross: split.high_total,
        }),
      ]
    }
  }
}

// The records of a sale's first `count` lines.
pub spec fn written_up_to(count: Int, lines: [Line], plans: [Plan]) -> [Record] {
  if count <= 0 or count > lines.size or count > plans.size { return [] }
  written_up_to(count - 1, lines, plans) + plans[count - 1].written(lines[count - 1])
}

pub spec fn Plan.works(self, profile: Profile, line: Line) -> Bool {
  is_permitted(profile, line, @repair(profile, line), @written(line))
    and every entry in @written(line) { profile.is_valid(entry) }
}

// Whether each line's plan works, and their records pass the sale equations too.
pub spec fn work_together(plans: [Plan], profile: Profile, sale: Sale) -> Bool {
  plans.size == sale.lines.size
    and (every at, line in sale.lines { plans[at].works(profile, line) })
    and profile.is_balanced(sale.paid, written_up_to(plans.size, sale.lines, plans))
}

pub fn Plan.is_acceptable(self, profile: Profile, line: Line) -> Bool {
  claim result == @works(profile, line)

  if self is :split(split) and not split.has_adjacent_prices(profile) { return false }
  @records(line).all(entry => profile.repairs.permit(line, entry) and profile.accepts(entry))
}

fn Split.has_adjacent_prices(self, profile: Profile) -> Bool {
  profile.unit_price.decimals <= @decimals <= profile.repairs.max_price_decimals
    and @low_price % number.step(@decimals) == 0
}

pub type Repair = unchanged | price | split | discount | surcharge

// Whether these records are the repair that they're called, and the profile permits it.
pub spec fn is_permitted(profile: Profile, line: Line, repair: Repair, records: [Record]) -> Bool {
  (every entry in records { profile.repairs.keeps_limits(line, entry) }) and match records {
    [only] => match repair {
      :unchanged => only.gross == only.total and has_listed_price(profile, line, only)
      :price => only.gross == only.total and not has_listed_price(profile, line, only)
      :discount => only.discount > 0
      :surcharge => only.surcharge > 0
      :split => false
    }
    [low, high] => repair is :split
      and profile.repairs.split
      and is_part_of(low.quantity, line)
      and is_part_of(high.quantity, line)
      and low.gross == low.total
      and high.gross == high.total
      and are_adjacent(profile, low.unit_price, high.unit_price)
    else => false
  }
}

// A listed price that needs extra digits counts as repaired.
spec fn has_listed_price(profile: Profile, line: Line, entry: Record) -> Bool {
  entry.unit_price == line.unit_price and profile.unit_price.can_hold(entry.unit_price)
}

// Whether `high` is the next price after `low`, at some permitted count of decimals.
spec fn are_adjacent(profile: Profile, low: Int, high: Int) -> Bool {
  any decimals in profile.unit_price.decimals..=profile.repairs.max_price_decimals {
    low % number.step(decimals) == 0 and high == low + number.step(decimals)
  }
}

pub fn Plan.repair(self, profile: Profile, line: Line) -> Repair {
  match self {
    :whole(_, gross) if gross > line.total => :discount
    :whole(_, gross) if gross < line.total => :surcharge
    :whole(price, _) if price == line.unit_price and profile.unit_price.fits(price) => :unchanged
    :whole(_, _) => :price
    :split(_) => :split
  }
}

// Orders the plans for a line: by the kind of repair, then by the price's decimals, and then by the
// size of the change. Lower is gentler.
pub type Intrusion = (Int, Decimals, i128)

pub fn Plan.intrusion(self, profile: Profile, line: Line) -> Intrusion {
  match self {
    :split(split) => (2, split.decimals, 0)
    :whole(price, gross) => {
      decimals = max(number.decimals_needed(price), profile.unit_price.decimals)
      change = (price - line.unit_price).abs()
      adjustment = (gross - line.total).abs()
      if adjustment == 0 {
        if change == 0 { (0, 0, 0) } else { (1, decimals, change) }
      } else {
        if change == 0 { (3, 0, adjustment) } else { (4, decimals, adjustment) }
      }
    }
  }
}

// The ways to write one line of a sale. Whatever numbers a plan holds, its records keep the line's
// quantity and total, so the search for a plan can't get those wrong.
import ./number { Number }
import ./record { Record }
import ./sale { Line }

pub type Plan = whole(unit_price: Number, gross: Number)

// The plan that repeats what the sale says.
pub fn Plan.as_listed(line: Line) -> Plan { :whole(line.unit_price, line.total) }

pub fn Plan.records(self, line: Line) -> List<Record> {
  claim result.sum(each => each.quantity) == line.quantity
  claim result.sum(each => each.total) == line.total

  match self {
    :whole(unit_price, gross) => [Record.new(line.quantity, unit_price, gross, line.total)]
  }
}

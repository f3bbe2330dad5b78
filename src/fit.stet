// Turns a sale into an invoice, or says why it can't.
import ./balance
import ./invoice { Invoice }
import ./number { Number }
import ./plan { Plan, work_together, written_up_to }
import ./profile { Field, Profile }
import ./record { Record }
import ./sale { Line, Sale }
import ./search

pub data Unfixable { reason: Text }

pub fn fit(profile: Profile, sale: Sale) -> Invoice fails Unfixable {
  claim if succeeds { invoice.is_right(result, sale, profile) }

  // A sale that already passes is never reported, and none of its numbers change.
  claim if passes_as_listed(profile, sale) {
    succeeds
      and result.rows.map(row => row.record)
        == written_up_to(sale.lines.size, sale.lines, as_listed(sale))
  }

  // The final check never refuses what the search chose.
  claim every invoice.issue(_, _, _) returned issued { issued is not none }

  check_field("the amount paid", sale.paid, profile.amount)
  check_lines_add_up(profile, sale)

  var plans = List<Plan>()
  for at, line in sale.lines {
    // Without this, the proof needs a long search.
    invariant plans.size == at
      and every done in 0..at { plans[done].works(profile, sale.lines[done]) }
    invariant if passes_as_listed(profile, sale) { plans == as_listed(sale)[..at] }

    plan = fit_line(profile, line) catch e {
      fail Unfixable { reason: "line {at + 1} ({line.item}): {e.reason}" }
    }

    plans.push(plan)
  }

  if profile.broken_sale_equation(sale.paid, all_records(sale, plans)) is some(broken) {
    plans = balance.plans(profile, sale) else fail Unfixable {
      reason: "its records break `{broken.source}`, and no permitted repair was found",
    }
  }

  // Either way, the plans now meet what `issue` checks.
  prove work_together(plans, profile, sale)
  invoice.issue(profile, sale, plans) else panic("the search chose a plan that isn't acceptable")
}

// This doesn't call `Plan.as_listed`, since a slip there would then change the claim too.
spec fn as_listed(sale: Sale) -> [Plan] {
  sale.lines.map(
    line => Plan.whole(line.unit_price, Number.of(line.total + line.own_discount()) else 0)
  )
}

spec fn passes_as_listed(profile: Profile, sale: Sale) -> Bool {
  sale.lines.sum(line => line.total) == sale.paid
    and profile.amount.can_hold(sale.paid)
    and work_together(as_listed(sale), profile, sale)
}

fn all_records(sale: Sale, plans: [Plan]) -> List<Record> {
  claim result == written_up_to(sale.lines.size, sale.lines, plans)

  var records = List<Record>()
  for at, line in sale.lines { records.append(plans[at].records(line)) }
  records
}

fn check_field(name: Str, value: Number, field: Field) {
  if field.fits(value) { return }
  length = "{field.whole_digits} whole digits and {field.decimals} decimals"
  fail Unfixable { reason: "{name}, {number.text(value)}, doesn't fit in {length}" }
}

// A difference can't be repaired, since nothing says which tax category it belongs to.
fn check_lines_add_up(profile: Profile, sale: Sale) {
  total = sale.lines_total()
  if total == some(sale.paid) { return }
  decimals = profile.amount.decimals
  sum = total.map(value => number.text(value, decimals)) else "more than any field holds"
  fail Unfixable {
    reason: "its lines add up to {sum}, but {number.text(sale.paid, decimals)} was paid",
  }
}

fn fit_line(profile: Profile, line: Line) -> Plan {
  claim if succeeds { result.works(profile, line) }
  claim if Plan.as_listed(line).works(profile, line) { succeeds and result == Plan.as_listed(line) }

  check_field("the quantity", line.quantity, profile.quantity)
  check_field("the total", line.total, profile.amount)
  check_field("the discount", line.own_discount(), profile.amount)
  if Number.of(line.gross()) is none {
    fail Unfixable { reason: "the total and the discount add up to more than any field holds" }
  }

  search.gentlest_plan(profile, line)
    else fail Unfixable { reason: "{fault(profile, line)}, and no permitted repair was found" }
}

// Says what's wrong with the line as it was listed.
fn fault(profile: Profile, line: Line) -> Text {
  price = number.text(line.unit_price, profile.unit_price.decimals)
  var gross = number.text(line.gross(), profile.amount.decimals)
  if line.own_discount() > 0 { gross.add(" before its discount") }
  if not profile.amount.fits(line.gross()) { return "the gross, {gross}, doesn't fit its field" }

  listed = Record.new(line.quantity, line.unit_price, line.gross(), line.target())
  broken = profile.broken_equation(listed) else return "the price, {price}, doesn't fit its field"
  "{number.text(line.quantity)} at {price} for {gross} breaks `{broken.source}`"
}

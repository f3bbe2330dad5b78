// Turns a sale into an invoice, or says why it can't.
import ./balance
import ./invoice { Invoice, is_right }
import ./merge { LineNumbers, Merged }
import ./number { Number }
import ./plan { Plan, listed_plan, work_together, written_up_to }
import ./profile { Field, Profile }
import ./record { Record }
import ./repairs { Repairs }
import ./sale { Line, Sale }
import ./search
import ./sharing

pub data Unfixable { reason: Text }

fn Unfixable.in_line(self, at: Size, line: Line) -> Unfixable {
  Unfixable { reason: "line {at + 1} ({line.item}): {@reason}" }
}

// `line_numbers` is none if the invoice is for the sale as it was supplied.
pub data Fitted { invoice: Invoice, line_numbers: LineNumbers? }

// Returns the first of these that's fitted: merged, as supplied, merged without splits, and as
// supplied without splits. A search that starts from the lines' splits can get stuck where one
// without them doesn't. But giving them up can cost a sale adjustments, so that comes last.
pub fn fit(profile: Profile, supplied: Sale, should_merge: Bool = false) -> Fitted fails Unfixable {
  claim if succeeds and result.line_numbers is none {
    is_right(result.invoice, sharing.share(supplied, profile.amount.decimals), profile)
  }

  claim if succeeds and result.line_numbers is some(line_numbers) {
    should_merge
      and merge.repeats(supplied) is some(merged)
      and line_numbers == merged.line_numbers
      and is_right(result.invoice, sharing.share(merged.sale, profile.amount.decimals), profile)
  }

  // A sale that already passes is never reported, and only merging changes any of its numbers.
  claim if has_sound_amounts(profile, supplied)
      and sharing.share(supplied, profile.amount.decimals) returns shared
      and passes_as_listed(profile, shared) {
    succeeds and (should_merge or is_as_listed(result.invoice, shared))
  }

  merged = if should_merge { merge.repeats(supplied) } else { none }
  merged_or_as_supplied(profile, merged, supplied) catch unfixable {
    if not profile.repairs.split { fail unfixable }
    merged_or_as_supplied(profile.without_splits(), merged, supplied) catch _ { fail unfixable }
  }
}

// A failure is always about the sale as it was supplied.
fn merged_or_as_supplied(profile: Profile, merged: Merged?, supplied: Sale) -> Fitted {
  if merged is some(repeats) {
    found = attempt(profile, repeats.sale) catch _ { none }
    if take found is some(invoice) {
      return Fitted { invoice, line_numbers: repeats.line_numbers }
    }
  }

  Fitted { invoice: attempt(profile, supplied), line_numbers: none }
}

// With merging, a sale gets either the invoice that it would if staff had added up its repeats, or
// the very answer that it would without merging.
pub proof fn merging_gives_no_new_answer(profile: Profile, supplied: Sale) {
  claim if fit(profile, supplied, true) returns chosen and chosen.line_numbers is not none {
    merge.repeats(supplied) is some(merged)
      and fit(profile, merged.sale) returns by_hand
      and identical(by_hand.invoice, chosen.invoice)
  }

  claim if fit(profile, supplied, true) returns chosen and chosen.line_numbers is none {
    fit(profile, supplied) returns plain and identical(plain, chosen)
  }

  claim if fit(profile, supplied, true) fails Unfixable(refused) {
    fit(profile, supplied) fails Unfixable(plain) and plain == refused
  }
}

// Permitting splits never costs a sale its invoice.
pub proof fn splits_lose_no_invoice(
  forbidding: Profile,
  permitting: Profile,
  sale: Sale,
  should_merge: Bool,
) {
  require not forbidding.repairs.split
  require identical(permitting, Profile {
    ..forbidding,
    repairs: Repairs { ..forbidding.repairs, split: true },
  })

  claim if fit(forbidding, sale, should_merge) returns _ {
    not (fit(permitting, sale, should_merge) fails _)
  }
}

// Fits just this sale under just this profile, with nothing to fall back on.
fn attempt(profile: Profile, sale: Sale) -> Invoice fails Unfixable {
  claim if succeeds {
    is_right(result, sharing.share(sale, profile.amount.decimals), profile)
  }

  claim if has_sound_amounts(profile, sale)
      and sharing.share(sale, profile.amount.decimals) returns shared
      and passes_as_listed(profile, shared) {
    succeeds and is_as_listed(result, shared)
  }

  check_field("the amount paid", sale.paid, profile.amount)
  if sale.has_given_amounts() { check_shareable(profile, sale) }
  check_lines_add_up(profile, sale)
  repair_lines(profile, sharing.share(sale, profile.amount.decimals))
}

// The sale's coupon and freight have already been shared between its lines.
fn repair_lines(profile: Profile, sale: Sale) -> Invoice {
  proved require sale.amount_due() == sale.paid, profile.amount.can_hold(sale.paid)
  proved require sharing.is_fair(sale, profile.amount.decimals)

  claim if succeeds { is_right(result, sale, profile) }
  claim if passes_as_listed(profile, sale) { succeeds and is_as_listed(result, sale) }

  // The final check never refuses what the search chose.
  claim every invoice.issue(_, _, _) returned issued { issued is not none }

  var plans = List<Plan>()
  for at, line in sale.lines {
    // Without this, the proof needs a long search.
    invariant plans.size == at
      and every done in 0..at { plans[done].works(profile, sale.lines[done]) }
    invariant if passes_as_listed(profile, sale) { plans == as_listed(sale)[..at] }

    plan = fit_line(profile, line) catch e { fail e.in_line(at, line) }
    plans.push(plan)
  }

  if profile.broken_sale_equation(sale.paid, all_records(sale, plans)) is some(broken) {
    plans = balance.plans(profile, sale) else fail Unfixable {
      reason: "its records break `{broken.source}`, and no permitted repair was found",
    }
  }

  // Either way, the plans now meet what `issue` checks.
  prove work_together(plans, profile, sale)
  invoice.issue(profile, sale, plans) else panic("the search chose a plan that isn't acceptable")
}

spec fn as_listed(sale: Sale) -> [Plan] { sale.lines.map(line => listed_plan(line)) }

spec fn passes_as_listed(profile: Profile, sale: Sale) -> Bool {
  (every line in sale.lines { amounts_fit(profile, line) })
    and work_together(as_listed(sale), profile, sale)
}

spec fn is_as_listed(fitted: Invoice, sale: Sale) -> Bool {
  fitted.rows.map(row => row.record) == written_up_to(sale.lines.size, sale.lines, as_listed(sale))
}

spec fn amounts_fit(profile: Profile, line: Line) -> Bool {
  profile.amount.can_hold(line.total) and profile.amount.can_hold(line.own_discount())
}

spec fn has_sound_amounts(profile: Profile, sale: Sale) -> Bool {
  (coupon, freight) = (sale.coupon else 0, sale.freight else 0)
  total = sale.lines.sum(line => line.total)
  total - coupon + freight == sale.paid
    and coupon <= total
    and (freight == 0 or total > 0)
    and (every amount in [sale.paid, coupon, freight] { profile.amount.can_hold(amount) })
    and every line in sale.lines { amounts_fit(profile, line) }
}

fn all_records(sale: Sale, plans: [Plan]) -> List<Record> {
  claim result == written_up_to(sale.lines.size, sale.lines, plans)

  var records = List<Record>()
  for at, line in sale.lines { records.append(plans[at].records(line)) }
  records
}

fn check_field(name: Str, value: Number, field: Field) {
  if field.fits(value) { return }
  length = "{field.whole_digits} whole digits and {field.decimals} decimals"
  fail Unfixable { reason: "{name}, {number.text(value)}, doesn't fit in {length}" }
}

fn check_shareable(profile: Profile, sale: Sale) {
  (coupon, freight) = (sale.coupon else 0, sale.freight else 0)
  check_field("the coupon", coupon, profile.amount)
  check_field("the freight", freight, profile.amount)

  // A total with part of a cent could get a larger share of the coupon than itself.
  for at, line in sale.lines {
    check_field("the total", line.total, profile.amount) catch e { fail e.in_line(at, line) }
  }

  if sale.lines_total() is some(total) and coupon > total {
    decimals = profile.amount.decimals
    fail Unfixable {
      reason: "the coupon, {number.text(coupon, decimals)}, exceeds its lines' {number.text(total, decimals)}",
    }
  }

  if freight > 0 and sale.lines_total() == some(0) {
    fail Unfixable { reason: "the freight can't be shared, since every line's total is 0" }
  }
}

// A difference can't be repaired, since nothing says which tax category it belongs to.
fn check_lines_add_up(profile: Profile, sale: Sale) {
  if sale.adds_up() { return }
  decimals = profile.amount.decimals
  var sum = "more than any field holds"
  if sale.lines_total() is some(total) and total < number.limit {
    sum = number.text(total, decimals)
  }

  if sale.coupon is some(coupon) {
    sum.add(", less a coupon of {number.text(coupon, decimals)}")
  }

  if sale.freight is some(freight) {
    sum.add(", plus freight of {number.text(freight, decimals)}")
  }

  fail Unfixable {
    reason: "its lines add up to {sum}, but {number.text(sale.paid, decimals)} was paid",
  }
}

fn fit_line(profile: Profile, line: Line) -> Plan {
  claim if succeeds { result.works(profile, line) }
  claim if amounts_fit(profile, line) and listed_plan(line).works(profile, line) {
    succeeds and result == listed_plan(line)
  }

  check_field("the quantity", line.quantity, profile.quantity)
  check_field("the total", line.total, profile.amount)
  check_field("the discount", line.own_discount(), profile.amount)
  if Number.of(line.gross()) is none {
    fail Unfixable { reason: "the total and the discount add up to more than any field holds" }
  }

  search.gentlest_plan(profile, line)
    else fail Unfixable { reason: "{fault(profile, line)}, and no permitted repair was found" }
}

// Says what's wrong with the line as it was listed.
fn fault(profile: Profile, line: Line) -> Text {
  price = number.text(line.unit_price, profile.unit_price.decimals)
  var gross = number.text(line.gross(), profile.amount.decimals)
  if line.own_discount() > 0 { gross.add(" before its discount") }
  if not profile.amount.fits(line.gross()) { return "the gross, {gross}, doesn't fit its field" }

  listed = Record.new(line.quantity, line.unit_price, line.gross(), line.target())
  broken = profile.broken_equation(listed) else return "the price, {price}, doesn't fit its field"
  "{number.text(line.quantity)} at {price} for {gross} breaks `{broken.source}`"
}

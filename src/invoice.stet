// The finished invoice. Only `issue` can make one, so the rules that it claims hold for all output.
import ./plan { Plan, Repair, is_permitted, work_together, written_up_to }
import ./profile { Profile }
import ./record { Record }
import ./sale { Line, Sale }
import ./sharing { coupon_of, freight_of, is_proportional }
import ./number { Number }

pub data Row {
  line_number: Int,  // the line of the sale that this came from, counting from 1
  item: Text,
  tax_category: Text,
  repair: Repair,
  record: Record,
}

pub type Invoice {
  pub readonly id: Text,
  pub readonly paid: Number,
  pub readonly has_given_amounts: Bool,
  pub readonly rows: List<Row>,
}

// Writes each line by its plan. Returns none unless the profile accepts the result.
pub fn issue(profile: Profile, sale: Sale, plans: [Plan]) -> Invoice? {
  require plans.size == sale.lines.size
  proved require sharing.is_fair(sale, profile.amount.decimals)

  claim if result is some(invoice) { is_right(invoice, sale, profile) }
  claim if result is some(invoice) {
    invoice.rows.map(row => row.record) == written_up_to(plans.size, sale.lines, plans)
  }

  claim (result is not none)
    == (sale.amount_due() == sale.paid
      and profile.amount.can_hold(sale.paid)
      and work_together(plans, profile, sale))

  if not sale.adds_up() or not profile.amount.fits(sale.paid) { return none }
  for at, line in sale.lines {
    if not plans[at].is_acceptable(profile, line) { return none }
  }

  proof charges_add_up(sale.lines)
  rows = all_rows(profile, sale.lines, plans)
  prove every row in rows { profile.is_valid(row.record) } by {
    spec at = row.line_number - 1
    prove rows_of(rows, at + 1).has(row)
    prove plans[at].written(sale.lines[at]).has(row.record)
  }

  if profile.broken_sale_equation(sale.paid, rows.map(row => row.record)) is not none {
    return none
  }

  Invoice { id: sale.id, paid: sale.paid, has_given_amounts: sale.has_given_amounts(), rows }
}

// Rules 1 to 5 of NOTES.md.
pub spec fn is_right(invoice: Invoice, sale: Sale, profile: Profile) -> Bool {
  is_faithful(invoice, sale)
    and keeps_given_amounts(invoice, sale, profile)
    and fits_fields(invoice, profile)
    and passes_equations(invoice, profile)
    and has_permitted_repairs(invoice, sale, profile)
}

spec fn passes_equations(invoice: Invoice, profile: Profile) -> Bool {
  (every row in invoice.rows { profile.is_valid(row.record) })
    and profile.is_balanced(invoice.paid, invoice.rows.map(row => row.record))
}

pub spec fn fits_fields(invoice: Invoice, profile: Profile) -> Bool {
  profile.amount.can_hold(invoice.paid)
    and every row in invoice.rows { profile.can_hold(row.record) }
}

spec fn is_faithful(invoice: Invoice, sale: Sale) -> Bool {
  invoice.id == sale.id
    and invoice.paid == sale.paid
    and invoice.has_given_amounts == sale.has_given_amounts()
    and invoice.rows.sum(row => row.record.total) == sale.paid
    and (every row in invoice.rows { 1 <= row.line_number <= sale.lines.size })
    and (every at, line in sale.lines { keeps_line(rows_of(invoice.rows, at + 1), line) })
    and (every item: Text {
      billed_quantity(invoice.rows, item) == sold_quantity(sale.lines, item)
    })
    and every category: Text {
      billed_value(invoice.rows, category) == sold_value(sale.lines, category)
    }
}

// This reads the records and the supplied amounts, and not the lines' shares.
spec fn keeps_given_amounts(invoice: Invoice, sale: Sale, profile: Profile) -> Bool {
  (rows, lines, decimals) = (invoice.rows, sale.lines, profile.amount.decimals)
  (coupon, freight) = (sale.coupon else 0, sale.freight else 0)
  rows.sum(row => row.record.given_discount) == lines.sum(line => line.own_discount()) + coupon
    and rows.sum(row => row.record.freight) == freight
    and (invoice.has_given_amounts
      or every row in rows { row.record.given_discount == 0 and row.record.freight == 0 })
    and every category: Text {
      billed_coupon = billed_discount(rows, category) - sold_discount(lines, category)
      is_proportional(billed_coupon, coupon, lines, category, decimals)
        and is_proportional(billed_freight(rows, category), freight, lines, category, decimals)
    }
}

spec fn rows_of(rows: [Row], line_number: Int) -> [Row] {
  rows.filter(row => row.line_number == line_number)
}

spec fn keeps_line(rows: [Row], line: Line) -> Bool {
  rows.sum(row => row.record.quantity) == line.quantity
    and rows.sum(row => row.record.total) == line.charge()
    and rows.sum(row => row.record.given_discount) == line.own_discount() + line.coupon_share
    and rows.sum(row => row.record.freight) == line.freight_share
    and every row in rows {
      row.item == line.item and row.tax_category == line.tax_category
    }
}

spec fn has_permitted_repairs(invoice: Invoice, sale: Sale, profile: Profile) -> Bool {
  every at, line in sale.lines { repairs_line(profile, rows_of(invoice.rows, at + 1), line) }
}

spec fn repairs_line(profile: Profile, rows: [Row], line: Line) -> Bool {
  every row in rows {
    is_permitted(profile, line, row.repair, rows.map(each => each.record))
  }
}

spec fn billed_quantity(rows: [Row], item: Text) -> Int {
  rows.sum(row => if row.item == item { row.record.quantity } else { 0 })
}

spec fn sold_quantity(lines: [Line], item: Text) -> Int {
  lines.sum(line => if line.item == item { line.quantity } else { 0 })
}

spec fn billed_value(rows: [Row], category: Text) -> Int {
  rows.sum(row => if row.tax_category == category { row.record.total } else { 0 })
}

spec fn sold_value(lines: [Line], category: Text) -> Int {
  lines.sum(line => if line.tax_category == category { line.charge() } else { 0 })
}

spec fn billed_discount(rows: [Row], category: Text) -> Int {
  rows.sum(row => if row.tax_category == category { row.record.given_discount } else { 0 })
}

spec fn sold_discount(lines: [Line], category: Text) -> Int {
  lines.sum(line => if line.tax_category == category { line.own_discount() } else { 0 })
}

spec fn billed_freight(rows: [Row], category: Text) -> Int {
  rows.sum(row => if row.tax_category == category { row.record.freight } else { 0 })
}

// Whether the rows have these lines' given amounts, in all and in each category.
spec fn carry_given_amounts(rows: [Row], lines: [Line]) -> Bool {
  rows.sum(row => row.record.given_discount)
      == lines.sum(line => line.own_discount()) + lines.sum(line => line.coupon_share)
    and rows.sum(row => row.record.freight) == lines.sum(line => line.freight_share)
    and every category: Text {
      billed_discount(rows, category) == sold_discount(lines, category) + coupon_of(lines, category)
        and billed_freight(rows, category) == freight_of(lines, category)
    }
}

proof fn charges_add_up(lines: [Line]) {
  claim lines.sum(line => line.charge())
    == lines.sum(line => line.total)
      - lines.sum(line => line.coupon_share)
      + lines.sum(line => line.freight_share)
}

fn all_rows(profile: Profile, lines: [Line], plans: [Plan]) -> List<Row> {
  claim result.sum(row => row.record.total) == lines.sum(line => line.charge())
  claim every item: Text { billed_quantity(result, item) == sold_quantity(lines, item) }
  claim every category: Text {
    billed_value(result, category) == sold_value(lines, category)
  }

  claim carry_given_amounts(result, lines)
  claim result.map(row => row.record) == written_up_to(lines.size, lines, plans)
  claim every row in result { 1 <= row.line_number <= lines.size }
  claim every at, line in lines {
    rows_of(result, at + 1) == line_rows(profile, at + 1, line, plans[at])
  }

  var rows = List<Row>()
  for at, line in lines {
    invariant carry_given_amounts(rows, lines[..at])
    invariant rows.map(row => row.record) == written_up_to(at, lines, plans)
    invariant every row in rows { 1 <= row.line_number <= at }
    invariant every done in 0..at {
      rows_of(rows, done + 1) == line_rows(profile, done + 1, lines[done], plans[done])
    }

    rows.append(line_rows(profile, at + 1, line, plans[at]))
  }

  rows
}

fn line_rows(profile: Profile, line_number: Int, line: Line, plan: Plan) -> List<Row> {
  claim keeps_line(result, line)
  claim carry_given_amounts(result, [line])
  claim result.map(row => row.record) == plan.written(line)
  claim every row in result {
    row.line_number == line_number and row.repair == plan.repair(profile, line)
  }

  claim every item: Text {
    billed_quantity(result, item) == if line.item == item { line.quantity } else { 0 }
  }

  claim every category: Text {
    billed_value(result, category) == if line.tax_category == category { line.charge() } else { 0 }
  }

  repair = plan.repair(profile, line)
  plan.records(line).map(record => Row {
    line_number,
    item: line.item,
    tax_category: line.tax_category,
    repair,
    record,
  })
}

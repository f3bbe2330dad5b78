// An invoice as it's printed. Numbers are strings, so that no reader drops or rounds a digit.
import json { Json }
import ./invoice { Invoice, Row, fits_fields }
import ./merge { LineNumbers }
import ./number { Decimals, Number, after_point, before_point, spells }
import ./plan { Repair }
import ./profile { Field, Profile }

pub data PrintedInvoice is Json { id: Text, paid: Text, records: List<PrintedRecord> }

pub data PrintedRecord is Json {
  line: Int,
  merged_lines: List<Int>?,
  item: Text,
  tax_category: Text,
  repair: Repair,
  quantity: Text,
  unit_price: Text,
  gross: Text,
  discount: Text,
  surcharge: Text,
  given_discount: Text?,
  freight: Text?,
  total: Text,
}

// `merged` is none for a sale that was fitted as it was supplied.
pub fn json_line(profile: Profile, invoice: Invoice, merged: LineNumbers?) -> Text {
  proved require fits_fields(invoice, profile)

  claim json.try_decode<PrintedInvoice>(result) is some(printed)
    and shows_invoice(profile, printed, invoice)
    and shows_line_numbers(printed, invoice, merged)

  json.encode(PrintedInvoice {
    id: invoice.id,
    paid: padded(invoice.paid, profile.amount),
    records: invoice.rows.map(
      row => printed_record(profile, row, invoice.has_given_amounts, merged)
    ),
  })
}

// Whether all that's printed is exactly what was checked, and no longer than its field.
pub spec fn shows_invoice(profile: Profile, printed: PrintedInvoice, invoice: Invoice) -> Bool {
  printed.id == invoice.id
    and shows_in(profile.amount, printed.paid, invoice.paid)
    and printed.records.size == invoice.rows.size
    and every at, row in invoice.rows {
      shows(profile, printed.records[at], row, invoice.has_given_amounts)
    }
}

// Whether each record names the supplied lines that it came from.
pub spec fn shows_line_numbers(
  printed: PrintedInvoice,
  invoice: Invoice,
  merged: LineNumbers?,
) -> Bool {
  printed.records.size == invoice.rows.size
    and every at, row in invoice.rows { names_lines(printed.records[at], row, merged) }
}

spec fn names_lines(printed: PrintedRecord, row: Row, merged: LineNumbers?) -> Bool {
  line_numbers = merged else return printed.line == row.line_number and printed.merged_lines is none
  line_numbers.get(row.line_number - 1) is some(scans)
    and scans.first() == some(printed.line)
    and if scans.size == 1 {
      printed.merged_lines is none
    } else {
      printed.merged_lines == some(scans)
    }
}

spec fn shows(profile: Profile, printed: PrintedRecord, row: Row, has_given_amounts: Bool) -> Bool {
  entry = row.record
  printed.item == row.item
    and printed.tax_category == row.tax_category
    and printed.repair == row.repair
    and shows_in(profile.quantity, printed.quantity, entry.quantity)
    and shows_up_to(
      profile.repairs.max_price_decimals, profile.unit_price, printed.unit_price, entry.unit_price,
    )
    and shows_in(profile.amount, printed.gross, entry.gross)
    and shows_in(profile.amount, printed.discount, entry.discount)
    and shows_in(profile.amount, printed.surcharge, entry.surcharge)
    and shows_in(profile.amount, printed.total, entry.total)
    and shows_if(has_given_amounts, profile.amount, printed.given_discount, entry.given_discount)
    and shows_if(has_given_amounts, profile.amount, printed.freight, entry.freight)
}

spec fn shows_if(is_shown: Bool, field: Field, printed: Text?, value: Number) -> Bool {
  if printed is some(digits) { is_shown and shows_in(field, digits, value) } else { not is_shown }
}

spec fn shows_in(field: Field, printed: Str, value: Number) -> Bool {
  shows_up_to(field.decimals, field, printed, value)
}

// The number has the field's decimals, and goes on to `max_decimals` only as far as it needs to.
spec fn shows_up_to(max_decimals: Decimals, field: Field, printed: Str, value: Number) -> Bool {
  decimals = after_point(printed.bytes).size
  spells(printed.bytes, value)
    and before_point(printed.bytes).size <= field.whole_digits
    and field.decimals <= decimals <= max_decimals
    and (decimals == field.decimals or value % number.step(decimals - 1) != 0)
}

fn printed_record(
  profile: Profile,
  row: Row,
  has_given_amounts: Bool,
  merged: LineNumbers?,
) -> PrintedRecord {
  claim if profile.can_hold(row.record) { shows(profile, result, row, has_given_amounts) }
  claim names_lines(result, row, merged)

  scans: List<Int> = if merged is some(line_numbers) {
    line_numbers[row.line_number - 1]
  } else {
    [row.line_number]
  }

  PrintedRecord {
    line: scans[0],
    merged_lines: if scans.size > 1 { scans } else { none },
    item: row.item,
    tax_category: row.tax_category,
    repair: row.repair,
    quantity: padded(row.record.quantity, profile.quantity),
    unit_price: padded(row.record.unit_price, profile.unit_price),
    gross: padded(row.record.gross, profile.amount),
    discount: padded(row.record.discount, profile.amount),
    surcharge: padded(row.record.surcharge, profile.amount),
    given_discount: if has_given_amounts {
      padded(row.record.given_discount, profile.amount)
    } else {
      none
    },
    freight: if has_given_amounts { padded(row.record.freight, profile.amount) } else { none },
    total: padded(row.record.total, profile.amount),
  }
}

fn padded(value: Number, field: Field) -> Text {
  claim every decimals in field.decimals..=number.max_decimals {
    if (Field { ..field, decimals }).can_hold(value) { shows_up_to(decimals, field, result, value) }
  } by {
    profile.has_few_digits(Field { ..field, decimals }, value)
  }

  number.text(value, field.decimals)
}

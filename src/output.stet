// An invoice as it's printed. Numbers are strings, so that no reader drops or rounds a digit.
import json { Json }
import ./invoice { Invoice, Row }
import ./number { spells }
import ./plan { Repair }
import ./profile { Profile }

pub data PrintedInvoice is Json { id: Text, paid: Text, records: List<PrintedRecord> }

pub data PrintedRecord is Json {
  line: Int,
  item: Text,
  tax_category: Text,
  repair: Repair,
  quantity: Text,
  unit_price: Text,
  gross: Text,
  discount: Text,
  surcharge: Text,
  total: Text,
}

pub fn json_line(profile: Profile, invoice: Invoice) -> Text {
  claim json.try_decode<PrintedInvoice>(result) is some(printed)
    and printed.id == invoice.id
    and spells(printed.paid.bytes, invoice.paid)
    and printed.records.size == invoice.rows.size
    and every at, row in invoice.rows { shows(printed.records[at], row) }

  json.encode(PrintedInvoice {
    id: invoice.id,
    paid: number.text(invoice.paid, profile.amount.decimals),
    records: invoice.rows.map(row => printed_record(profile, row)),
  })
}

// Whether the printed digits are exactly the values that were checked.
spec fn shows(printed: PrintedRecord, row: Row) -> Bool {
  printed.item == row.item
    and printed.tax_category == row.tax_category
    and spells(printed.quantity.bytes, row.record.quantity)
    and spells(printed.unit_price.bytes, row.record.unit_price)
    and spells(printed.gross.bytes, row.record.gross)
    and spells(printed.discount.bytes, row.record.discount)
    and spells(printed.surcharge.bytes, row.record.surcharge)
    and spells(printed.total.bytes, row.record.total)
}

fn printed_record(profile: Profile, row: Row) -> PrintedRecord {
  claim shows(result, row)

  PrintedRecord {
    line: row.line_number,
    item: row.item,
    tax_category: row.tax_category,
    repair: row.repair,
    quantity: number.text(row.record.quantity, profile.quantity.decimals),
    unit_price: number.text(row.record.unit_price, profile.unit_price.decimals),
    gross: number.text(row.record.gross, profile.amount.decimals),
    discount: number.text(row.record.discount, profile.amount.decimals),
    surcharge: number.text(row.record.surcharge, profile.amount.decimals),
    total: number.text(row.record.total, profile.amount.decimals),
  }
}

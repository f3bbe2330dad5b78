// Short ways to write sales and invoices, as the JSON that the command reads and prints.

// Writes a row's cells, which have `|` between them, as JSON members. An empty one is left out.
fn members(names: Str, row: Str) -> Text {
  cells = row.split('|').list()
  var written = List<Text>()
  for at, name in names.words().list() {
    if not cells[at].is_empty() { written.push("\"{name}\":\"{cells[at]}\"") }
  }

  written.join(",")
}

const sale_names = "id paid coupon freight"
const line_names = "item tax_category quantity unit_price discount total"

const record_names: Text = "item tax_category repair quantity unit_price "
  + "gross discount surcharge given_discount freight total"

pub fn sale(head: Str, lines: [Str]) -> Text {
  objects = lines.map(line => "\{{members(line_names, line)}}")
  "\{{members(sale_names, head)},\"lines\":[{objects.join(",")}]}\n"
}

pub fn invoice(head: Str, records: [(Int, Str)]) -> Text {
  merged_invoice(head, records.map(((line, row)) => "{line}|{row}"))
}

// Each record's first cell lists its supplied lines, as in "2" or "1,3,4".
pub fn merged_invoice(head: Str, records: [Text]) -> Text {
  objects = records.map(record => {
    (lines, some(row)) = record.cut('|') else panic("not a record")
    merged = if lines.has(',') { "\"merged_lines\":[{lines}]," } else { "" }
    "\{\"line\":{lines.cut(',').0},{merged}{members(record_names, row)}}"
  })

  "\{{members("id paid", head)},\"records\":[{objects.join(",")}]}\n"
}

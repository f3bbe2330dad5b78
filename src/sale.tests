const sample = `
  {"id": "A1", "paid": "10.00", "lines": [
    {"item": "Pão", "tax_category": "ICMS 18", "quantity": 3, "unit_price": 3.33, "total": "10.00"}]}
  `

fn complaint(from: Str, to: Str) -> Text {
  _ = read(sample.replace(from, to)) catch e { return "{e.mistake}" }
  "none"
}

test "numbers may be quoted or not" {
  line = Line {
    item: "Pão",
    tax_category: "ICMS 18",
    quantity: 3 * number.one,
    unit_price: 333 * number.one / 100,
    total: 10 * number.one,
  }

  expect read(sample) == Sale { id: "A1", paid: 10 * number.one, lines: [line] }
}

test "a mistake is reported with its place" {
  expect complaint(`"quantity": 3`, `"quantity": 0`) == `line 1: quantity must be more than 0`
  expect complaint(`3.33`, `-3.33`).starts_with(`line 1: unit_price must be 0 or more`)
  expect complaint(`3.33`, `null`) == `line 1: unit_price must be a number`
  expect complaint(`"paid": "10.00", `, "") == `paid is needed`
  expect complaint(`"total"`, `"rebate": 1, "total"`).starts_with(`line 1: rebate`)
  expect read(`{"id": "A1", "paid": 0, "lines": []}`) fails Invalid {
    mistake: Mistake { line_number: none, key: "lines", .. },
    ..,
  }
}

test "a report cuts an unknown key short, and hides its control characters" {
  key = "x".repeat(100)
  expect complaint("total", key) == "line 1: {key} isn't allowed here"
  expect complaint("total", key + "x") == "line 1: {key}... isn't allowed here"
  expect complaint("total", `a\nb`) == "line 1: a\u{FFFD}b isn't allowed here"
}

// Python writes "P\udce3o" for "Pão" in Latin-1, and a cut emoji leaves the other half.
test "text with half a character is reported, and is never printed as other text" {
  half = each(`"P\udce3o"`, `"Bolo \ud83c"`)
  (text, key) =
    each((`"A1"`, "id"), (`"Pão"`, "line 1: item"), (`"ICMS 18"`, "line 1: tax_category"))
  expect complaint(text, half) == "{key} must not have an escape for half a surrogate pair"
}

test "escapes for whole characters are read" {
  expect read(sample.replace("Pão", `P\u00e3o \ud83c\udf5e \\ud83c`)).lines[0].item
    == `Pão 🍞 \ud83c`
  expect read(sample.replace("Pão", each(`\ufffd`, "\u{FFFD}"))).lines[0].item == "\u{FFFD}"
}

test "a line's discount is read like any other amount" {
  sale =
    read(sample.replace(`"total"`, each(`"discount": 0, "total"`, `"discount": "0.0", "total"`)))
  expect sale.lines[0].discount == some(0) and sale.has_given_amounts()
  expect not read(sample).has_given_amounts()
  expect complaint(`"total"`, `"discount": null, "total"`) == `line 1: discount must be a number`
  expect complaint(`"total"`, `"discount": -1, "total"`)
    .starts_with(`line 1: discount must be 0 or more`)
}

test "a coupon and freight are read like any other amount" {
  sale = read(sample.replace(`"paid"`, `"coupon": 1, "freight": "2", "paid"`))
  expect sale.coupon == some(number.one) and sale.freight == some(2 * number.one)

  key = each("coupon", "freight")
  expect read(sample.replace(`"paid"`, "\"{key}\": 0, \"paid\"")).has_given_amounts()
  expect complaint(`"paid"`, "\"{key}\": -1, \"paid\"").starts_with("{key} must be 0 or more")
  expect complaint(`"total"`, "\"{key}\": 0, \"total\"").starts_with("line 1: {key}")
}

import ./samples { number_of }

const sample = `
  {
    "fields": {
      "quantity": {"whole_digits": 3, "decimals": 3},
      "unit_price": {"whole_digits": 2, "decimals": 2},
      "amount": {"whole_digits": 4, "decimals": 2}
    },
    "record_equations": ["gross = round(quantity * unit_price, 2)", "discount <= 1"],
    "repairs": {"max_price_change": {"amount": "0.01", "percent": 1.5}}
  }
  `

fn accepts(quantity: Str, price: Str, gross: Str, total: Str) -> Bool {
  values = [quantity, price, gross, total].map(each => number.read(each) else panic("not a number"))
  read(sample)
    .accepts(Record.new(values[0], values[1], values[2], record.Target { gross: values[3] }))
}

fn complaint(from: Str, to: Str) -> Text {
  _ = read(sample.replace(from, to)) catch e {
    return match e {
      json.Error(error) => "{error.path}: {error.reason}"
      BadEquation(error) => "{error}"
    }
  }

  "none"
}

test "a record has to pass every equation" {
  expect accepts("3", "3.33", "9.99", "10.00")
  expect not accepts("3", "3.33", "10.00", "10.00")
  expect not accepts("3", "3.33", "9.99", "8.98")
}

test "a record has to fit every field" {
  expect accepts("999.999", "10", "9999.99", "9999.99")
  expect not accepts("1000", "1", "1000", "1000")
  expect not accepts("1.0001", "1", "1", "1")
  expect not accepts("1", "100", "100", "100")
  expect not accepts("3", "3.333", "10", "10")
  expect not accepts("500", "20", "10000", "9999.99")
  expect not accepts("1", "1", "1", "1.001")
}

test "a mistake is reported with its place" {
  expect complaint(`"decimals": 3`, `"decimals": 16`).starts_with("fields.quantity.decimals: ")
  expect complaint("record_equations", "record_equation").starts_with("record_equation: ")
  expect complaint("discount <=", "rebate <=")
    .starts_with("in `rebate <= 1`, column 1: unknown name rebate")
}

test "a limit is an amount plus a percentage" {
  limit = read(sample).repairs.max_price_change
  expect number.text(limit.on(200 * number.one)) == "3.01"
  expect complaint("1.5", each("100.01", "1.005")).starts_with("repairs.max_price_change.percent: ")
}

test "the profile has to say how far a price may move" {
  expect complaint(`"max_price_change": {"amount": "0.01", "percent": 1.5}`, "")
    == "repairs.max_price_change: is needed"
}

// Two at 5 that should come to `due`, with a given discount of 1 and freight of 3.
fn with_given_amounts(due: Str) -> Record {
  target = record.Target {
    gross: number_of(due),
    given_discount: number_of("1"),
    freight: number_of("3"),
  }

  Record.new(number_of("2"), number_of("5"), number_of("10"), target)
}

test "a record equation sees the given amounts, and the whole discount" {
  given = "given_discount = 1; freight = 3"
  expect samples.profile_of("{given}; discount = 1.10; surcharge = 0; total = 11.90")
    .accepts(with_given_amounts("9.90"))
  expect samples.profile_of("{given}; discount = 1; surcharge = 0.10; total = 12.10")
    .accepts(with_given_amounts("10.10"))
  expect not samples.profile_of(each("given_discount = 0", "freight = 0"))
    .accepts(with_given_amounts("10"))
}

test "a sale equation can sum the given amounts" {
  profile = samples.profile_of(sale_rules: ["sum(given_discount) = 2", "sum(freight) = 6"])
  entry = with_given_amounts("10")
  expect profile.broken_sale_equation(0, [entry, entry]) is none
  expect profile.broken_sale_equation(0, [entry]) is not none
}

fn tolerance(rule: Str) -> Text {
  found = samples.profile_of(rule).tolerance else return "unknown"
  "-{number.text(found.below)} to {number.text(found.above)}"
}

test "a gross's tolerance is the tightest that the record equations give" {
  expect tolerance(samples.rounded) == "-0.005 to 0.005"
  expect tolerance(samples.truncated) == "-0.01 to 0"
  expect tolerance(samples.within_a_cent) == "-0.01 to 0.01"
  expect tolerance("{samples.within_a_cent}; gross >= unit_price * quantity") == "-0 to 0.01"
  expect tolerance("abs(gross - round(quantity * unit_price, 2)) < 0.02") == "-0.025 to 0.025"
  expect tolerance(
    each(
      "gross >= quantity * unit_price",
      "abs(gross - quantity * unit_price) >= 0.01",
      "gross = round(quantity * unit_price / 2, 2)",
      "gross = round(quantity * unit_price, 2) + discount",
      "gross + gross = quantity * unit_price",
    )
  ) == "unknown"
}

import sim
import ./repairs
import ./samples { number_of, profile_of, sale_of }

fn reason(profile: Profile, sale: Sale) -> Text {
  _ = fit(profile, sale) catch e { return e.reason }
  "it was fitted"
}

test "a sale whose lines don't add up to the amount paid is reported" {
  short = Sale { ..sale_of(["2 x 1.50 = 3"]), paid: number_of("3.01") }
  expect reason(profile_of(), short) == "its lines add up to 3.00, but 3.01 was paid"

  huge = Sale { ..short, lines: List.filled(2, samples.line_of("1 x 9e17 = 9e17")) }
  expect reason(profile_of(), huge).starts_with("its lines add up to more than any field holds")
}

test "a quantity or a total is never rounded to fit" {
  expect reason(profile_of(), sale_of(["1.00001 x 1 = 1"]))
    == "line 1 (item): the quantity, 1.00001, doesn't fit in 11 whole digits and 4 decimals"
  expect reason(profile_of(), sale_of(["1 x 1 = 1.005"]))
    == "the amount paid, 1.005, doesn't fit in 13 whole digits and 2 decimals"
  expect reason(profile_of(), sale_of(["1 x 1 = 1.005", "1 x 1 = 0.995"]))
    == "line 1 (item): the total, 1.005, doesn't fit in 13 whole digits and 2 decimals"
}

test "a price that's too long is reported" {
  expect reason(profile_of(), sale_of(["1 x 5.899 = 5.90"]))
    == "line 1 (item): the price, 5.899, doesn't fit its field, and no permitted repair was found"
}

test "a broken sale equation is named" {
  profile = profile_of(sale_rules: ["paid = sum(total)", "sum(1) <= 1"])
  expect reason(profile, sale_of(["1 x 1 = 1", "1 x 2 = 2"]))
    .starts_with("its records break `sum(1) <= 1`")
}

test "a report about a line with a discount says what's wrong" {
  expect reason(profile_of(), sale_of(["1 x 2 - 0.995 = 1"]))
    == "line 1 (item): the discount, 0.995, doesn't fit in 13 whole digits and 2 decimals"
  expect reason(profile_of(), sale_of(["1 x 3 - 1 = 1"]))
    .starts_with("line 1 (item): 1 at 3.00 for 2.00 before its discount breaks `gross = ")
  expect reason(profile_of(), sale_of(["1e7 x 1e6 - 5e12 = 5e12"]))
    .starts_with("line 1 (item): the gross, 10000000000000.00 before its discount, doesn't fit")

  widest = Profile { ..profile_of(), amount: Field { whole_digits: 18, decimals: 2 } }
  expect reason(widest, sale_of(["1e9 x 1e9 - 5e17 = 5e17"]))
    == "line 1 (item): the total and the discount add up to more than any field holds"
}

test "a gross that's too long for its field may still be repaired" {
  profile = profile_of(repairs: [samples.no_repairs, `"max_surcharge": {"percent": 1}`])
  expect reason(profile, sale_of(["9999999 x 1e6 - 5e12 = 5e12"])) == "it was fitted"
}

fn charged(lines: [Str], coupon: Str, freight: Str, paid: Str) -> Sale {
  Sale {
    id: "A1",
    paid: number_of(paid),
    lines: lines.map(each => samples.line_of(each)),
    coupon: number_of(coupon),
    freight: number_of(freight),
  }
}

test "a coupon or freight that can't be shared is reported" {
  (profile, nine) = (profile_of(), ["1 x 9 = 9"])
  expect reason(profile, charged(nine, "1", "2", "9"))
    == "its lines add up to 9.00, less a coupon of 1.00, plus freight of 2.00, but 9.00 was paid"
  expect reason(profile, charged(nine, "10", "5", "4"))
    == "the coupon, 10.00, exceeds its lines' 9.00"
  expect reason(profile, charged(["1 x 9 - 9 = 0"], "0", "5", "5"))
    == "the freight can't be shared, since every line's total is 0"
  expect reason(profile, charged(nine, "0.005", "0.005", "9"))
    .starts_with("the coupon, 0.005, doesn't fit")
  expect reason(profile, charged(nine, "0", "1e13", "9"))
    .starts_with("the freight, 10000000000000, doesn't fit")
  expect reason(profile, charged(["1 x 1 = 1.005", "1 x 1 = 0.995"], "2", "0", "0"))
    .starts_with("line 1 (item): the total, 1.005, doesn't fit")
}

test "the lines may add up to more than any field holds, if the coupon takes enough off" {
  widest = Profile { ..profile_of(), amount: Field { whole_digits: 18, decimals: 15 } }
  line = "9e8 x 1e9 = 9e17"
  expect fit(widest, charged([line, line], "9e17", "2", "900000000000000002")).invoice.rows
      .map(row => number.text(row.record.total))
    == ["450000000000000001", "450000000000000001"]
}

// Turns a generated number into one that a field with this many decimals could print.
fn cut(value: Number, decimals: number.Decimals) -> Number { value - value % number.step(decimals) }

// Sizes run to the ends of their ranges here, where the search's arithmetic could overflow.
test "any sale is fitted or reported, whatever its sizes and the profile's" (
  fields: [Field; 3],
  limits: [repairs.Limit; 3],
  max_price_decimals: number.Decimals,
  listed: [(Number, Number, i8); 2],
  amounts: [Number; 3],
) {
  equations = profile_of(
    sim.one_of([samples.rounded, samples.truncated, samples.within_a_cent, "total = gross"]),
    sale_rules: [
      sim.one_of(["paid = sum(total)", "sum(1) < 4", "paid = sum(quantity * unit_price)"]),
    ],
  )
  profile = Profile {
    ..equations,
    quantity: fields[0],
    unit_price: fields[1],
    amount: fields[2],
    repairs: repairs.Repairs {
      max_price_change: limits[0],
      max_price_decimals: max(max_price_decimals, fields[1].decimals),
      split: true,
      max_discount: limits[1],
      max_surcharge: limits[2],
    },
  }

  var given = Sale { id: "A1", paid: 0, lines: [] }
  for (amount, unit_price, cents_off) in listed {
    quantity = max(cut(amount, profile.quantity.decimals), number.step(profile.quantity.decimals))
    product = quantity.mul_div(unit_price, number.one, :floor) else 0
    near = product + number.step(profile.amount.decimals) * cents_off
    total = cut(Number.of(near) else unit_price, profile.amount.decimals)
    given.lines.push(Line { ..samples.line_of("1 x 1 = 1"), quantity, unit_price, total })
    given.paid = Number.of(given.lines.sum(line => line.total)) else 0
    _ = fit(profile, given) catch _ {}
    _ = fit(
      profile,
      with_amounts(given, amounts.map(each => cut(each, profile.amount.decimals))),
    ) catch _ {}
  }
}

// Gives the sale as much of a discount, a coupon and freight as it can have.
fn with_amounts(take sale: Sale, amounts: [Number]) -> Sale {
  discount = min(amounts[0], sale.lines[0].total)
  sale.lines[0].discount = discount
  sale.lines[0].total -= discount
  total = sale.lines.sum(line => line.total)
  (coupon, freight) = (min(amounts[1], total), amounts[2])
  Sale { ..sale, coupon, freight, paid: Number.of(total - coupon + freight) else 0 }
}

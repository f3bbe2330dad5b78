# Invoice Field Fitter

`invoice-fit` takes sales whose totals are right, but whose rounded quantities and prices no longer
multiply out. It prints records that fit an electronic invoice's fields, pass its equations and come
to exactly what the customer paid, using the least intrusive repair that it finds.

    stet build -o tmp/invoice-fit
    tmp/invoice-fit --profile examples/profile.json examples/sales.jsonl > tmp/invoices.jsonl

| Sale in the example | Repair | Records |
|-|-|-|
| 2 at 4.50 for 9.00 | `unchanged` | 2 × 4.50 |
| 3.391 at 5.90 for 20.00 | `price` | 3.391 × 5.899 |
| 300 at 0.33 for 100.00 | `split` | 200 × 0.33 and 100 × 0.34 |
| 1 at 19.99 for 19.90 | `discount` | 1 × 19.99, less 0.09 |
| 1 at 5.00 for 50.00 | none is permitted | reported as unfixable |
| 2 at 15.00, and 1 at 80.00 less 10.00, with a coupon of 10.00 and freight of 7.00 | `unchanged` | 2 × 15.00, less 3.00, plus 2.10, and 1 × 80.00, less 17.00, plus 4.90 |

Invoices go to standard output, in the order of their sales, and blank lines are skipped. Every other sale
is reported on standard error, with its input line and the reason, even if that's a fault in the program.
The exit code is 0 if all were fitted, 1 if any was reported, 2 for a bad profile,
option or file, and 3 if the output couldn't be written. A report has the sale's id, if that can be read,
and counts the sale's lines from 1.

    invoice-fit: input line 1: sale NF-77 is not valid: line 2: quantity must be more than 0

## Sales and invoices
Give one JSON sale on each line, in a file or on standard input. Every key here is required. A number
may be quoted or not, and can have up to 18 digits before its point and 15 after it.

    {"id": "7", "paid": "10.00", "lines": [{"item": "Pão", "tax_category": "ICMS 7", "quantity": "3", "unit_price": "3.33", "total": "10.00"}]}

Each invoice is one line too. In a record, `line` is the sale's line that it came from, and `total` is
`gross - discount + surcharge`. A number is padded to its field's decimals, and a price gets only the extra
digits that it needs.

    {"id":"7","paid":"10.00","records":[{"line":1,"item":"Pão","tax_category":"ICMS 7","repair":"price","quantity":"3.0000","unit_price":"3.332","gross":"10.00","discount":"0.00","surcharge":"0.00","total":"10.00"}]}

### Discounts, coupons and freight
A line may have a `discount`, which is already taken off its `total`. A sale may have a `coupon` and
`freight`, which are in no line's `total`. `paid` has to be the lines' totals, less the coupon, plus the
freight. The sale is reported if it isn't, if the coupon exceeds those totals, if freight is above 0 and
every total is 0, or if one of these amounts doesn't fit the amount's field.

The coupon and the freight are each shared in proportion to the lines' totals, first between tax
categories and then between each category's lines. Shares are rounded down to a cent, which is the
amount field's smallest step. Leftover cents go to the largest remainders, and a tie goes to the first
in the sale. A split shares its line's amounts in the same way, by its two records' gross.

If a sale has any of the three keys, even as 0, its records have `given_discount` and `freight` just
before `total`. The given discount is the line's own plus its share of the coupon. `discount` is that
plus any repair's, and `total` is `gross - discount + surcharge + freight`. Given amounts aren't
repairs, so they need no permission, count toward no limit and don't change the `repair` label. No
repair changes them. But the equations do see them, so one such as `paid = sum(gross)` has to be
rewritten to allow for them.

### Merging repeated scans
    tmp/invoice-fit --profile examples/profile.json --merge sales.jsonl

With `--merge`, lines that have exactly the same `item` and `tax_category`, and the same `unit_price` by
value, become one line where the first of them stood. Its quantity, total and own discount are the sums
of theirs. Lines in different tax categories stay apart, since no value may move between categories.

The sale is then fitted as if it had been supplied that way. The coupon and the freight are shared after
merging, and limits apply to a merged line as to any other. Merging isn't a repair and needs no
permission, but a merged line may need a repair that its scans didn't. Either all of a sale's repeats are
merged or none are, and it gets the first of these that's fitted.
1. Merged.
2. As supplied.
3. Merged, without splits.
4. As supplied, without splits.

If none is fitted, the sale is reported exactly as it would be without the option.

`line` still counts the lines as they were supplied. Each record of a merged line has the first of them
there, and then lists them all: `"line":1,"merged_lines":[1,3,4]`. Other records don't have that key.

## The profile
Start from [examples/profile.json](examples/profile.json), which is an illustration and not any tax
authority's rules.

| Key | Meaning |
|-|-|
| `fields` | The `whole_digits` and `decimals` of `quantity`, `unit_price` and `amount`, which is all other money. |
| `record_equations` | What each record has to pass. They can use `quantity`, `unit_price`, `gross`, `discount`, `surcharge`, `given_discount`, `freight` and `total`. An amount that isn't printed is 0. |
| `sale_equations` | Optional. They can use `paid`, and `sum(…)` of anything about a record. `sum(1)` counts records. |
| `repairs.max_price_change` | How far any price may be from the listed one. `{}` keeps every price as it is. |
| `repairs.max_price_decimals` | Optional. Permits extra price digits, up to this many decimals. |
| `repairs.split` | Optional. `true` permits splitting a line between two adjacent prices. |
| `repairs.max_discount`, `repairs.max_surcharge` | Optional. Each permits that adjustment, up to this much on a line. |

A limit is an `amount` plus a `percent` of the listed price, or for an adjustment, of the line's
supplied total. Either can be left out.

An equation compares two sides by `=`, `<`, `<=`, `>` or `>=`. It can use `+ - * /`, parentheses,
`abs(x)`, and `round(x, 2)` (ties go away from zero), `round_even(x, 2)` or `truncate(x, 2)`. The
arithmetic is exact, and an equation that divides by zero fails. For a tolerance, write
`abs(gross - quantity * unit_price) <= 0.01`.

## Which repair is chosen
A line's gross should come to its total plus its own discount. It gets the first of these that's
permitted and passes.
1. The line as it was listed, with extra digits if its price has them.
2. Another price, with the fewest decimals and then the smallest change.
3. A split, with the fewest decimals in its prices and then in its quantities.
4. The smallest discount or surcharge at the listed price, or else at a price next to the exact one.
   With such a new price, fewer price digits come before a smaller adjustment.

If those together break a sale equation, lines get other repairs until it passes, even lines that passed
by themselves: other prices if that's enough,
then splits too, and finally discounts and surcharges. Each line offers only a few
repairs, near its listed or its exact price. The gentlest passing combination has the fewest lines with
a discount or a surcharge as a repair, and then the fewest splits. That's exact up to 1,000 combinations.
With more, the search may miss the gentlest, or every one that passes. If it finds none, the sale gives
up its splits, and is fitted as it would be with `"split": false`.

The search for a line's split doesn't try everything either. All of these searches assume that `gross`
is `quantity * unit_price`, rounded to some decimals or within a tolerance. So "unfixable" means that no
repair was found, not that none exists.

## How sure this is
**Proved** of every invoice that's printed, given the sale and the profile as they were read. Where lines
were merged, these rules are about the merged lines.
- The records' totals add up to the amount paid.
- Each line keeps its quantity, item and tax category. Its total changes only by its shares of the
  coupon and the freight, so no repair changes a line's or a category's total. Their gross can change,
  by a discount or a surcharge.
- The given discounts add up to exactly the sale's discounts and coupon, and the freight to the sale's
  freight. Each tax category's share of the coupon, and of the freight, is less than a cent from its
  exact proportion.
- Every record equation and sale equation, as it was parsed, is true in exact arithmetic.
  src/meaning.stet says what an equation means.
- Each line has the repair that it's labeled with, though a `discount` or a `surcharge` may also have
  another price. Prices, discounts and surcharges stay within the profile's limits.
- A line is only split if the profile permits it. A split is between adjacent prices, cuts a whole
  quantity only into whole ones, and shares given amounts by gross, to the nearest cent.
- The printed digits are exactly the values that passed, and an amount that isn't printed is 0. No
  number is negative or longer than its field, apart from a price's permitted extra digits, which never
  end in 0.

The fields, the equations and the limits on repairs are checked on every invoice before it's printed.
That check is proved right, and it's proved never to refuse the repairs that were chosen. Its arithmetic
uses the library's unproved gcd, whose answer is checked on every call.

**Also proved:**
- Each line of input that isn't blank gets either one invoice or a report, unless input or output
  fails or a panic stops the run.
- If a sale already passes, once any coupon and freight are shared, fitting accepts it and changes none
  of its numbers. With `--merge`, scans that each pass may still add up to a line that's repaired.
- Permitting splits never makes fitting refuse a sale that it accepts with splits forbidden.
- With `--merge`, every supplied line is counted exactly once, by itself or in one merged line, and
  `line` and `merged_lines` say which. A merged line's quantity, total and own discount are the sums of
  all the lines that have its item, price and tax category.
- Merging doesn't change an item's quantity, a tax category's supplied total or the sum of the discounts.
- Nothing is merged while merging is off. While it's on, fitting only refuses a sale that it would
  refuse anyway, and for the same reason.

**Only tested:**
- That the command follows its options, and prints the invoice for each sale that fitting accepts. The
  proofs alone wouldn't catch a command that always merged, or one that reported every sale.
- That the merged sale is used whenever it should be, that its lines keep their order and any
  discount of 0, and that after a panic in it, the sale is answered as it was supplied. test/merging.py
  compares `--merge` with adding up the repeats by hand.
- Reading sales and profiles, and parsing equations. One test parses generated equations whose values
  it knows, and test/audit.py checks the built program's output with separate arithmetic.
- Which category gets a leftover cent, and how a category's share is divided between its lines.
  test/audit.py works out every share by itself.
- That a repair is found at all, that it's the gentlest, and that a new price has the fewest digits that
  would do. The search for one line is compared with trying every repair on over 60,000 small lines.
  Under sale equations, 18,000 sales of up to four lines, a third of them drawn with given amounts, are
  compared with every combination of the repairs that were found, and 6,000 more with rounding each line
  up or down. For longer sales, the tests are only that no line could be gentler by itself, and that
  small quantities under a rounded sum are fitted by their prices alone.
- That the shortcuts for speed skip nothing that would have been chosen. Each is compared with the exact
  arithmetic that it saves, and test/speed.py times them.
- That invoices keep their order, what reports say, and the exit codes.
- That a panic while reading or fitting a sale is reported, and the batch goes on. The sharing and
  the search aren't proved to be free of panics, or to end.

100,000 sales of three lines take about 4 seconds. Weighed lines that need an adjustment take about 0.1
seconds for 3,000, or for 1,000 with 10 price decimals. That needs the record equations to hold `gross`
within a fixed amount of `quantity * unit_price`, by rounding it to the amount's decimals or by a
tolerance. Under other equations, a line with no split to find can take several milliseconds.

A sale of 990 lines that can't pass a sale equation takes about 0.2 seconds, or 1.5 with 10 price
decimals. If the equation sums quotients, it usually takes up to 3, and the slowest that was tried
took 8. That grows with at least the square of the lines.

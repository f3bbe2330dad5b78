# Invoice Field Fitter

A shop's totals can be right even though its rounded quantities and prices no longer multiply out. A
customer pays 20.00 for 3.391 liters of fuel at 5.90, but 3.391 × 5.90 comes to 20.01, and an electronic
invoice with those numbers is refused.

`invoice-fit` finds numbers that are accepted and still come to exactly what the customer paid. It tries
extra digits in the price, then splitting the quantity between two prices, and finally a small discount
or surcharge. It uses the least intrusive of those repairs that it finds, and reports each sale that it
can't fit.

This page uses a few words in its own way.
- A **sale** is what you supply. It has a **line** for each thing that was sold.
- A **record** is a row of the invoice that's printed. Each line becomes one record, or two if it's split.
- A record's **gross** is what it says that its quantity times its price comes to, before any discount,
  surcharge or freight.
- An **adjustment** is a discount or a surcharge that's added as a repair.
- A **profile** is a JSON file that describes the invoice format. It says how many digits each field
  holds, which equations have to pass and which repairs are permitted.

## Running it
From the project's folder, build the command and fit the example sales.

    stet build -o tmp/invoice-fit
    tmp/invoice-fit --profile examples/profile.json examples/sales.jsonl > tmp/invoices.jsonl

Five of the six sales are fitted. The other can't be, so it's reported and the exit code is 1.

| In the example | Repair | Records |
|-|-|-|
| 2 at 4.50 for 9.00 | `unchanged` | 2 × 4.50 |
| 3.391 at 5.90 for 20.00 | `price` | 3.391 × 5.899 |
| 300 at 0.33 for 100.00 | `split` | 200 × 0.33 and 100 × 0.34 |
| 1 at 19.99 for 19.90 | `discount` | 1 × 19.99, less 0.09 |
| 1 at 5.00 for 50.00 | none is permitted | reported as unfixable |
| 2 at 15.00, and 1 at 80.00 less 10.00, with a coupon of 10.00 and freight of 7.00 | `unchanged` | 2 × 15.00, less 3.00, plus 2.10, and 1 × 80.00, less 17.00, plus 4.90 |

Invoices go to standard output, in the order of their sales. Every other sale is reported on standard
error, with its input line and the reason, even if that's a fault in the program. A report about the sale
itself has its id, if that can be read, and counts its lines from 1.

    invoice-fit: input line 1: sale NF-77 is not valid: line 2: quantity must be more than 0

The exit code is 0 if every sale was fitted, 1 if any was reported, 2 for a bad profile, option or file,
and 3 if the output couldn't be written.

## Sales and invoices
Give one JSON sale on each line of a file, or of standard input. Blank lines are skipped. Every key below
is required. A number may be quoted or not, and can have up to 18 digits before its point and 15 after it.

    {"id": "7", "paid": "10.00", "lines": [{"item": "Pão", "tax_category": "ICMS 7", "quantity": "3", "unit_price": "3.33", "total": "10.00"}]}

Each invoice is one line too. In a record, `line` is the sale's line that it came from, and `total` is
`gross - discount + surcharge`. A number is padded to its field's decimals, and a price gets only the extra
digits that it needs.

    {"id":"7","paid":"10.00","records":[{"line":1,"item":"Pão","tax_category":"ICMS 7","repair":"price","quantity":"3.0000","unit_price":"3.332","gross":"10.00","discount":"0.00","surcharge":"0.00","total":"10.00"}]}

### Discounts, coupons and freight
A line may have a `discount`, which is already taken off its `total`. A sale may have a `coupon` and
`freight`, which are in no line's `total`. `paid` has to be the lines' totals, less the coupon, plus the
freight. The sale is reported if it isn't, if the coupon exceeds those totals, if freight is above 0 and
every total is 0, or if one of these amounts doesn't fit the amount's field.

The coupon and the freight are each shared in proportion to the lines' totals, first between tax
categories and then between each category's lines. Shares are rounded down to a cent, which is the
amount field's smallest step. Leftover cents go to the largest remainders, and a tie goes to the first
in the sale. A split shares its line's amounts in the same way, by its two records' gross.

If a sale has any of the three keys, even as 0, its records have `given_discount` and `freight` just
before `total`. The given discount is the line's own plus its share of the coupon. `discount` is that
plus any repair's, and `total` is `gross - discount + surcharge + freight`. Given amounts aren't
repairs, so they need no permission, count toward no limit and don't change the `repair` label. No
repair changes them. But the equations do see them, so one such as `paid = sum(gross)` has to be
rewritten to allow for them.

### Merging repeated scans
    tmp/invoice-fit --profile examples/profile.json --merge examples/repeated_scans.jsonl

That sale has three scans of the same beer, which become one record of 4 × 4.50.

With `--merge`, lines that have exactly the same `item` and `tax_category`, and the same `unit_price` by
value, become one line where the first of them stood. Its quantity, total and own discount are the sums
of theirs. Lines in different tax categories stay apart, since no value may move between categories.

The sale is then fitted as if it had been supplied that way. The coupon and the freight are shared after
merging, and limits apply to a merged line as to any other. Merging isn't a repair and needs no
permission, but a merged line may need a repair that its scans didn't. Either all of a sale's repeats are
merged or none are, and it gets the first of these that's fitted.
1. Merged.
2. As supplied.
3. Merged, without splits.
4. As supplied, without splits.

If none is fitted, the sale is reported exactly as it would be without the option.

`line` still counts the lines as they were supplied. Each record of a merged line has the first of them
there, and then lists them all: `"line":1,"merged_lines":[1,3,4]`. Other records don't have that key.

## The profile
Start from [examples/profile.json](examples/profile.json), which is an illustration and not any tax
authority's rules.

| Key | Meaning |
|-|-|
| `fields` | The `whole_digits` and `decimals` of `quantity`, `unit_price` and `amount`, which is all other money. |
| `record_equations` | What each record has to pass. They can use `quantity`, `unit_price`, `gross`, `discount`, `surcharge`, `given_discount`, `freight` and `total`. An amount that isn't printed is 0. |
| `sale_equations` | Optional. They can use `paid`, and `sum(…)` of anything about a record. `sum(1)` counts records. |
| `repairs.max_price_change` | How far any price may be from the listed one. `{}` keeps every price as it is. |
| `repairs.max_price_decimals` | Optional. Permits extra price digits, up to this many decimals. |
| `repairs.split` | Optional. `true` permits splitting a line between two adjacent prices. |
| `repairs.max_discount`, `repairs.max_surcharge` | Optional. Each permits that adjustment, up to this much on a line. |

A limit is an `amount` plus a `percent` of the listed price, or for an adjustment, of the line's
supplied total. Either can be left out.

An equation compares two sides by `=`, `<`, `<=`, `>` or `>=`. It can use `+ - * /`, parentheses,
`abs(x)`, and `round(x, 2)` (ties go away from zero), `round_even(x, 2)` or `truncate(x, 2)`. The
arithmetic is exact, and an equation that divides by zero fails. For a tolerance, write
`abs(gross - quantity * unit_price) <= 0.01`.

## Which repair is chosen
A line's gross should come to its total plus its own discount. It gets the first of these that's
permitted and passes.
1. The line as it was listed, with extra digits if its price has them.
2. Another price, with the fewest decimals and then the smallest change.
3. A split, with the fewest decimals in its prices and then in its quantities.
4. The smallest discount or surcharge at the listed price, or else at a price next to the exact one.
   With such a new price, fewer price digits come before a smaller adjustment.

If those together break a sale equation, lines get other repairs until it passes, even lines that passed
by themselves. They get other prices if that's enough, then splits too, and finally adjustments. Each line
offers only a few repairs, near its listed or its exact price. The gentlest passing combination has the
fewest lines with an adjustment, and then the fewest splits. That's exact up to 1,000 combinations. With
more, the search may miss the gentlest, or every one that passes. If it finds none, the sale gives up its
splits, and is fitted as it would be with `"split": false`.

The search for a line's split doesn't try everything either. All of these searches assume that `gross`
is `quantity * unit_price`, rounded to some decimals or within a tolerance. So "unfixable" means that no
repair was found, not that none exists.

## How sure this is
It's proved that every printed invoice is right, for the sale and the profile as they were read. It's only
tested that they're read correctly, and that the gentlest repair, or any repair, is found. These two
commands check the proofs and run the tests.

    stet prove --thorough
    stet test --thorough --scripts

### Proved of every invoice
Where lines were merged, these rules are about the merged lines.
- **No value moves.** The records' totals add up to the amount paid. Each line keeps its quantity, item
  and tax category, and its total changes only by its shares of the coupon and the freight. An adjustment
  can change a line's or a category's gross, but not its total.
- **Given amounts are kept.** The given discounts add up to exactly the sale's discounts and coupon, and
  the freight to the sale's freight. Each tax category's share of the coupon, and of the freight, is less
  than a cent from its exact proportion.
- **The equations pass.** Each one, as it was parsed, is true in exact arithmetic. src/meaning.stet says
  what an equation means.
- **Repairs stay within the profile's limits.** Each line has the repair that it's labeled with, though a
  `discount` or a `surcharge` may also have another price.
- **A line is only split if that's permitted.** A split is between adjacent prices, cuts a whole quantity
  only into whole ones, and shares given amounts by gross, to the nearest cent.
- **The printed digits are the values that passed,** and an amount that isn't printed is 0. No number is
  negative or longer than its field, apart from a price's permitted extra digits, which never end in 0.

The fields, the equations and the limits on repairs are checked on every invoice before it's printed.
That check is proved right, and it's proved never to refuse the repairs that were chosen. Its arithmetic
uses the library's unproved greatest common divisor, whose answer is checked on every call.

### Also proved
- **No sale goes missing.** Each line of input that isn't blank gets either one invoice or a report,
  unless input or output fails or a fault in the program stops the run.
- **A sale that already passes is left alone.** If it passes once any coupon and freight are shared, fitting
  accepts it and changes none of its numbers. With `--merge`, scans that each pass may still add up to a
  line that's repaired.
- **Splits and merging never get a sale refused.** Fitting accepts with splits permitted any sale that it
  accepts with them forbidden. With merging, it only refuses a sale that it would refuse anyway, and for
  the same reason.
- **Merging counts every supplied line exactly once,** and `line` and `merged_lines` say where. A merged
  line's quantity, total and own discount are the sums of all the lines that have its item, price and tax
  category. No item's quantity or category's supplied total changes, nor does the sum of the discounts.
  Nothing is merged while merging is off.

### Only tested
| What | How it's tested |
|-|-|
| Sales and profiles are read correctly, and equations are parsed correctly. | Generated equations with known values are parsed, and test/audit.py checks the built program's output with separate arithmetic. |
| A line's gentlest repair is found, with the fewest price digits that would do. | The search is compared with trying every repair on over 60,000 small lines. |
| A short sale's gentlest combination is found. | 18,000 sales of up to four lines, a third of them drawn with given amounts, are compared with every combination of the repairs that were found. 6,000 more are compared with rounding each line up or down. |
| A longer sale is repaired gently. | The tests are only that no line could be gentler by itself, and that small quantities under a rounded sum are fitted by their prices alone. |
| Leftover cents go to the right category, and its share is rightly divided between its lines. | test/audit.py works out every share by itself. |
| The merged sale is used when it should be, and its lines keep their order and any discount of 0. | test/merging.py compares `--merge` with adding up the repeats by hand. |
| The shortcuts for speed skip nothing that would have been chosen. | Each is compared with the work that it saves. |
| The command follows its options, prints each accepted sale's invoice in order, and gives the right reports and exit codes. | The whole command is run on examples. The proofs alone wouldn't catch one that always merged, or that reported every sale. |
| A sale that hits a fault in the program is reported, and the batch goes on. After a fault in a merged sale, it's answered as it was supplied. | A fault is planted. The sharing and the search aren't proved to be free of faults, or to end. |

## How long it takes
| Input | Time |
|-|-|
| 100,000 sales of three lines | about 4 seconds |
| 3,000 weighed lines that need an adjustment, or 1,000 with 10 price decimals | about 0.1 seconds |
| A sale of 990 lines that can't pass a sale equation | about 0.2 seconds, or 1.5 with 10 price decimals |
| The same, if the equation sums quotients | usually up to 3 seconds, and 8 for the slowest that was tried |

Weighed lines are only that quick if the record equations hold `gross` within a fixed amount of
`quantity * unit_price`, by rounding it to the amount's decimals or by a tolerance. Under other equations,
a line with no split to find can take several milliseconds. The time for a sum of quotients grows with at
least the square of the sale's lines.

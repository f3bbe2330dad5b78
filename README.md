# Invoice Field Fitter

`invoice-fit` takes sales whose totals are right, but whose rounded quantities and prices no longer
multiply out. It prints records that fit an electronic invoice's fields, pass its equations and come
to exactly what the customer paid, using the least intrusive repair that it finds.

    stet build -o tmp/invoice-fit
    tmp/invoice-fit --profile examples/profile.json examples/sales.jsonl > tmp/invoices.jsonl

| Sale in the example | Repair | Records |
|-|-|-|
| 2 at 4.50 for 9.00 | `unchanged` | 2 × 4.50 |
| 3.391 at 5.90 for 20.00 | `price` | 3.391 × 5.899 |
| 300 at 0.33 for 100.00 | `split` | 200 × 0.33 and 100 × 0.34 |
| 1 at 19.99 for 19.90 | `discount` | 1 × 19.99, less 0.09 |
| 1 at 5.00 for 50.00 | none is permitted | reported as unfixable |

Invoices go to standard output. Every other sale is reported on standard error, with its input line
and the reason. The exit code is 0 if all were fitted, 1 if any was reported, 2 for a bad profile,
option or file, and 3 if the output couldn't be written.

## Sales and invoices
Give one JSON sale on each line, in a file or on standard input. Every key is required. A number may
be quoted or not, and can have up to 18 digits before its point and 15 after it.

    {"id": "7", "paid": "10.00", "lines": [{"item": "Pão", "tax_category": "ICMS 7", "quantity": "3", "unit_price": "3.33", "total": "10.00"}]}

Each invoice is one line too. In a record, `line` is the sale's line that it came from, and `total` is
`gross - discount + surcharge`.

    {"id":"7","paid":"10.00","records":[{"line":1,"item":"Pão","tax_category":"ICMS 7","repair":"price","quantity":"3.0000","unit_price":"3.332","gross":"10.00","discount":"0.00","surcharge":"0.00","total":"10.00"}]}

## The profile
Start from [examples/profile.json](examples/profile.json), which is an illustration and not any tax
authority's rules.

| Key | Meaning |
|-|-|
| `fields` | The `whole_digits` and `decimals` of `quantity`, `unit_price` and `amount`, which is all other money. |
| `record_equations` | What each record has to pass. They can use `quantity`, `unit_price`, `gross`, `discount`, `surcharge` and `total`. |
| `sale_equations` | Optional. They can use `paid`, and `sum(…)` of anything about a record. `sum(1)` counts records. |
| `repairs.max_price_change` | How far any price may be from the listed one. `{}` keeps every price as it is. |
| `repairs.max_price_decimals` | Optional. Permits extra price digits, up to this many decimals. |
| `repairs.split` | Optional. `true` permits splitting a line between two adjacent prices. |
| `repairs.max_discount`, `repairs.max_surcharge` | Optional. Each permits that adjustment, up to this much on a line. |

A limit is an `amount` plus a `percent` of the listed price, or for an adjustment, of the line's
total. Either can be left out.

An equation compares two sides by `=`, `<`, `<=`, `>` or `>=`. It can use `+ - * /`, parentheses,
`abs(x)`, and `round(x, 2)` (ties go away from zero), `round_even(x, 2)` or `truncate(x, 2)`. The
arithmetic is exact, and an equation that divides by zero fails. For a tolerance, write
`abs(gross - quantity * unit_price) <= 0.01`.

## Which repair is chosen
Each line gets the first of these that's permitted and passes.
1. The line as it was listed, with extra digits if its price has them.
2. Another price, with the fewest decimals and then the smallest change.
3. A split, with the fewest decimals in its prices and then in its quantities.
4. The smallest discount or surcharge at the listed price, or else at a price next to the exact one.

If those together break a sale equation, lines get other repairs until it passes. That search and the
one for splits don't try everything, and all of them assume that `gross` is about
`quantity * unit_price`. So "unfixable" means that no repair was found, not that none exists.

## How sure this is
**Proved,** from the sale as it was read to its invoice's JSON:
- The records' totals add up to the amount paid.
- Each item keeps its total quantity, and each tax category keeps its value.
- The printed digits are exactly the values that were checked.

The arithmetic and rounding that equations are built on are proved exact too.

**Checked on every invoice** before it's printed, with a proof that the check can't be skipped: it
fits the fields, passes every equation and uses only permitted repairs, within their limits.

**Only tested:** reading sales and profiles, parsing and evaluating equations, padding numbers to
their fields, that a split's prices are adjacent, that each sale's JSON is printed or else the sale is
reported, and that the gentlest repair is found. One test compares the search with trying every repair
on 40,000 small lines, and test/audit.py checks the built program's output with separate arithmetic.

100,000 sales of three lines take about 3 seconds. A long sale that can't pass a sale equation is
slower: 0.2 seconds for 990 lines, or over 20 if the equation sums a quotient.

# Reviews

## 2027-01-08, at d8dd51b
One bug, which is about speed. No run lost a sale, panicked, or printed an invoice that was found not to
add up. "The example" is examples/profile.json.

### Bug: a batch of weighed lines takes minutes where seconds would do
Give this sale 30,000 times under the example:

    {"id": "1", "paid": "6.99", "lines": [{"item": "A", "tax_category": "T", "quantity": "0.35", "unit_price": "19.90", "total": "6.99"}]}

It's a weight that was rounded, so the total is two or three cents off, which is the job that SPEC.md
describes. The batch should take a second or two: README.md gives about 4 seconds for 100,000 sales of
three lines, and names only long sales as slower. The program gave the right invoices, each with a
surcharge of 0.02, but took 222 seconds.

| Batch | `max_price_decimals` | Time | With `"split": false` |
|-|-|-|-|
| That sale 30,000 times | 3, as in the example | 222 s | 1.1 s, with identical output |
| That sale 10,000 times | 10 | 328 s | 0.9 s, with identical output |
| 10,000 random sales of three weighed lines | 3 | 28 s | 1.2 s, with as many fitted |
| The same | 10 | 108 s | 2.9 s, with as many fitted |

The random lines weigh 0.100 to 1.500, at 1.99 to 39.99. Each total is from the true weight, and the
quantity is that weight rounded to two decimals. It's also slow to report a line: under
`gross = quantity * unit_price` with 10 price decimals, each 3.391 at 5.90 for 20.00 takes 55 ms.
On the same machine, 100,000 sales of three lines that need at most another price took 7 s.

### For the owner to decide
README.md, NOTES.md or the tests allow each of these, but they could hurt a user. Each was run under the
example, with only the changes that are given.
1. **Should merging hide a wrong scan?** Two scans of one item, 1 at 5.00 for 0.00 and 1 at 5.00 for
   10.00, are reported without `--merge`. With it, they're 2 × 5.00, `unchanged`. The other way round,
   twelve scans of 0.25 at 9.98 for 2.50 pass as they are, but merge into 3 × 9.999.
2. **Should one item stop all of a sale's merging?** 1,000 scans of 1 at 4.50, with 40 of another item
   that are each 0.1 at 4.95 for 0.50, are reported for `sum(1) <= 990` even with `--merge`. Merging just
   the first item gives 41 records that pass. The report doesn't name the item that was in the way.
3. **May a category's gross move?** Use `abs(gross - quantity * unit_price) <= 0.01`, the sale equation
   `paid = sum(gross)` and no price changes. 1 at 5.00 for 4.98 gets a discount of 0.01. To cancel it,
   1.5 at 3.33 for 5.00, which is in another category and passed by itself, gets a gross of 4.99 and a
   surcharge. The totals are kept, as rule 3 asks, but a tax on gross would change.
4. **Should permitting splits ever cost a sale its invoice?** Use that same tolerance, and the sale
   equations `sum(gross) = round(sum(quantity * unit_price), 2)` and `sum(1) <= 6`. This sale is
   reported, but is fitted with `"split": false`: 11 at 14.36 for 157.96, 300 at 8.46 for 2538.21, 300 at
   8.30 for 2490.57, 300 at 8.10 for 2429.16, 0.537 at 14.83 for 7.96, and 1.365 at 5.40 for 7.37. With 50
   lines and a limit of 50, that happened to 10 of the 63 random sales that fit without splits.
5. **Should fewer price digits come before a smaller adjustment?** 43 at 1.00 for 43.49 becomes 1.01 with
   a surcharge of 0.06, though 1.011 needs only 0.02. The tests expect that order, but README.md just says
   "the smallest discount or surcharge".
6. **Do these missed repairs matter?** Under `abs(gross - round(quantity * unit_price, 2)) <= 0.01`, 9.7
   at 0.13 for 1.38 gets a new price and a surcharge, though 0.5 × 0.13 for 0.08 and 9.2 × 0.14 for 1.30
   pass. A split was missed on 128 of 10,000 random lines. Under `gross = quantity * unit_price`, 0.2 at
   46.38 for 9.31 is reported, though 46.40 with a surcharge of 0.03 passes (158 of 10,000).

### What else was tried
- The owner's 16 cases, which all match.
- 15,000 sales at the edges of their fields, with discounts, coupons and freight, under 500 random
  profiles. They passed test/audit.py's checks, and `--merge` agreed with merging by hand.
- 10,000 lines under six record equations, with and without splits, against trying every repair.
- Sales of 3 to 60 lines under eight sets of sale equations, with more and fewer repairs permitted.
- The record limit at 990 and 991, a sale of 50,000 lines, and an item name of 300 MB.
- A byte-order mark, CR LF, UTF-16, Latin-1, control characters, repeated keys, `null`, deep nesting,
  oddly written numbers, a file cut short, the program's own output, and a full or closed output.

## 2027-01-08, a second review, at fc06102
Two more bugs: one of speed, and one in which repair is chosen. Each needs a sale equation that the
example doesn't have. No run panicked. Every profile below is the example, with only the changes given.

### Bug: one sale of 990 lines takes over five minutes to report
Set `max_price_decimals` to 10, and add the sale equation `sum(quantity) = sum(gross / unit_price)`.
Give one sale of 990 lines. For i from 0 to 989, the quantity is 0.100 + 0.003 × i, the price is
1.99 + 0.07 × i, and the total is their product, rounded half up to a cent. `paid` is the totals' sum.

It should be answered in seconds. README.md gives about 1 second for just this case, a sale of 990 lines
that can't pass an equation that sums a quotient. The program reported it after 332 seconds, and a sale
of 990 random weighed lines after 415. Unlike the bug above, it's still slow with `"split": false`.

| Change from that input | Time |
|-|-|
| None | 332 s |
| `"split": false` | 259 s |
| Only the first 100, 250 or 500 lines | 0.9 s, 15 s, 83 s |
| 3 price decimals | 2.5 s |
| `sum(quantity * unit_price) = sum(gross)` as the equation, which is also reported | 3.4 s |
| `sum(quantity) = round(sum(gross / unit_price), 4)` as the equation, which is fitted | 1.0 s |

### Bug: a sale gets two discounts where one discount and a new price would do
Use the record equation `abs(gross - quantity * unit_price) <= 0.01` and `"split": false`, and add the sale
equation `sum(gross) = round(sum(quantity * unit_price), 2)`. Give these lines, with 196.59 paid:

| Line | The program's answer | A gentler one that passes |
|-|-|-|
| 0.747 at 13.97 for 10.43 | `unchanged` | `price`, 13.96 |
| 0.154 at 5.17 for 0.79 | `discount` of 0.01 | `unchanged` |
| 26 at 7.13 for 185.37 | `discount` of 0.01 | the same |

The last column is right, since the owner settled that "several changed prices are gentler than one
discount" (NOTES.md). It needs no wider search: with `sum(discount) <= 0.01` added, the program prints
that very answer. The sale has under 1,000 combinations, so README.md says that none is overlooked.

It also happens with the example's own record equation and splits, and just that sale equation added.
0.302 at 4.36 for 1.31, 0.323 at 3.13 for 1.01, 0.383 at 6.16 for 2.35 and 0.167 at 2.26 for 0.37 get
discounts on the last two lines, though prices of 4.35, 3.12 and 6.148 need only the last one. Of 1,500
random sales of four weighed lines with truncated totals, 105 got several adjustments under that profile,
and at least 43 of those needed only one.

### For the owner to decide
7. **May a discount exceed its record's gross?** 0.35 at 19.90 for 6.99, with a coupon of 6.99, gets a
   gross of 6.97, a discount of 6.99 and a surcharge of 0.02. It adds up, but a validator may refuse it.
   With the record equation `discount <= gross`, the sale is reported.
8. **May a split make a record worth nothing?** 1.7 at 0.39 for 0.64 becomes 1.69 × 0.38 for 0.64 and
   0.01 × 0.39 for 0.00. With the record equation `gross > 0`, it's split into 0.63 and 0.01.
9. **Should a refund's report give its sale's id?** A quantity of -1 on the second line is reported by
   input line alone, as `lines[1].quantity`. An unfixable sale's report has the id, and calls that same
   line `line 2`, so staff could look at the wrong one.
10. **Should sales added to the file during a run get a warning?** 5,000 were appended while 300,000
    were being read. They were neither printed nor reported, and the exit code was 0.

### What else was tried
- Input and output that stall for two minutes, non-blocking pipes, and INT, TERM and HUP during a batch.
- A file that's replaced, emptied, overwritten or removed while it's read, one reached through a link,
  and output appended to the input. Repeated, empty and extra arguments.
- 2.8 million sales in one run, in under 3 MB of memory. `--merge` with a coupon and freight on 200,000
  lines, with as many prices or tax categories.
- 72,000 lines built from a known split, under `round`, `round_even` and `truncate`. Each got a split or
  something gentler.
- Six other spellings of two record equations, which gave the same invoices for 600 sales, and 36 odd or
  malformed equations.
- 27,600 sales under a rounded sum, forwards and backwards. The order never changed whether a sale was
  fitted, or how intrusive a kind of repair it needed.

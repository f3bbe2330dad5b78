# Notes

## Open questions
- Should a merged sale that's only fitted without splits be preferred to the sale as it was supplied?
  Staff who add up the scans by hand get that invoice, but it can have more adjusted lines, and the ticket
  says that no fitted sale may gain any. For now, the sale as it was supplied comes first.

## Rules that must always hold
1. The invoice charges exactly what the customer paid. Its given discounts add up to exactly the sale's
   discounts and coupon, and its freight to exactly the sale's freight.
2. The customer gets exactly the quantity that was sold, of every item.
3. No repair moves value between lines, and neither a repair nor merging moves any between tax
   categories. A category's value is its records' total, not their gross. Its share of the coupon, and of
   the freight, is less than a cent from its exact proportion, whatever repairs are made. A cent is the
   amount field's smallest step.
4. Every record fits the profile's fields and passes its equations, using only the printed digits.
   No amount is negative.
5. Only the repairs that the profile permits are used, and only as far as it permits.
6. No line gets a more intrusive repair when a gentler one was found that works. Nor does a sale get
   a split or an adjustment where it was found to pass with an earlier kind of repair.
7. No sale goes missing: each is either printed whole or reported.
8. Nothing is merged without `--merge`. A sale that's fitted without it is also fitted with it.
9. Every supplied line is counted exactly once on its invoice, by itself or in one merged line.
10. A sale that's fitted with splits forbidden is also fitted with them permitted.
11. If its lines' own gentlest repairs pass together, a sale gets exactly those.
12. Where the repairs that its lines offer make up to 1,000 combinations, a sale gets a passing one with
    the fewest adjusted lines, and then the fewest splits.

## Other rules
- Every line comes with its own total, which has its own discount taken off, and no coupon or freight.
- A sale is reported unless the amount paid is its lines' totals, less the coupon, plus the freight. So
  is one whose coupon exceeds those totals, or that has freight above 0 when every total is 0.
- The coupon and the freight are each shared by the supplied totals, between tax categories and then
  between each one's lines. Shares are rounded down, and leftover cents go to the largest remainders.
  A tie goes to the first in the sale. A category stands where its first line does, even a free one.
- A line's given discount is its own plus its share of the coupon. A split shares that, and the line's
  freight, by its records' gross, with the same rounding.
- Given amounts aren't repairs, and no repair changes them. Repairs aim at a gross of the supplied total
  plus the line's own discount, and an adjustment's percent limit is of the supplied total.
- A gross that's too long for its field may still be split or given a surcharge. If it has more than 18
  whole digits, which no number may, the sale is reported.
- The profile says how far a repair may go.
- Several changed prices are gentler than one discount.
- A line needn't be priced away from its exact price for a sale equation, and the search for one line
  needn't be wider.
- A discount may exceed its record's gross, and a split's record may be worth 0, unless an equation
  forbids it.
- Refunds are reported, like any sale with a negative number or an unknown key. Such a sale is never
  fitted with that part left out.
- A whole quantity is only split into whole quantities, even if it's written as `3.000`, since it may
  count things that can't be cut.
- A line becomes at most two records, with the lower price first, and a split gets no adjustment as a
  repair.
- A quantity, a total or a given amount that doesn't fit its field is never rounded. The sale is reported.
- A quantity has to be more than 0. A price or a total may be 0, unless an equation forbids it.
- Text is never altered. A sale that isn't UTF-8, or has an escape for half a character, is reported.
- A report names the first problem in a sale, and there may be more. A bad line comes before a missing
  or unreadable id. An id can't be read if it's given twice, or if the sale isn't JSON.
- Sales that are added to a file after a run opens it aren't read.
- A line that passed by itself may still be repaired, if a sale equation needs that.
- Invoices keep the order of their sales. Ids aren't checked for repeats, and blank lines are skipped.
- A number is padded to its field's decimals. A price gets only the extra digits that it needs.
- A sale that hits a fault in the program is reported by its input line, like any other that isn't
  fitted, so the exit code is 1.
- With `--merge`, lines with exactly the same item and tax category, and the same price by value, become
  one line where the first stood. Its quantity, total and own discount are the sums of theirs.
- Lines of different tax categories are never merged. Merging may hide scans whose errors cancel.
- A merged sale is fitted as if it had been supplied that way, so the rules about a line, such as rule 6,
  apply to the merged line and not to its scans. Only the sums have to fit their fields, and the summed
  quantity decides whether a split has to be into whole ones.
- If any scan has a `discount`, even of 0, so does its merged line.
- Merging is all or nothing. If the merged sale can't be fitted, none of its lines are merged, and it's
  answered exactly as without the option. That includes a sum that's too long for any number, and a fault
  in the program.

# Notes

## Rules that must always hold
1. The invoice charges exactly what the customer paid. Its given discounts add up to exactly the sale's
   discounts and coupon, and its freight to exactly the sale's freight.
2. The customer gets exactly the quantity that was sold, of every item.
3. No repair moves value between lines, and neither a repair nor merging moves any between tax
   categories. A category's value is its records' total, not their gross. Its share of the coupon, and of
   the freight, is less than a cent from its exact proportion, whatever repairs are made. A cent is the
   amount field's smallest step.
4. Every record fits the profile's fields and passes its equations, using only the printed digits.
   No amount is negative.
5. Only the repairs that the profile permits are used, and only as far as it permits.
6. Neither a line nor a sale gets a more intrusive repair where a gentler one was found to pass. If its
   lines' own gentlest repairs pass together, a sale gets exactly those. Where the repairs that its lines
   offer make up to 1,000 combinations, it gets a passing one with the fewest adjusted lines, and then the
   fewest splits, however many prices that changes.
7. No sale goes missing: each is either printed whole or reported.
8. Every supplied line is counted exactly once on its invoice: by itself or, only with `--merge`, in one
   merged line.
9. Neither `--merge` nor permitting splits costs a sale its invoice. A sale that's fitted without one of
   them is also fitted with it.

## Other rules
These are the ones that neither SPEC.md nor README.md gives.

### Reading and reporting
- A quantity has to be more than 0. A price or a total may be 0, unless an equation forbids it.
- Refunds are reported, like any sale with a negative number or an unknown key. Such a sale is never
  fitted with that part left out.
- A quantity or a total that doesn't fit its field is never rounded. The sale is reported.
- Text is never altered. A sale that isn't UTF-8, or has an escape for half a character, is reported.
- A report names the first problem in a sale, and there may be more. A bad line comes before a missing
  or unreadable id. An id can't be read if it's given twice, or if the sale isn't JSON.
- Ids aren't checked for repeats.
- Sales that are added to a file after a run opens it aren't read.

### Sharing and repairs
- In a tie for a leftover cent, a tax category stands where its first line does, even a free one.
- A gross that's too long for its field may still be split or given a surcharge. If it has more than 18
  whole digits, which no number may, the sale is reported.
- A quantity such as `3.000` counts as whole, so it's only split into whole quantities.
- A split's lower price comes first, and neither of its records gets an adjustment as a repair.
- A discount may exceed its record's gross, and a split's record may be worth 0, unless an equation
  forbids it.

### Merging
- The rules about a line, such as rule 6, apply to a merged line and not to its scans. Only the sums have
  to fit their fields, and the summed quantity decides whether a split has to be into whole ones. So
  merging may hide scans whose errors cancel.
- If any scan has a `discount`, even of 0, so does its merged line.
- If a sum is too long for any number, or the merged sale hits a fault in the program, the sale is
  answered exactly as without `--merge`.

# Notes

## Open questions
SPEC.md is a short brief. These are the answers that the program assumes, for the owner to confirm.

- **Does every line come with its own total?** We assume so. If the lines don't add up to the amount
  paid, the sale is reported, since nothing says which tax category the difference belongs to.
- **May value move between two lines of one tax category?** We assume not. Each line keeps its own
  total and its own quantity, which is stricter than the brief asks.
- **Is a tax category's value its total, after discounts and surcharges?** We assume so. If tax is
  charged on `gross`, an adjustment changes the taxed value, and under `paid = sum(gross)` a discount
  in one category can cancel a surcharge in another. The profile then has to forbid adjustments.
- **Are several changed prices gentler than one discount?** We assume so, from the brief's order. The
  alternative is to touch the fewest lines.
- **May a line be priced away from its exact price, just to pass a sale equation?** We assume not.
  Under `paid = round(sum(quantity * unit_price), 2)` with prices in cents, 1 at 1.52 for 1.52 and 5 at
  1.51 for 7.56 are reported, though the first at 1.53 less 0.01 would make up for the second.
- **How far may a repair go?** The brief gives no limit, and without one a mistyped total would be
  "repaired" into a wrong price. So the profile has to say.
- **Do sales arrive with discounts of their own, or as refunds?** We assume not. A sale with an
  unknown key or a negative number is reported, and is never fitted with that part left out.

## Rules that must always hold
1. The invoice charges exactly what the customer paid.
2. The customer gets exactly the quantity that was sold, of every item.
3. No value moves from one tax category to another.
4. Every record fits the profile's fields and passes its equations, using only the printed digits.
5. Only the repairs that the profile permits are used, and only as far as it permits.
6. No line gets a more intrusive repair when a gentler one was found that works. Nor does a sale get
   a split or an adjustment where it was found to pass with an earlier kind of repair.
7. No sale goes missing: each is either printed whole or reported.

## Other rules
- A whole quantity is only split into whole quantities, even if it's written as `3.000`, since it may
  count things that can't be cut.
- A line becomes at most two records, with the lower price first, and a split has no adjustment.
- A quantity or a total that doesn't fit its field is never rounded. The sale is reported.
- A quantity has to be more than 0. A price or a total may be 0, unless an equation forbids it.
- Text is never altered. A sale that isn't UTF-8, or has an escape for half a character, is reported.
- A report names the first problem in a sale, and there may be more.
- A line that passed by itself may still be repaired, if a sale equation needs that.
- Invoices keep the order of their sales. Ids aren't checked for repeats, and blank lines are skipped.
- A number is padded to its field's decimals. A price gets only the extra digits that it needs.
- A sale that hits a fault in the program is reported by its input line, like any other that isn't
  fitted, so the exit code is 1.

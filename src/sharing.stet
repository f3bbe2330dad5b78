// Shares a sale's coupon and freight between its tax categories, and then between their lines.
import ./apportion { Weight }
import ./number { Decimals, Number }
import ./sale { Line, Sale }

// Returns the sale with each line's shares filled in. `decimals` are those of the amount's field.
pub fn share(sale: Sale, decimals: Decimals) -> Sale {
  coupons = line_shares(sale.coupon else 0, sale.lines, decimals)
  freights = line_shares(sale.freight else 0, sale.lines, decimals)
  lines = List.filled_by(sale.lines.size, at => Line {
    ..sale.lines[at],
    coupon_share: coupons[at],
    freight_share: freights[at],
  })

  Sale { ..sale, lines }
}

fn line_shares(amount: Number, lines: [Line], decimals: Decimals) -> List<Number> {
  var shares: List<Number> = List.filled(lines.size, 0)
  if amount == 0 { return shares }

  // Each category is the positions of its lines. They're in order of appearance, which settles
  // ties.
  categories = List.filled_by(lines.size, at => at).group_by(at => lines[at].tax_category).values()
  totals: List<Weight> = categories.map(members => members.sum(at => lines[at].total))
  for category, category_share in apportion.by_weight(amount, totals, decimals) {
    members = categories[category]
    parts =
      apportion.by_weight(category_share, members.map(at => Weight(lines[at].total)), decimals)
    for member, at in members { shares[at] += parts[member] }
  }

  shares
}

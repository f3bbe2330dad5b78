// Shares a sale's coupon and freight between its tax categories, and then between their lines.
import ./apportion { Weight }
import ./number { Decimals, Number }
import ./sale { Line, Sale }

// Whether the shares add up exactly, and each category's is less than a cent from its proportion.
pub spec fn is_fair(sale: Sale, decimals: Decimals) -> Bool {
  (lines, coupon, freight) = (sale.lines, sale.coupon else 0, sale.freight else 0)
  lines.sum(line => line.coupon_share) == coupon
    and lines.sum(line => line.freight_share) == freight
    and every category: Text {
      is_proportional(coupon_of(lines, category), coupon, lines, category, decimals)
        and is_proportional(freight_of(lines, category), freight, lines, category, decimals)
    }
}

// Whether a category's part of an amount is less than a cent from its exact proportion.
pub spec fn is_proportional(
  part: Int,
  amount: Int,
  lines: [Line],
  category: Text,
  decimals: Decimals,
) -> Bool {
  whole = lines.sum(line => line.total)
  apportion.is_near(part, amount, total_of(lines, category), whole, number.step(decimals))
}

spec fn total_of(lines: [Line], category: Text) -> Int {
  lines.sum(line => if line.tax_category == category { line.total } else { 0 })
}

pub spec fn coupon_of(lines: [Line], category: Text) -> Int {
  lines.sum(line => if line.tax_category == category { line.coupon_share } else { 0 })
}

pub spec fn freight_of(lines: [Line], category: Text) -> Int {
  lines.sum(line => if line.tax_category == category { line.freight_share } else { 0 })
}

spec fn share_of(shares: [Number], lines: [Line], category: Text) -> Int {
  range_list(0, min(lines.size, shares.size))
    .sum(at => if lines[at].tax_category == category { shares[at] } else { 0 })
}

// Returns the sale with each line's shares filled in. `decimals` are those of the amount's field.
pub fn share(sale: Sale, decimals: Decimals) -> Sale {
  claim is_fair(result, decimals)

  // Nothing else changes.
  claim result == Sale { ..sale, lines: result.lines } and result.lines.size == sale.lines.size
  claim every at, line in result.lines {
    line == Line {
      ..sale.lines[at],
      coupon_share: line.coupon_share,
      freight_share: line.freight_share,
    }
  }

  claim result.amount_due() == sale.amount_due()

  coupons = line_shares(sale.coupon else 0, sale.lines, decimals)
  freights = line_shares(sale.freight else 0, sale.lines, decimals)
  lines = List.filled_by(sale.lines.size, at => Line {
    ..sale.lines[at],
    coupon_share: coupons[at],
    freight_share: freights[at],
  })

  prove lines.sum(line => line.total) == sale.lines.sum(line => line.total)
  prove every category: Text { total_of(lines, category) == total_of(sale.lines, category) }

  Sale { ..sale, lines }
}

fn line_shares(amount: Number, lines: [Line], decimals: Decimals) -> List<Number> {
  claim result.size == lines.size and result.sum() == amount
  claim every name: Text {
    is_proportional(share_of(result, lines, name), amount, lines, name, decimals)
  }

  var shares: List<Number> = List.filled(lines.size, 0)
  if amount == 0 { return shares }

  categories = categories_of(lines)
  parts = apportion.by_weight(amount, categories.map(category => category.total), decimals)
  for at, category in categories {
    invariant every done in 0..at {
      share_of(shares, lines, categories[done].name) == parts[done]
    }

    invariant every name: Text {
      share_of(shares, lines, name) == 0 or any done in 0..at { categories[done].name == name }
    }

    category.hand_out(parts[at], lines, decimals, edit shares)
  }

  spec whole = lines.sum(line => line.total)
  prove categories.map(category => category.total).sum() == whole

  // This shows that `whole` is above 0, which the claim needs for a name that no line has.
  prove parts.size > 0
    and apportion.is_near(parts[0], amount, categories[0].total, whole, number.step(decimals))
  shares
}

// `members` are the positions of its lines.
type Category { name: Text, members: List<Int> = [], total: Weight = 0 }

spec fn Category.is_in(self, lines: [Line]) -> Bool {
  every at in @members { 0 <= at < lines.size and lines[at].tax_category == @name }
}

// They're in the order in which they first appear, which settles ties.
fn categories_of(lines: [Line]) -> List<Category> {
  claim every category in result { category.is_in(lines) }
  claim every category in result { category.total == total_of(lines, category.name) }
  claim result.all_distinct(category => category.name)
  claim every name: Text {
    total_of(lines, name) == 0 or any category in result { category.name == name }
  }

  claim result.sum(category => category.total) == lines.sum(line => line.total)

  var categories = Map<Text, Category>()
  for at, line in lines {
    invariant categories.values().sum(category => category.total)
      == lines[..at].sum(each => each.total)
    invariant every name: Text { categories.has(name) or total_of(lines[..at], name) == 0 }
    invariant every name, category in categories {
      category.name == name
        and category.is_in(lines)
        and category.total == total_of(lines[..at], name)
    }

    edit category =
      categories.get_or_insert(line.tax_category, Category { name: line.tax_category })
    category.members.push(at)
    category.total += line.total
  }

  categories.values()
}

// Adds the category's part of an amount to the shares of its lines.
fn Category.hand_out(
  self,
  part: Number,
  lines: [Line],
  decimals: Decimals,
  edit shares: List<Number>,
) {
  proved require @is_in(lines), shares.size == lines.size

  claim shares.size == lines.size and shares.sum() == (old shares).sum() + part
  claim every name: Text {
    share_of(shares, lines, name)
      == share_of(old shares, lines, name) + if name == @name { part } else { 0 }
  }

  parts = apportion.by_weight(part, @members.map(at => Weight(lines[at].total)), decimals)
  for member, at in @members {
    invariant every name: Text {
      share_of(shares, lines, name)
        == share_of(old shares, lines, name) + if name == @name { parts[..member].sum() } else { 0 }
    }

    spec before = shares
    shares[at] += parts[member]
    prove every name: Text {
      share_of(shares, lines, name)
        == share_of(before, lines, name) + if name == @name { parts[member] } else { 0 }
    } by {
      share_is_replaced(before, lines, name, at, shares[at])
    }
  }
}

proof fn share_is_replaced(shares: [Number], lines: [Line], name: Text, at: Int, share: Number) {
  require 0 <= at < lines.size, shares.size == lines.size
  claim share_of(shares.with_item_at(at, share), lines, name)
    == share_of(shares, lines, name)
      + if lines[at].tax_category == name { share - shares[at] } else { 0 }
}

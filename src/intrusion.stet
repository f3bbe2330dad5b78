// The order of repairs. A line or a sale gets the least intrusive one that's found to pass, and
// every comparison of two repairs comes from the table here.
import ./number { Decimals }

// What a plan does to its line. The gentlest comes first.
pub table Kind              | stage: Stage {
  listed_price              | :prices
  new_price                 | :prices
  split                     | :splits
  adjustment                | :adjustments
  adjustment_with_new_price | :adjustments
}

// A sale that breaks a sale equation is allowed these one after another. An adjustment is a
// discount or a surcharge.
pub type Stage = prices | splits | adjustments

pub fn Stage.is_after(self, other: Stage) -> Bool { Int(self) > Int(other) }

// Orders plans, even those of different lines, by these fields in turn. Lower is gentler.
pub type Intrusion {
  row: Int,                      // of its kind, in the table
  new_price_decimals: Decimals,  // 0 at the listed price
  change: i128,                  // the size of the adjustment, or else of the change in price
}

Intrusion is Ordered

pub fn Intrusion.new(kind: Kind, new_price_decimals: Decimals, change: i128) -> Intrusion {
  Intrusion { row: Int(kind), new_price_decimals, change }
}

// Orders the combinations of plans for a whole sale, by these fields in turn. Lighter is gentler,
// and prices weigh nothing.
pub data Weight { adjusted_lines: Int = 0, split_lines: Int = 0 }

Weight is Ordered

pub fn Weight.plus(self, kind: Kind) -> Weight { @with_more(kind, 1) }
pub fn Weight.minus(self, kind: Kind) -> Weight { @with_more(kind, -1) }

fn Weight.with_more(self, kind: Kind, lines: Int) -> Weight {
  match kind.stage {
    :prices => self
    :splits => Weight { ..self, split_lines: @split_lines + lines }
    :adjustments => Weight { ..self, adjusted_lines: @adjusted_lines + lines }
  }
}

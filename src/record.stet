// The numbers in one record of an invoice.
import ./fraction { Fraction }
import ./number { Number }

pub type Record {
  pub readonly quantity: Number,
  pub readonly unit_price: Number,
  pub readonly gross: Number,  // what the record says that quantity times price comes to
  pub readonly discount: Number,
  pub readonly surcharge: Number,
  pub readonly total: Number,  // what the customer paid for it
}
  claim @total == @gross - @discount + @surcharge
  claim @discount == 0 or @surcharge == 0

// Any difference between `gross` and `total` becomes an explicit discount or surcharge.
pub fn Record.new(quantity: Number, unit_price: Number, gross: Number, total: Number) -> Record {
  discount = max(gross - total, 0)
  surcharge = max(total - gross, 0)
  Record { quantity, unit_price, gross, discount, surcharge, total }
}

pub fn Record.rounding_error(self) -> Fraction {
  Fraction.of(@quantity).times(Fraction.of(@unit_price)).minus(Fraction.of(@gross)).abs()
}

// The names that an equation can use, in the order of `inputs`.
pub const input_names: [Str; 6] = [
  "quantity", "unit_price", "gross", "discount", "surcharge", "total",
]

pub fn Record.inputs(self) -> List<Fraction> {
  [@quantity, @unit_price, @gross, @discount, @surcharge, @total].map(value => Fraction.of(value))
}

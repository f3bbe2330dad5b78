// The numbers in one record of an invoice.
import ./fraction { Fraction }
import ./number { Number }
import ./ratio { Ratio }

pub type Record {
  pub readonly quantity: Number,
  pub readonly unit_price: Number,
  pub readonly gross: Number,  // what the record says that quantity times price comes to
  pub readonly discount: Number,
  pub readonly surcharge: Number,
  pub readonly total: Number,  // what the customer paid for it
}
  claim @total == @gross - @discount + @surcharge
  claim @discount == 0 or @surcharge == 0

// Any difference between `gross` and `total` becomes an explicit discount or surcharge.
pub fn Record.new(quantity: Number, unit_price: Number, gross: Number, total: Number) -> Record {
  discount = max(gross - total, 0)
  surcharge = max(total - gross, 0)
  Record { quantity, unit_price, gross, discount, surcharge, total }
}

pub fn Record.rounding_error(self) -> Fraction {
  Fraction.of(@quantity).times(Fraction.of(@unit_price)).minus(Fraction.of(@gross)).abs()
}

// The names that an equation can use, in the order of `inputs`.
pub const input_names: [Str; 6] = [
  "quantity", "unit_price", "gross", "discount", "surcharge", "total",
]

// What each of those names stands for.
pub spec fn Record.values(self) -> [Ratio] {
  input_names.map(name => ratio.of(@named(name), number.one))
}

spec fn Record.named(self, name: Str) -> Int {
  match name {
    "quantity" => @quantity
    "unit_price" => @unit_price
    "gross" => @gross
    "discount" => @discount
    "surcharge" => @surcharge
    "total" => @total
    else => 0
  }
}

pub fn Record.inputs(self) -> List<Fraction> {
  claim fraction.exact_list(result) == @values()

  [@quantity, @unit_price, @gross, @discount, @surcharge, @total].map(value => Fraction.of(value))
}

// The numbers in one record of an invoice.
import ./fraction { Fraction }
import ./number { Number }
import ./ratio { Ratio }

// What a record has to come to. A repair may miss the gross, but never changes the given amounts.
pub data Target { gross: Number, given_discount: Number = 0, freight: Number = 0 }
  where given_discount <= gross and gross - given_discount + freight < number.limit

// Returns none if no Target has these amounts.
pub spec fn target_of(gross: Int, given_discount: Int, freight: Int) -> Target? {
  if not (0 <= given_discount <= gross < number.limit) { return none }
  if freight < 0 or gross - given_discount + freight >= number.limit { return none }
  Target { gross, given_discount, freight }
}

pub fn Target.without(self, part: Target) -> Target {
  Target {
    gross: @gross - part.gross,
    given_discount: @given_discount - part.given_discount,
    freight: @freight - part.freight,
  }
}

pub type Record {
  pub readonly quantity: Number,
  pub readonly unit_price: Number,
  pub readonly gross: Number,     // what the record says that quantity times price comes to
  pub readonly discount: Number,  // the given one plus any repair's
  pub readonly surcharge: Number,
  pub readonly given_discount: Number,
  pub readonly freight: Number,
  pub readonly total: Number,  // what the customer paid for it
}
  claim @total == @gross - @discount + @surcharge + @freight
  claim @discount >= @given_discount
  claim @discount == @given_discount or @surcharge == 0

// Any difference between `gross` and the target's becomes an explicit discount or surcharge.
pub fn Record.new(quantity: Number, unit_price: Number, gross: Number, target: Target) -> Record {
  claim (result.quantity, result.unit_price, result.gross) == (quantity, unit_price, gross)
  claim (result.given_discount, result.freight) == (target.given_discount, target.freight)

  Record {
    quantity,
    unit_price,
    gross,
    discount: target.given_discount + max(gross - target.gross, 0),
    surcharge: max(target.gross - gross, 0),
    given_discount: target.given_discount,
    freight: target.freight,
    total: target.gross - target.given_discount + target.freight,
  }
}

pub fn Record.rounding_error(self) -> Fraction {
  Fraction.of(@quantity).times(Fraction.of(@unit_price)).minus(Fraction.of(@gross)).abs()
}

// The names that an equation can use, in the order of `inputs`.
pub const input_names: [Str; 8] = [
  "quantity", "unit_price", "gross", "discount", "surcharge", "given_discount", "freight", "total",
]

// What each of those names stands for.
pub spec fn Record.values(self) -> [Ratio] {
  input_names.map(name => ratio.of(@named(name), number.one))
}

spec fn Record.named(self, name: Str) -> Int {
  match name {
    "quantity" => @quantity
    "unit_price" => @unit_price
    "gross" => @gross
    "discount" => @discount
    "surcharge" => @surcharge
    "given_discount" => @given_discount
    "freight" => @freight
    "total" => @total
    else => 0
  }
}

pub fn Record.inputs(self) -> List<Fraction> {
  claim fraction.exact_list(result) == @values()

  [@quantity, @unit_price, @gross, @discount, @surcharge, @given_discount, @freight, @total].map(
    value => Fraction.of(value)
  )
}

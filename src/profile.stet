// What an invoice format accepts: the lengths of its fields, and its equations.
import json
import scan
import ./equation { Equation, Tolerance }
import ./fraction { Fraction }
import ./number { Decimals, Number, WholeDigits }
import ./ratio
import ./record { Record }
import ./repairs { Repairs }

pub data Field { whole_digits: WholeDigits, decimals: Decimals }

// Whether the value is a count of the field's last place, with no more digits than the field has.
pub spec fn Field.can_hold(self, value: Int) -> Bool {
  scaled = value * 10.power(@decimals)
  scaled % number.one == 0 and scaled / number.one < 10.power(@whole_digits + @decimals)
}

pub fn Field.fits(self, value: Number) -> Bool {
  claim result == @can_hold(value)

  value / number.one < number.power_of_ten(@whole_digits) and value % number.step(@decimals) == 0
}

pub proof fn has_few_digits(field: Field, value: Number) {
  claim if field.can_hold(value) {
    decimal(value / number.one).size <= field.whole_digits
      and number.decimals_needed(value) <= field.decimals
  }

  if field.fits(value) { number.digit_count(value / number.one, field.whole_digits) }
}

pub data Profile {
  quantity: Field,
  unit_price: Field,
  amount: Field,  // for every sum of money other than a price
  record_equations: List<Equation>,
  tolerance: Tolerance?,  // what those allow between a gross and quantity times price
  sale_equations: List<Equation>,
  repairs: Repairs,
} where unit_price.decimals <= repairs.max_price_decimals

// The price's field, with every extra digit that a repair may use.
pub fn Profile.longest_price(self) -> Field {
  Field { ..@unit_price, decimals: @repairs.max_price_decimals }
}

pub fn Profile.without_splits(self) -> Profile {
  Profile { ..self, repairs: Repairs { ..@repairs, split: false } }
}

// The amount's field, and then that field cut to each shorter rounding in the record equations,
// since a gross may only pass with that few decimals.
pub fn Profile.gross_fields(self) -> List<Field> {
  var fields: List<Field> = [@amount]
  for decimals in @record_equations.flat_map(each => each.roundings()) {
    if decimals < @amount.decimals { fields.push_unique(Field { ..@amount, decimals }) }
  }

  fields
}

pub spec fn Profile.can_hold(self, entry: Record) -> Bool {
  price = Field { whole_digits: @unit_price.whole_digits, decimals: @repairs.max_price_decimals }
  @quantity.can_hold(entry.quantity)
    and price.can_hold(entry.unit_price)
    and @amount.can_hold(entry.gross)
    and @amount.can_hold(entry.discount)
    and @amount.can_hold(entry.surcharge)
    and @amount.can_hold(entry.given_discount)
    and @amount.can_hold(entry.freight)
    and @amount.can_hold(entry.total)
}

pub fn Profile.fits(self, entry: Record) -> Bool {
  claim result == @can_hold(entry)

  @quantity.fits(entry.quantity)
    and @longest_price().fits(entry.unit_price)
    and @amount.fits(entry.gross)
    and @amount.fits(entry.discount)
    and @amount.fits(entry.surcharge)
    and @amount.fits(entry.given_discount)
    and @amount.fits(entry.freight)
    and @amount.fits(entry.total)
}

pub fn Profile.broken_equation(self, entry: Record) -> read Equation? {
  inputs = entry.inputs()
  @record_equations.first_where(each => not each.holds(inputs))
}

pub spec fn Profile.is_valid(self, entry: Record) -> Bool {
  @can_hold(entry) and every each in @record_equations { each.is_true(entry.values()) }
}

pub fn Profile.accepts(self, entry: Record) -> Bool {
  claim result == @is_valid(entry)

  @fits(entry) and @broken_equation(entry) is none
}

pub spec fn Profile.is_balanced(self, paid: Number, records: [Record]) -> Bool {
  every each in @sale_equations {
    each.is_true_over([ratio.of(paid, number.one)], records.map(entry => entry.values()))
  }
}

pub fn Profile.broken_sale_equation(self, paid: Number, records: [Record]) -> read Equation? {
  claim (result is none) == @is_balanced(paid, records)

  if @sale_equations.is_empty() { return none }
  rows = records.map(entry => entry.inputs())
  prove fraction.exact_rows(rows) == records.map(entry => entry.values())
  @sale_equations.first_where(each => {
    sums = each.sums(rows) else return true
    not each.holds([Fraction.of(paid)] + sums)
  })
}

// An unknown key is an error, so that a misspelled rule isn't silently left out.
pub fn read(source: [u8]) -> Profile {
  document = json.parse(source)
  document.deny_unknown_names(["fields", "record_equations", "sale_equations", "repairs"])
  fields = document.at("fields")
  fields.deny_unknown_names(["quantity", "unit_price", "amount"])
  unit_price = read_field(fields.at("unit_price"))
  quantity = read_field(fields.at("quantity"))
  amount = read_field(fields.at("amount"))
  record_equations = read_equations(document.at("record_equations"), record.input_names, [])
  Profile {
    quantity,
    unit_price,
    amount,
    record_equations,
    tolerance: equation.tolerance_of(record_equations, record.input_names),
    sale_equations: match document.root().get("sale_equations") {
      some(list) => read_equations(list, ["paid"], record.input_names)
      none => []
    },
    repairs: repairs.read(document.at("repairs"), unit_price.decimals),
  }
}

fn read_field(node: json.Node) -> Field {
  node.deny_unknown_names(["whole_digits", "decimals"])
  Field {
    whole_digits: node.at("whole_digits").int(1, number.max_whole_digits),
    decimals: node.at("decimals").int(0, number.max_decimals),
  }
}

fn read_equations(list: json.Node, names: [Str], summed_names: [Str]) -> List<Equation> {
  list.items().map(node => {
    source = node.text()
    equation.parse(source, names, summed_names) catch cause { fail BadEquation { source, cause } }
  })
}

pub data BadEquation { source: Text, cause: scan.ParseError }

pub BadEquation is Shown {
  fn text(self) -> Text { "in `{@source}`, column {@cause.column}: {@cause.message}" }
}

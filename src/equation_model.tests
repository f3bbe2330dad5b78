// The evaluator is proved, and the parser isn't. So this writes out random equations, working out
// each one's value as it goes, and expects the parsed text to agree.
import random
import ./equation
import ./fraction { Fraction }
import ./interval { Interval }
import ./number
import ./samples { number_of }

// The value is none after a division by zero.
data Written { text: Text, value: Fraction?, precedence: Int }

const sum_level = 0
const product_level = 1
const operand_level = 2

// Only the parentheses that are needed are written.
fn Written.at_level(self, level: Int) -> Text {
  if @precedence < level { "({@text})" } else { @text }
}

// One name starts with another, and the same position means different things inside a sum.
const names: [Str; 3] = ["a", "ab", "b_c"]
const values: [Str; 3] = ["3", "0.125", "2.675"]
const summed_names: [Str; 2] = ["x", "y"]
const constants: [Str; 6] = ["0", "1", "2", "0.5", "0.005", "12.345"]

fn exact(written: Str) -> Fraction { Fraction.of(number_of(written)) }

fn leaf(edit rng: random.Rng) -> Written {
  at = rng.below(3)
  constant = constants[rng.below(constants.size)]

  // The rows are (x, y) = (1, 0.5) and (2, 4).
  sums: [(Str, Str); 3] = [("sum(x)", "3"), ("sum(x * y)", "8.5"), ("sum(y - 1)", "2.5")]
  (text, value) = match rng.below(3) {
    0 => (names[at], values[at])
    1 => sums[at]
    else => (constant, constant)
  }

  Written { text, value: exact(value), precedence: operand_level }
}

fn draw(edit rng: random.Rng, depth: Int) -> Written {
  if depth == 0 or rng.below(5) == 0 { return leaf(edit rng) }
  left = draw(edit rng, depth - 1)
  if rng.below(3) == 0 { return unary(edit rng, left) }

  right = draw(edit rng, depth - 1)
  symbol = ["+", "-", "*", "/"][rng.below(4)]
  level = if symbol is "+" | "-" { sum_level } else { product_level }
  space = if rng.below(2) == 0 { " " } else { "" }
  Written {
    text: "{left.at_level(level)}{space}{symbol}{space}{right.at_level(level + 1)}",
    value: applied(symbol, left.value, right.value),
    precedence: level,
  }
}

fn applied(symbol: Str, left: Fraction?, right: Fraction?) -> Fraction? {
  (x, y) = (try left, try right)
  match symbol {
    "+" => x.plus(y)
    "-" => x.minus(y)
    "*" => x.times(y)
    else => x.divided_by(y)
  }
}

fn unary(edit rng: random.Rng, inner: Written) -> Written {
  decimals = rng.below(4)
  (text, value) = match rng.below(5) {
    0 => ("-{inner.at_level(operand_level)}", inner.value.map(x => x.negated()))
    1 => ("abs({inner.text})", inner.value.map(x => x.abs()))
    2 => ("round({inner.text}, {decimals})", inner.value.map(x => x.rounded(decimals, :half_up)))
    3 => (
      "round_even({inner.text},{decimals})",
      inner.value.map(x => x.rounded(decimals, :half_even)),
    )
    else => ("truncate({inner.text}, {decimals})", inner.value.map(x => x.rounded(decimals, :down)))
  }

  Written { text, value, precedence: operand_level }
}

// The comparisons that are true of the two sides.
fn true_comparisons(left: Written, right: Written) -> List<Str> {
  (some(x), some(y)) = (left.value, right.value) else return []
  match x.compare(y) {
    0 => ["<=", "=", ">="]
    1 => [">=", ">"]
    else => ["<", "<="]
  }
}

fn holds(source: Str) -> Bool {
  parsed = equation.parse(source, names, summed_names)
  rows: List<List<Fraction>> = [[exact("1"), exact("0.5")], [exact("2"), exact("4")]]
  sums = parsed.sums(rows) else panic("no sum divides")
  parsed.holds(values.map(each => exact(each)) + sums)
}

test "a parsed equation means what its text says" (seed: u64) {
  var rng = random.new(seed)
  for _ in 0..20 {
    left = draw(edit rng, 4)

    // A comparison with just anything would hide most wrong values, so try the exact one too.
    for right in [draw(edit rng, 2), nearest_constant(left)] {
      accepted =
        ["<", "<=", "=", ">=", ">"].filter(each => holds("{left.text} {each} {right.text}"))
      expect (left.text, right.text, accepted)
        == (left.text, right.text, true_comparisons(left, right))
    }
  }
}

// The value is at either end of the interval, or inside it.
fn widened(edit rng: random.Rng, value: Fraction) -> Interval {
  widths = ["0", "0", "0.000001", "0.01", "5"]
  (below, above) = (exact(widths[rng.below(widths.size)]), exact(widths[rng.below(widths.size)]))
  Interval { low: value.minus(below), high: value.plus(above) }
}

test "an estimate never calls an equation broken that holds, or overstates its gap" (seed: u64) {
  var rng = random.new(seed)
  rows: List<List<Fraction>> = [[exact("1"), exact("0.5")], [exact("2"), exact("4")]]
  for _ in 0..50 {
    left = draw(edit rng, 3)
    right = if rng.below(2) == 0 { draw(edit rng, 2) } else { nearest_constant(left) }
    source = "{left.text} {["<", "<=", "=", ">=", ">"][rng.below(5)]} {right.text}"
    parsed = equation.parse(source, names, summed_names)
    inputs = values.map(each => exact(each)) + (parsed.sums(rows) else panic("no sum divides"))
    estimates = inputs.map(input => widened(edit rng, input))
    expect (source, parsed.is_surely_broken(estimates) and parsed.holds(inputs)) == (source, false)
    if parsed.least_gap(estimates) is some(least) {
      expect (source, parsed.gap(inputs) is some(gap) and least.compare(gap) <= 0) == (source, true)
    }

    // It isn't just cautious: with exact inputs, it knows.
    if parsed.gap(inputs) is none { continue }
    is_broken = parsed.is_surely_broken(inputs.map(input => Interval.at(input)))
    expect (source, is_broken) == (source, not parsed.holds(inputs))
  }
}

// The value to 15 decimals, or 0 if a constant can't hold it.
fn nearest_constant(written: Written) -> Written {
  value = written.value else exact("0")
  size = value.abs().rounded(15, :down).to_number() else 0
  is_negative = value.compare(exact("0")) < 0
  Written {
    text: "{if is_negative { "-" } else { "" }}{number.text(size)}",
    value: if is_negative { Fraction.of(size).negated() } else { Fraction.of(size) },
    precedence: operand_level,
  }
}

// The profile's validation equations, such as `gross = round(quantity * unit_price, 2)`.
part meaning, estimate, tolerance, proofs/equation

import scan
import ./fraction { Fraction, exact_list, exact_of, exact_rows }
import ./interval { Interval }
import ./number { Decimals, Number }
import ./ratio { Ratio }

pub type Equation {
  pub readonly source: Text,
  left: Expression,
  comparison: Comparison,
  right: Expression,
  // What each `sum(…)` adds up. In `left` and `right`, the sums are inputs that follow the names.
  terms: List<Expression>,
}

type Expression =
  | constant(Fraction)
  | input(Size)
  | negated(Expression)
  | abs(Expression)
  | rounded(Expression, Decimals, Round)
  // `a + b - c` is one chain, so that only parentheses make the tree deeper.
  | chain(Expression, List<(Operator, Expression)>)

table Operator | symbol: Str {
  plus         | "+"
  minus        | "-"
  times        | "*"
  divided_by   | "/"
}

// The parser tries these in order, so `<=` has to come before `<`.
table Comparison | symbol: Str {
  at_most        | "<="
  at_least       | ">="
  less           | "<"
  greater        | ">"
  equal          | "="
}

table RoundingFunction | rounding: Round {
  round                | :half_up
  round_even           | :half_even
  truncate             | :down
}

// `inputs` has a value for each of the names that the equation was parsed with, and then its
// `sums`. An equation that divides by zero doesn't hold.
pub fn Equation.holds(self, inputs: [Fraction]) -> Bool {
  claim result == @is_true(exact_list(inputs))

  left = @left.value(inputs) else return false
  right = @right.value(inputs) else return false
  @comparison.accepts(left.compare(right))
}

// How far apart the two sides are, or none if one divides by zero.
pub fn Equation.gap(self, inputs: [Fraction]) -> Fraction? {
  (try @left.value(inputs)).minus(try @right.value(inputs)).abs()
}

// The same equation with nothing rounded outside its sums, so that its gap shows every change.
pub fn Equation.unrounded(self) -> Equation {
  Equation { ..self, left: @left.unrounded(), right: @right.unrounded() }
}

fn Expression.unrounded(self) -> Expression {
  match self {
    :constant(_) | :input(_) => self
    :negated(inner) => :negated(inner.unrounded())
    :abs(inner) => :abs(inner.unrounded())
    :rounded(inner, _, _) => inner.unrounded()
    :chain(first, rest) =>
      :chain(first.unrounded(), rest.map(((operator, operand)) => (operator, operand.unrounded())))
  }
}

// Each count of decimals that the equation rounds something to, outside its sums.
pub fn Equation.roundings(self) -> List<Decimals> { @left.roundings() + @right.roundings() }

fn Expression.roundings(self) -> List<Decimals> {
  match self {
    :constant(_) | :input(_) => []
    :negated(inner) | :abs(inner) => inner.roundings()
    :rounded(inner, decimals, _) => inner.roundings() + [decimals]
    :chain(first, rest) => first.roundings() + rest.flat_map(((_, operand)) => operand.roundings())
  }
}

// The value of each `sum(…)`. A row has a value for each of the summed names. Returns none if a
// term divides by zero.
pub fn Equation.sums(self, rows: [List<Fraction>]) -> List<Fraction>? {
  claim (result is not none) == @has_sums(exact_rows(rows))
  claim if result is some(sums) { exact_list(sums) == @exact_sums(exact_rows(rows)) }

  var sums = List<Fraction>()
  for term in @terms { sums.push(try term.sum(rows)) }
  sums
}

fn Expression.sum(self, rows: [List<Fraction>]) -> Fraction? {
  claim (result is not none) == every row in exact_rows(rows) { @meaning(row) is not none }
  claim if result is some(sum) { sum.exact() == @total(exact_rows(rows)) }

  var sum = Fraction.of(0)
  for at, row in rows {
    invariant sum.exact() == @total(exact_rows(rows)[..at])

    sum = sum.plus(try @value(row))
  }

  sum
}

fn Comparison.accepts(self, order: Int) -> Bool {
  match self {
    :at_most => order <= 0
    :at_least => order >= 0
    :less => order < 0
    :greater => order > 0
    :equal => order == 0
  }
}

fn Expression.value(self, inputs: [Fraction]) -> Fraction? {
  claim exact_of(result) == @meaning(exact_list(inputs))

  match self {
    :constant(value) => value
    :input(at) => inputs[at]
    :negated(inner) => (try inner.value(inputs)).negated()
    :abs(inner) => (try inner.value(inputs)).abs()
    :rounded(inner, decimals, rounding) => (try inner.value(inputs)).rounded(decimals, rounding)
    :chain(first, rest) => {
      var value = try first.value(inputs)
      for at, (operator, operand) in rest {
        invariant chain_meaning(value.exact(), rest, at, exact_list(inputs))
          == @meaning(exact_list(inputs))

        value = try operator.apply(value, try operand.value(inputs))
      }

      value
    }
  }
}

fn Operator.apply(self, left: Fraction, right: Fraction) -> Fraction? {
  match self {
    :plus => left.plus(right)
    :minus => left.minus(right)
    :times => left.times(right)
    :divided_by => left.divided_by(right)
  }
}

const word_bytes = ascii_set_where(c => c is 'a'..='z' | 'A'..='Z' | '0'..='9' | '_' | '.')

type Parser { input: scan.Scanner, names: [Str], summed_names: [Str], terms: List<Expression> = [] }

// `names` are the values that the equation may mention, and `summed_names` are those that it may
// mention inside `sum(…)`. Without any of those, there's no `sum`.
pub fn parse(source: Str, names: [Str], summed_names: [Str] = []) -> Equation {
  var parser = Parser { input: scan.new(source), names, summed_names }
  parser.equation(source) catch TooDeep(_) { fail parser.input.error("this is nested too deeply") }
}

fn Parser.equation(edit self, source: Str) -> Equation {
  left = @expression()
  comparison = Comparison.all.first_where(each => @input.eat_token(each.symbol))
    else fail @input.error("expected =, <, <=, > or >=")
  right = @expression()
  @input.expect_end()
  Equation { source, left, comparison, right, terms: @terms }
}

fn Parser.expression(edit self) -> Expression {
  first = @product()
  var rest = List<(Operator, Expression)>()
  while @operator([:plus, :minus]) is some(operator) { rest.push((operator, @product())) }
  if rest.is_empty() { first } else { :chain(first, rest) }
}

fn Parser.product(edit self) -> Expression {
  first = @operand()
  var rest = List<(Operator, Expression)>()
  while @operator([:times, :divided_by]) is some(operator) { rest.push((operator, @operand())) }
  if rest.is_empty() { first } else { :chain(first, rest) }
}

fn Parser.operator(edit self, choices: [Operator]) -> Operator? {
  for operator in choices {
    if @input.eat_token(operator.symbol) { return operator }
  }

  none
}

fn Parser.operand(edit self) -> Expression {
  max_depth 100

  if @input.eat_token("-") { return :negated(@operand()) }
  if @input.eat_token("(") {
    inner = @expression()
    @input.expect_token(")")
    return inner
  }

  _ = @input.skip_to_token()
  start = @input.offset()
  word = @input.eat_word(word_bytes)
  first = word.get(0) else fail @input.error("expected a number or a name")
  if first.is_digit() {
    value = number.read(word) else fail @input.error_at(start, "this number {number.requirement}")
    return :constant(Fraction.of(value))
  }

  if @input.eat_token("(") {
    call = @arguments(word, start)
    @input.expect_token(")")
    return call
  }

  if @summed_names.has(word) {
    fail @input.error_at(start, "{word} has to be inside a sum here")
  }

  at = @names.find(word)
    else fail @input.error_at(start, "unknown name {word}: use {@names.join(", ")}")
  :input(at)
}

fn Parser.arguments(edit self, function: Str, start: Size) -> Expression {
  if function == "abs" { return :abs(@expression()) }
  if function == "sum" { return @sum(start) }

  rounder = RoundingFunction.from_name(function) else fail @input.error_at(
    start,
    "unknown function {function}: use abs, round, round_even, truncate",
  )
  inner = @expression()
  @input.expect_token(",")
  places = @input.eat_word(word_bytes).parse_digits(10) else fail @input.error(bad_decimals)
  decimals = Decimals.of(places) else fail @input.error(bad_decimals)
  :rounded(inner, decimals, rounder.rounding)
}

fn Parser.sum(edit self, start: Size) -> Expression {
  if @summed_names.is_empty() { fail @input.error_at(start, "sum can't be used here") }
  var inner = Parser { input: @input, names: @summed_names, summed_names: [] }
  @terms.push(inner.expression())
  @input = inner.input
  :input(@names.size + @terms.size - 1)
}

const bad_decimals: Text = "expected a count of decimals from 0 to {number.max_decimals}"

// Evaluates an equation with a = 3 and b = 3.335.
fn is_true(source: Str) -> Bool {
  inputs = [Fraction.of(3 * number.one), Fraction.of(3_335 * number.one / 1_000)]
  parse(source, ["a", "b"]).holds(inputs)
}

fn complaint(source: Str) -> Text {
  _ = parse(source, ["a", "b"]) catch e { return "{e.column}: {e.message}" }
  "none"
}

test "operators have their usual precedence" {
  expect is_true(each("a * b = 10.005", "1 + a * 2 = 7", "(1 + a) * 2 = 8", "10 - a - 2 = 5"))
  expect is_true(each("12 / a / 2 = 2", "1 / a * a = 1", "-a + 5 = 2", "2 - -a = 5"))
}

test "each comparison accepts only its own side" {
  expect is_true(each("a = 3", "a <= 3", "a >= 3", "a < b", "a <= b", "b > a", "b >= a"))
  expect not is_true(each("a = b", "b = a", "a < 3", "a > 3", "b < a", "b <= a", "a > b", "a >= b"))
}

test "the functions" {
  expect is_true("round(a * b, 2) = 10.01")
  expect is_true("round_even(a * b, 2) = 10.00")
  expect is_true("truncate(b, 2) = 3.33")
  expect is_true("abs(a - b) = 0.335")
}

test "an equation that divides by zero doesn't hold" {
  expect not is_true(each("1 / (a - 3) = 0", "0 <= 0 * (1 / 0)"))
}

test "a mistake is reported with its column" {
  expect complaint("a * c = 1") == "5: unknown name c: use a, b"
  expect complaint("a * b") == "6: expected =, <, <=, > or >="
  expect complaint("a = ") == "5: expected a number or a name"
  expect complaint("ceil(a) = 1").starts_with("1: unknown function ceil")
  expect complaint("round(a, 16) = 1") == "12: expected a count of decimals from 0 to 15"
  expect complaint("a = 1.2.3").starts_with("5: this number must be")
  expect complaint(each("a = 1 = 1", "(a = 1", "a = 0,01", "round(a) = 1")) != "none"
}

test "deep nesting is refused, and a long chain is fine" {
  expect complaint("(".repeat(500)).ends_with("this is nested too deeply")
  expect is_true("a" + " + a".repeat(9_999) + " = 30000")
}

test "any text is parsed or refused" (picks: List<u8>) {
  pieces = ["a", "1", "0", "-", "*", "/", "(", ")", "=", "<", ",", " ", "round(", "abs(", "é"]
  _ = is_true(picks.map(pick => pieces[Int(pick) % pieces.size]).join("")) catch _ {}
}

test "a sum adds up its term over the rows" {
  rows: List<List<Fraction>> = [[Fraction.of(number.one)], [Fraction.of(3 * number.one)]]
  equation = parse("a = sum(x * x) - sum(1)", ["a"], ["x"])
  sums = equation.sums(rows) else panic("nothing is divided")
  expect equation.holds([Fraction.of(8 * number.one)] + sums)
  expect not equation.holds([Fraction.of(9 * number.one)] + sums)
  expect parse("a = sum(1 / (x - 1))", ["a"], ["x"]).sums(rows) is none
}

test "each name belongs either inside a sum or outside one" {
  expect parse(each("a = x", "a = sum(a)", "a = sum(sum(x))"), ["a"], ["x"]) fails scan.ParseError {
    ..,
  }

  expect complaint("a = sum(b)") == "5: sum can't be used here"
}

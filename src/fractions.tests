// A pocket calculator for the tests, in exact fractions. It shares no code with the server.
import big

pub data Fraction { top: big.Integer, bottom: big.Integer }  // the bottom is positive

pub fn whole(number: Int) -> Fraction {
  Fraction { top: big.Integer.from_int(number), bottom: big.Integer.from_int(1) }
}

pub fn decimal(text: Str) -> Fraction {
  (before, after) = text.cut('.')
  places = after else ""
  top = big.Integer.parse_decimal("{before}{places}") else panic("{text} isn't a decimal")
  Fraction { top, bottom: big.Integer.from_int(10).pow(places.size) }
}

pub fn Fraction.plus(self, other: Fraction) -> Fraction {
  Fraction {
    top: @top.mul(other.bottom).add(other.top.mul(@bottom)),
    bottom: @bottom.mul(other.bottom),
  }
}

pub fn Fraction.minus(self, other: Fraction) -> Fraction { @plus(other.times(whole(-1))) }

pub fn Fraction.times(self, other: Fraction) -> Fraction {
  Fraction { top: @top.mul(other.top), bottom: @bottom.mul(other.bottom) }
}

pub fn Fraction.over(self, other: Fraction) -> Fraction {
  require other.top.sign() > 0

  @times(Fraction { top: other.bottom, bottom: other.top })
}

pub fn Fraction.squared(self) -> Fraction { @times(self) }

pub fn Fraction.abs(self) -> Fraction { Fraction { ..self, top: @top.abs() } }

// Returns "<", "=" or ">".
pub fn Fraction.versus(self, other: Fraction) -> Text {
  ["<", "=", ">"][@minus(other).top.sign() + 1]
}

pub fn total(terms: [Fraction]) -> Fraction {
  var sum = whole(0)
  for term in terms { sum = sum.plus(term) }
  sum
}

// Works out an expression such as "2^2 * (3 * sum_of_squares - sum^2)".
pub fn evaluate(expression: Str, names: Map<Text, Fraction>) -> Fraction {
  if expression.strip_prefix("|")?.strip_suffix("|") is some(inner) {
    return evaluate(inner, names).abs()
  }

  if expression.cut_text(" (") is (before, some(inner)) {
    factor = before.strip_suffix(" *") else panic("brackets are multiplied")
    if inner.strip_suffix(")^2") is some(base) {
      return evaluate(factor, names).times(evaluate(base, names).squared())
    }

    bracketed = inner.strip_suffix(")") else panic("brackets come last")
    return evaluate(factor, names).times(evaluate(bracketed, names))
  }

  if expression.cut_text(" - ") is (left, some(right)) {
    return evaluate(left, names).minus(evaluate(right, names))
  }

  if expression.cut_text(" * ") is (left, some(right)) {
    return evaluate(left, names).times(evaluate(right, names))
  }

  if expression.cut_text(" / ") is (left, some(right)) {
    return evaluate(left, names).over(evaluate(right, names))
  }

  if expression.strip_suffix("^2") is some(base) { return evaluate(base, names).squared() }
  names.get(expression) else decimal(expression)
}

test "the calculator follows the usual order of operations" {
  names = Map<Text, Fraction>.of_pairs([("sum", decimal("-0.5"))])
  expect evaluate("10^2 * 3 * (2 * 0.25 - sum^2)", names).versus(whole(75)) == "="
  expect evaluate("2 * (1 - 4)^2", names).versus(whole(18)) == "="
  expect evaluate("|2 * sum - 1|", names).versus(whole(2)) == "="
  expect evaluate("-1 - -3", names).versus(whole(2)) == "="
  expect evaluate("1 / 3", names).versus(decimal("0.333333333")) == ">"
}

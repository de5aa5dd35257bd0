// Does what a reviewer would before signing a report. It takes the team's limits and the results
// that the report lists, and works everything else out again, with none of the server's arithmetic.
import ./fractions { Fraction, decimal, evaluate, total, whole }
import ./limits { Acceptance, Bounds, Compliance, IndividualBounds, Limit, Reference, Spread }
import ./products { Product }
import ./reports { Check, Report, StageReport, TestReport }
import ./stages { Decision, Test }
import ./statistics { Reading }

pub fn review(report: Report, product: Product) {
  expect report.product == product.name and report.tests.size == product.tests.size
  for position, test in product.tests {
    shown = report.tests[position]
    review_test(shown, test)
    expect report.reasons.has("{test.name} was retested") == is_retested(shown, test)
  }

  is_disputed =
    report.tests.any(test => test.incidents.any(line => line.contains("disputed value")))
  if report.tests.any(test => test.decision is :fail) {
    expect report.verdict == :reject
  } else if is_disputed or report.tests.any(test => test.decision is not :pass) {
    expect report.verdict == :hold
  } else {
    expect report.verdict == :pass
  }

  expect report.reasons.is_empty() == (report.verdict is :pass)
}

fn review_test(shown: TestReport, test: Test) {
  expect shown.name == test.name and shown.unit == test.unit
  last = shown.stages.size - 1
  expect shown.results.size == test.stages[last].sample_size
  expect shown.decision
    == if is_retested(shown, test) { :fail } else { shown.stages[last].decision }
  for index, stage in shown.stages {
    expect (stage.decision is :widen) == (index < last)
    results = shown.results[..test.stages[index].sample_size].filter_map(place => place)
    expect results.all(text => is_result(text, test))
    review_stage(stage, test, index, results)
  }
}

fn is_in_words(test: Test) -> Bool { test.stages[0].pass_if[0] is :complies(_) }

// Whether it's a result as a report shows one. An unreadable string keeps its quotes.
fn is_result(text: Str, test: Test) -> Bool {
  if is_in_words(test) { return text is ("complies" | "does not comply") }
  limit = text.strip_prefix("<") else return Reading.read(text) is not none
  test.reporting_limit is not none and Reading.read(limit) == test.reporting_limit
}

fn is_retested(shown: TestReport, test: Test) -> Bool {
  disputed = shown.incidents.filter_map(line => line.cut_text("has the disputed value ").1)
  disputed.count(text => is_result(text, test)) >= 2
}

fn review_stage(shown: StageReport, test: Test, index: Size, results: [Text]) {
  stage = test.stages[index]
  expect (shown.stage, shown.sample_size, shown.received)
    == (index + 1, stage.sample_size, results.size)
  if is_in_words(test) {
    expect shown.sum is none and shown.sum_of_squares is none
  } else {
    expect shown.sum.map(text => decimal(text).versus(sum(results))) == "="
    expect shown.sum_of_squares.map(text => decimal(text).versus(sum_of_squares(results))) == "="
  }

  is_complete = results.size == stage.sample_size
  review_checks(shown.pass_if, stage.pass_if, results, is_complete)
  review_checks(shown.widen_if, stage.widen_if, results, is_complete)

  var is_open = not has_broken(shown.widen_if), has_way_on = false, listed = 0
  for later in index + 1..test.stages.size {
    ahead = test.stages[later]
    blocked = review_ahead(shown, "stage {later + 1}: ", ahead.pass_if, results)
    shut = review_ahead(shown, "stage {later + 1} widen_if: ", ahead.widen_if, results)
    if is_open and blocked == 0 { has_way_on = true }
    if shut > 0 { is_open = false }
    listed += blocked + shut
  }

  expect shown.out_of_reach.size == listed
  expect shown.decision == decision(is_complete, has_broken(shown.pass_if), has_way_on)
}

table decision(is_complete: Bool, has_broken_limit: Bool, has_way_on: Bool) -> Decision {
  true  | false | _     => :pass
  _     | true  | false => :fail
  true  | true  | true  => :widen
  false | _     | _     => :wait
}

fn has_broken(checks: [Check]) -> Bool { checks.any(check => check.status is :broken) }

// Returns how many of a later stage's limits are already broken.
fn review_ahead(shown: StageReport, label: Str, wanted: [Limit], results: [Text]) -> Int {
  checks = shown.out_of_reach.filter_map(check => {
    some(Check { ..check, limit: try check.limit.strip_prefix(label) })
  })

  review_checks(checks, wanted.filter(limit => is_beyond_mending(limit, results)), results, false)
  checks.size
}

fn review_checks(checks: [Check], wanted: [Limit], results: [Text], is_complete: Bool) {
  expect checks.map(check => read_limit(check.limit)) == wanted
  for position, check in checks {
    limit = wanted[position]
    if not is_complete
        and is_beyond_mending(limit, results)
        and limit is :acceptance_value(acceptance) {
      expect check.status == :broken
      review_band(check.arithmetic, widest_band(acceptance), results)
    } else if is_complete or is_beyond_mending(limit, results) {
      lines = without_stand_in(check.arithmetic, results)
      expect check.status == if review_lines(lines, limit, results) { :met } else { :broken }
    } else {
      expect check.status == :undecided and check.arithmetic == []
    }
  }
}

fn is_beyond_mending(limit: Limit, results: [Text]) -> Bool {
  match limit {
    :individual(bounds) => outside(bounds, results).size > bounds.allowed_outside
    :range(spread) => range(results).versus(exact(spread.max)) == ">"
    :acceptance_value(acceptance) => {
      acceptance.each_within is not none and not widest_band(acceptance).outside(results).is_empty()
    }
    :complies(compliance) => not_complying(results) > compliance.allowed_outside
    :mean(_) | :sd(_) | :rsd(_) => false
  }
}

// ## The lines of arithmetic

// If a result is below a reporting limit, the first line has to say what it counts as.
fn without_stand_in(lines: [Text], results: [Text]) -> List<Text> {
  below = results.first_where(x => x.starts_with("<")) else return lines
  expect lines[0] == "{below} counts as {below[1..]}, the most that it could be"
  lines[1..]
}

// Each line has to be true, and its sign has to be the textbook's. Returns whether the limit is
// met.
fn review_lines(lines: [Text], limit: Limit, results: [Text]) -> Bool {
  match limit {
    :mean(bounds) => {
      (equation, figure) = lines[0].cut_last('=')
      expect sign_of(equation.trim(), results) == "="
      written = figure?.trim() else panic("a mean has a figure")
      expect is_figure_for(written, mean(results).squared())
      expect written.starts_with("-") == (mean(results).versus(decimal("-0.000000001")) != ">")

      given = [bounds.min, bounds.max].filter_map(bound => bound)
      signs = given.map(bound => mean(results).versus(exact(bound)))
      expect lines[1..].map(line => sign_of(line, results)) == signs
      (bounds.min is none or signs[0] != "<") and (bounds.max is none or signs.last() != ">")
    }
    :individual(bounds) => {
      found = outside(bounds, results)
      sign = whole(found.size).versus(whole(bounds.allowed_outside))
      expect lines == [
        "outside = [{found.join(", ")}]",
        "{found.size} outside {sign} {bounds.allowed_outside} allowed",
      ]
      sign != ">"
    }
    :range(spread) => {
      sign = range(results).versus(exact(spread.max))
      expect lines.map(line => sign_of(line, results)) == [sign]
      sign != ">"
    }
    :sd(spread) => review_root(lines, "sd = ", "", variance(results), spread, results)
    :rsd(_) if mean(results).top.is_zero() => {
      expect lines == ["the mean is 0, so there is no rsd"]
      false
    }
    :rsd(spread) => {
      square = variance(results).times(whole(100).squared()).over(mean(results).squared())
      review_root(lines, "rsd = ", "%", square, spread, results)
    }
    :acceptance_value(acceptance) => review_acceptance(lines, acceptance, results)
    :complies(compliance) => {
      sign = whole(not_complying(results)).versus(whole(compliance.allowed_outside))
      expect lines
        == ["{not_complying(results)} not complying {sign} {compliance.allowed_outside} allowed"]
      sign != ">"
    }
  }
}

fn review_acceptance(lines: [Text], acceptance: Acceptance, results: [Text]) -> Bool {
  (reference, n) = (acceptance.reference, whole(results.size))
  _ = review_lines(lines[..3], :mean(Bounds { min: reference.min, max: reference.max }), results)

  m = nearest(reference, mean(results))
  distance = m.minus(mean(results)).abs()
  expect is_figure_for(after("M = ", lines[3]), m.squared())
  expect is_figure_for(after("sd = ", lines[4]), variance(results))

  k_sd_squared = exact(acceptance.k).squared().times(variance(results))
  k = acceptance.k.text().without_trailing_zeros()
  figure = after("acceptance value = |M - mean| + {k} * sd = ", lines[5])
  if figure.strip_suffix("...") is some(digits) {
    expect root_versus(k_sd_squared, decimal(digits).minus(distance)) == ">"
    expect root_versus(k_sd_squared, decimal(digits).plus(decimal("0.000000001")).minus(distance))
      == "<"
  } else {
    expect root_versus(k_sd_squared, decimal(figure).minus(distance)) == "="
  }

  gap_sign = distance.versus(exact(acceptance.max))
  sign = root_versus(k_sd_squared, exact(acceptance.max).minus(distance))
  end = if acceptance.each_within is none { lines.size } else { lines.size - 5 }
  expect lines[6..end].map(line => sign_of(line, results, [("M", m), ("gap", n.times(distance))]))
    == if gap_sign == ">" { ["=", ">"] } else { ["=", gap_sign, sign] }

  band = band_around(m, m, acceptance.each_within else return sign != ">")
  review_band(lines[end..], band, results)
  sign != ">" and band.outside(results).is_empty()
}

fn review_band(lines: [Text], band: Band, results: [Text]) {
  for (line, edge) in [(lines[0], band.low), (lines[1], band.high)] {
    figure = line.cut_text("M = ").1 else panic("{line} has no figure")
    expect is_figure_for(figure, edge.squared())
  }

  expect lines[2] == "outside = [{band.outside(results).join(", ")}]"

  sorted = results.sorted_by(x => Reading.read(x)?.units else panic("{x} isn't a number"))
  expect lines[3..].map(line => sign_of(line, results))
    == [decimal(sorted[0]).versus(band.low), decimal(sorted[sorted.size - 1]).versus(band.high)]
}

// How √square compares with the number.
fn root_versus(square: Fraction, number: Fraction) -> Text {
  if number.top.sign() < 0 { ">" } else { square.versus(number.squared()) }
}

fn after(start: Str, line: Str) -> Text {
  line.strip_prefix(start) else panic("{line} doesn't start with {start}")
}

fn review_root(
  lines: [Text],
  name: Str,
  unit: Str,
  square: Fraction,
  spread: Spread,
  results: [Text],
) -> Bool {
  figure = lines[0].strip_prefix(name)?.strip_suffix(unit) else panic("{lines[0]} has no figure")
  expect is_figure_for(figure, square) and not figure.starts_with("-")

  sign = square.versus(exact(spread.max).squared())
  expect lines[1..].map(line => sign_of(line, results)) == [sign]
  sign != ">"
}

// Whether the figure's size is exactly √square, or is that cut to nine places and ends in "...".
fn is_figure_for(figure: Str, square: Fraction) -> Bool {
  digits = figure.strip_suffix("...") else return decimal(figure).squared().versus(square) == "="
  low = decimal(digits).abs()
  low.squared().versus(square) == "<"
    and low.plus(decimal("0.000000001")).squared().versus(square) == ">"
}

// Checks each link of a line such as "sum = 195 < 2 * 98 = 196", and returns how its ends compare.
fn sign_of(line: Str, results: [Text], others: [(Text, Fraction)] = []) -> Text {
  var names = Map<Text, Fraction>.of_pairs([
    ("sum", sum(results)),
    ("sum_of_squares", sum_of_squares(results)),
    ("mean", mean(results)),
    ("range", range(results)),
  ])
  for (name, value) in others { names[name] = value }

  signs = line.words().filter(word => word is ("<" | "=" | ">"))
  sides = line.split_in(relations).map(side => evaluate(side.trim(), names))
  expect not signs.is_empty()
  for index, sign in signs { expect sides[index].versus(sides[index + 1]) == sign }
  sides[0].versus(sides[sides.size - 1])
}

const relations = ascii_set("<=>")

// ## The textbook

fn exact(reading: Reading) -> Fraction { whole(reading.units).over(whole(1_000_000_000)) }

fn amount(result: Str) -> Fraction { decimal(result.trim_prefix("<")) }

fn sum(results: [Text]) -> Fraction { total(results.map(x => amount(x))) }

fn sum_of_squares(results: [Text]) -> Fraction { total(results.map(x => amount(x).squared())) }

fn mean(results: [Text]) -> Fraction { sum(results).over(whole(results.size)) }

fn variance(results: [Text]) -> Fraction {
  center = mean(results)
  total(results.map(x => amount(x).minus(center).squared())).over(whole(results.size - 1))
}

fn nearest(reference: Reference, number: Fraction) -> Fraction {
  if number.versus(exact(reference.min)) == "<" { return exact(reference.min) }
  if number.versus(exact(reference.max)) == ">" { exact(reference.max) } else { number }
}

data Band { low: Fraction, high: Fraction }

fn band_around(low: Fraction, high: Fraction, percent: Reading) -> Band {
  share = exact(percent).over(whole(100))
  Band { low: low.minus(low.times(share)), high: high.plus(high.times(share)) }
}

fn widest_band(acceptance: Acceptance) -> Band {
  percent = acceptance.each_within else panic("only each_within has a band")
  band_around(exact(acceptance.reference.min), exact(acceptance.reference.max), percent)
}

fn Band.outside(self, results: [Text]) -> List<Text> {
  results.filter(x => amount(x).versus(@low) == "<" or amount(x).versus(@high) == ">")
}

fn range(results: [Text]) -> Fraction {
  var widest = whole(0)
  for a in results {
    for b in results {
      width = amount(a).minus(amount(b))
      if width.versus(widest) == ">" { widest = width }
    }
  }

  widest
}

fn outside(bounds: IndividualBounds, results: [Text]) -> List<Text> {
  results.filter(x => {
    (bounds.min is some(low) and amount(x).versus(exact(low)) == "<")
      or (bounds.max is some(high) and amount(x).versus(exact(high)) == ">")
  })
}

fn not_complying(results: [Text]) -> Int { results.count(x => x == "does not comply") }

// ## A limit's description

fn read_limit(text: Str) -> Limit {
  (min, max) = (number_after("at least ", text), number_after("at most ", text))
  match text.trim_suffix("%").words().list() {
    ["mean", ..] => :mean(Bounds { min, max })
    ["each", "complies"] => :complies(Compliance {})
    ["all", "but", count, "comply"] => {
      :complies(Compliance { allowed_outside: count.to_int() else panic("{text}") })
    }
    ["each", ..] => :individual(IndividualBounds { min, max })
    ["all", "but", count, ..] => {
      :individual(IndividualBounds {
        min,
        max,
        allowed_outside: count.to_int() else panic("{text}"),
      })
    }
    ["range", ..] => :range(Spread { max: max else panic("{text}") })
    ["sd", ..] => :sd(Spread { max: max else panic("{text}") })
    ["rsd", ..] if text.ends_with("%") => :rsd(Spread { max: max else panic("{text}") })
    ["acceptance", "value", ..] => :acceptance_value(Acceptance {
      k: number_after("with k ", text) else panic("{text}"),
      max: max else panic("{text}"),
      reference: Reference {
        min: number_after("M from ", text) else panic("{text}"),
        max: number_after(" to ", text) else panic("{text}"),
      },
      each_within: number_after("each within ", text),
    })
    else => panic("{text} isn't a limit")
  }
}

fn number_after(words: Str, text: Str) -> Reading? {
  rest = try text.cut_text(words).1
  Reading.read(rest.cut(' ').0.trim_chars(ascii_set("%,")))
}

// Writes out the comparison behind each limit, so that a reviewer can repeat it by hand. A number
// is exact unless it ends in "...", and those are only there to help the reader.
import big
import ./limits { Acceptance, Band, Bounds, Compliance, IndividualBounds, Limit, Spread, hundred }
import ./measurements { Value, readings }
import ./statistics { Reading, spell }

const places = 9  // of a Reading

pub fn sum(values: [Reading]) -> Text { wide_number(statistics.sum(values)) }

pub fn sum_of_squares(values: [Reading]) -> Text {
  scaled(statistics.sum_of_squares(values), 2 * places)
}

pub fn describe(limit: Limit) -> Text {
  match limit {
    :mean(bounds) => "mean {describe_bounds(bounds.min, bounds.max)}"
    :individual(bounds) => {
      which = if bounds.allowed_outside == 0 { "each" } else { "all but {bounds.allowed_outside}" }
      "{which} {describe_bounds(bounds.min, bounds.max)}"
    }
    :range(spread) => "range at most {spell(spread.max)}"
    :sd(spread) => "sd at most {spell(spread.max)}"
    :rsd(spread) => "rsd at most {spell(spread.max)}%"
    :acceptance_value(acceptance) => describe_acceptance(acceptance)
    :complies(compliance) if compliance.allowed_outside == 0 => "each complies"
    :complies(compliance) => "all but {compliance.allowed_outside} comply"
  }
}

fn describe_bounds(low: Reading?, high: Reading?) -> Text {
  var parts = List<Text>()
  if low is some(lowest) { parts.push("at least {spell(lowest)}") }
  if high is some(highest) { parts.push("at most {spell(highest)}") }
  parts.join(" and ")
}

fn describe_acceptance(acceptance: Acceptance) -> Text {
  reference = "M from {spell(acceptance.reference.min)} to {spell(acceptance.reference.max)}"
  terms = "with k {spell(acceptance.k)} and {reference}"
  each = acceptance.each_within.map(percent => ", and each within {spell(percent)}% of M") else ""
  "acceptance value at most {spell(acceptance.max)}, {terms}{each}"
}

pub fn steps(limit: Limit, values: [Value]) -> List<Text> {
  require values.size >= limit.smallest_sample()

  numbers = readings(values)
  stand_ins(values) + match limit {
    :mean(bounds) => mean_steps(bounds, numbers)
    :individual(bounds) => individual_steps(bounds, numbers)
    :range(spread) => range_steps(spread, numbers)
    :sd(spread) => sd_steps(spread, numbers)
    :rsd(spread) => rsd_steps(spread, numbers)
    :acceptance_value(acceptance) => acceptance_steps(acceptance, numbers)
    :complies(compliance) => compliance_steps(compliance, values)
  }
}

fn stand_ins(values: [Value]) -> List<Text> {
  some(:below(limit)) = values.first_where(value => value is :below(_)) else return []
  ["{Value.below(limit).text()} counts as {spell(limit)}, the most that it could be"]
}

// Why part of a sample already breaks the limit.
pub fn out_of_reach_steps(limit: Limit, values: [Value]) -> List<Text> {
  require limit.is_out_of_reach(values)

  // There's no M until the sample is complete.
  if limit is :acceptance_value(acceptance) and acceptance.widest_band() is some(band) {
    return band_steps(band, readings(values), "the lowest M", "the highest M")
  }

  steps(limit, values)
}

fn mean_steps(bounds: Bounds, values: [Reading]) -> List<Text> {
  (n, total) = (values.size, statistics.sum(values))
  var lines: List<Text> = ["mean = {sum(values)} / {n} = {quotient(total, n)}"]
  for bound in [bounds.min, bounds.max].filter_map(given => given) {
    needed = limits.sum_at_mean(bound, n)
    sign = relation(Int((total - needed).sign()))
    lines.push("sum = {sum(values)} {sign} {n} * {spell(bound)} = {wide_number(needed)}")
  }

  lines
}

fn individual_steps(bounds: IndividualBounds, values: [Reading]) -> List<Text> {
  outside = values.filter(value => bounds.excludes(value)).map(value => spell(value))
  sign = relation(outside.size - bounds.allowed_outside)
  [
    "outside = [{outside.join(", ")}]",
    "{outside.size} outside {sign} {bounds.allowed_outside} allowed",
  ]
}

fn compliance_steps(compliance: Compliance, values: [Value]) -> List<Text> {
  (count, allowed) = (limits.count_not_complying(values), compliance.allowed_outside)
  ["{count} not complying {relation(count - allowed)} {allowed} allowed"]
}

fn range_steps(spread: Spread, values: [Reading]) -> List<Text> {
  (some(lowest), some(highest)) = (values.min(), values.max()) else panic("a range has values")
  width = i128(highest.units) - lowest.units
  sign = relation(Int((width - spread.max.units).sign()))
  difference = "{spell(highest)} - {spell(lowest)}"
  ["range = {difference} = {wide_number(width)} {sign} {spell(spread.max)}"]
}

fn sd_steps(spread: Spread, values: [Reading]) -> List<Text> {
  n = values.size
  sides = spread.sd_sides(values)
  allowed = "{spell(spread.max)}^2 * {n} * {n - 1}"
  [
    "sd = {sd(values)}",
    comparison(scatter_formula(n), sides.observed, allowed, sides.allowed, 2 * places),
  ]
}

fn sd(values: [Reading]) -> Text {
  root(statistics.scatter(values), big.Integer.from_int(values.size).mul_int(values.size - 1))
}

fn rsd_steps(spread: Spread, values: [Reading]) -> List<Text> {
  (n, total) = (values.size, statistics.sum(values))
  if total == 0 { return ["the mean is 0, so there is no rsd"] }

  sides = spread.rsd_sides(values)
  observed = "100^2 * {n} * ({scatter_formula(n)})"
  allowed = "{spell(spread.max)}^2 * sum^2 * {n - 1}"
  [
    "rsd = {root(sides.observed, statistics.square(total).mul_int(n - 1))}%",
    comparison(observed, sides.observed, allowed, sides.allowed, 4 * places),
  ]
}

fn acceptance_steps(acceptance: Acceptance, values: [Reading]) -> List<Text> {
  (n, reference) = (values.size, acceptance.reference)
  (k, most) = (spell(acceptance.k), "{n} * {spell(acceptance.max)}")
  (target, room) = (reference.target(values), acceptance.room(values))
  gap = "gap = |{n} * M - sum| = {wide_number(reference.gap(values))}"
  largest_gap = "{most} = {wide_number(limits.sum_at_mean(acceptance.max, n))}"

  var lines = mean_steps(Bounds { min: reference.min, max: reference.max }, values)
  lines.append([
    "M = {quotient(target, n)}",
    "sd = {sd(values)}",
    "acceptance value = |M - mean| + {k} * sd = {acceptance_value(acceptance, values)}",
    "{n} * M = {wide_number(target)}",
    "{gap} {relation(-Int(room.sign()))} {largest_gap}",
  ])

  if room >= 0 {
    sides = acceptance.sides(values)
    observed = "{k}^2 * {n} * ({scatter_formula(n)})"
    allowed = "{n - 1} * ({most} - gap)^2"
    lines.push(comparison(observed, sides.observed, allowed, sides.allowed, 4 * places))
  }

  if acceptance.band(values) is some(band) { lines.append(band_steps(band, values, "M", "M")) }
  lines
}

// (gap + n k sd) / n. The gap and n are whole, so cutting the root first changes no digit.
fn acceptance_value(acceptance: Acceptance, values: [Reading]) -> Text {
  n = values.size
  one: Reading = 1
  spread = cut_root(acceptance.sides(values).observed, statistics.square(one.units).mul_int(n - 1))
  gap = big.Integer.from_i128(acceptance.reference.gap(values))
  value = cut_quotient(gap.add(spread.units), big.Integer.from_int(n))
  Figure { ..value, is_exact: value.is_exact and spread.is_exact }.text()
}

fn band_steps(band: Band, values: [Reading], low_name: Str, high_name: Str) -> List<Text> {
  (some(lowest), some(highest)) = (values.min(), values.max()) else panic("a band has values")
  (under, over) = (spell(hundred - band.percent), spell(hundred + band.percent))
  scale = big.Integer.from_int(hundred.units).mul_int(band.count)
  factor = if band.count == 1 { "100" } else { "100 * {band.count}" }
  outside = values.filter(value => not band.contains(value)).map(value => spell(value))
  [
    "{under}% of {low_name} = {cut_quotient(band.low(), scale).text()}",
    "{over}% of {high_name} = {cut_quotient(band.high(), scale).text()}",
    "outside = [{outside.join(", ")}]",
    comparison(
      "{factor} * {spell(lowest)}",
      band.scale(lowest),
      "{under} * {wide_number(band.low_target)}",
      band.low(),
      2 * places,
    ),
    comparison(
      "{factor} * {spell(highest)}",
      band.scale(highest),
      "{over} * {wide_number(band.high_target)}",
      band.high(),
      2 * places,
    ),
  ]
}

fn scatter_formula(n: Int) -> Text { "{n} * sum_of_squares - sum^2" }

// Shows which of two formulas comes to more. Both values have `scale` decimal places.
fn comparison(
  left: Str,
  left_value: big.Integer,
  right: Str,
  right_value: big.Integer,
  scale: Size,
) -> Text {
  sign = relation(left_value.compare(right_value))
  "{left} = {scaled(left_value, scale)} {sign} {right} = {scaled(right_value, scale)}"
}

fn relation(difference: Int) -> Str {
  if difference < 0 { "<" } else if difference == 0 { "=" } else { ">" }
}

// A number in a Reading's units, which may have been cut toward zero.
data Figure { units: big.Integer, is_exact: Bool }

fn Figure.text(self) -> Text {
  scaled(@units, places) + (if @is_exact { "" } else { "..." })
}

fn cut_quotient(dividend: big.Integer, divisor: big.Integer) -> Figure {
  division = dividend.div_rem_truncated(divisor) else panic("a sample has enough values")
  Figure { units: division.quotient, is_exact: division.remainder.is_zero() }
}

// √(dividend / divisor)
fn cut_root(dividend: big.Integer, divisor: big.Integer) -> Figure {
  square = cut_quotient(dividend, divisor)
  units = square.units.magnitude.sqrt().to_integer()
  Figure { units, is_exact: square.is_exact and units.mul(units) == square.units }
}

fn quotient(total: i128, count: Size) -> Text {
  cut_quotient(big.Integer.from_i128(total), big.Integer.from_int(count)).text()
}

fn root(dividend: big.Integer, divisor: big.Integer) -> Text { cut_root(dividend, divisor).text() }

fn wide_number(units: i128) -> Text { scaled(big.Integer.from_i128(units), places) }

// Writes units / 10^scale.
fn scaled(units: big.Integer, scale: Size) -> Text {
  digits = units.magnitude.decimal().pad_start(scale + 1, '0')
  point = digits.size - scale
  sign = if units.negative { "-" } else { "" }
  "{sign}{digits[..point]}.{digits[point..]}".without_trailing_zeros()
}

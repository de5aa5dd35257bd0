// Writes out the comparison behind each limit, so that a reviewer can repeat it by hand. A number
// is exact unless it ends in "...", and those are only there to help the reader.
import big
import ./limits { Bounds, IndividualBounds, Limit, Sides, Spread }
import ./statistics { Reading }

const places = 9  // of a Reading

pub fn number(value: Reading) -> Text { value.text().without_trailing_zeros() }

pub fn sum(values: [Reading]) -> Text { wide_number(statistics.sum(values)) }

pub fn sum_of_squares(values: [Reading]) -> Text {
  scaled(statistics.sum_of_squares(values), 2 * places)
}

pub fn describe(limit: Limit) -> Text {
  match limit {
    :mean(bounds) => "mean {describe_bounds(bounds.min, bounds.max)}"
    :individual(bounds) => {
      which = if bounds.allowed_outside == 0 { "each" } else { "all but {bounds.allowed_outside}" }
      "{which} {describe_bounds(bounds.min, bounds.max)}"
    }
    :range(spread) => "range at most {number(spread.max)}"
    :sd(spread) => "sd at most {number(spread.max)}"
    :rsd(spread) => "rsd at most {number(spread.max)}%"
  }
}

fn describe_bounds(low: Reading?, high: Reading?) -> Text {
  var parts = List<Text>()
  if low is some(lowest) { parts.push("at least {number(lowest)}") }
  if high is some(highest) { parts.push("at most {number(highest)}") }
  parts.join(" and ")
}

pub fn steps(limit: Limit, values: [Reading]) -> List<Text> {
  require values.size >= limit.smallest_sample()

  match limit {
    :mean(bounds) => mean_steps(bounds, values)
    :individual(bounds) => individual_steps(bounds, values)
    :range(spread) => range_steps(spread, values)
    :sd(spread) => sd_steps(spread, values)
    :rsd(spread) => rsd_steps(spread, values)
  }
}

fn mean_steps(bounds: Bounds, values: [Reading]) -> List<Text> {
  (n, total) = (values.size, statistics.sum(values))
  mean = wide_number(total / n) + ellipsis(total % n == 0)
  var lines: List<Text> = ["mean = {sum(values)} / {n} = {mean}"]
  for bound in [bounds.min, bounds.max].filter_map(given => given) {
    needed = limits.sum_at_mean(bound, n)
    sign = relation(Int((total - needed).sign()))
    lines.push("sum = {sum(values)} {sign} {n} * {number(bound)} = {wide_number(needed)}")
  }

  lines
}

fn individual_steps(bounds: IndividualBounds, values: [Reading]) -> List<Text> {
  outside = values.filter(value => bounds.excludes(value)).map(value => number(value))
  sign = relation(outside.size - bounds.allowed_outside)
  [
    "outside = [{outside.join(", ")}]",
    "{outside.size} outside {sign} {bounds.allowed_outside} allowed",
  ]
}

fn range_steps(spread: Spread, values: [Reading]) -> List<Text> {
  (some(lowest), some(highest)) = (values.min(), values.max()) else panic("a range has values")
  width = i128(highest.units) - lowest.units
  sign = relation(Int((width - spread.max.units).sign()))
  difference = "{number(highest)} - {number(lowest)}"
  ["range = {difference} = {wide_number(width)} {sign} {number(spread.max)}"]
}

fn sd_steps(spread: Spread, values: [Reading]) -> List<Text> {
  n = values.size
  sides = spread.sd_sides(values)
  [
    "sd = {root(sides.observed, big.Integer.from_int(n).mul_int(n - 1))}",
    comparison(scatter_formula(n), "{number(spread.max)}^2 * {n} * {n - 1}", sides, 2 * places),
  ]
}

fn rsd_steps(spread: Spread, values: [Reading]) -> List<Text> {
  (n, total) = (values.size, statistics.sum(values))
  if total == 0 { return ["the mean is 0, so there is no rsd"] }

  sides = spread.rsd_sides(values)
  observed = "100^2 * {n} * ({scatter_formula(n)})"
  [
    "rsd = {root(sides.observed, statistics.square(total).mul_int(n - 1))}%",
    comparison(observed, "{number(spread.max)}^2 * sum^2 * {n - 1}", sides, 4 * places),
  ]
}

fn scatter_formula(n: Int) -> Text { "{n} * sum_of_squares - sum^2" }

fn comparison(observed: Str, allowed: Str, sides: Sides, scale: Size) -> Text {
  sign = relation(sides.observed.compare(sides.allowed))
  "{observed} = {scaled(sides.observed, scale)} {sign} {allowed} = {scaled(sides.allowed, scale)}"
}

fn relation(difference: Int) -> Str {
  if difference < 0 { "<" } else if difference == 0 { "=" } else { ">" }
}

// √(dividend / divisor), in a Reading's units.
fn root(dividend: big.Integer, divisor: big.Integer) -> Text {
  division = dividend.magnitude.div_rem(divisor.magnitude) else panic("a spread has two values")
  units = division.quotient.sqrt()
  is_exact = division.remainder.is_zero() and units.mul(units) == division.quotient
  scaled(units.to_integer(), places) + ellipsis(is_exact)
}

fn ellipsis(is_exact: Bool) -> Str {
  if is_exact { "" } else { "..." }
}

fn wide_number(units: i128) -> Text { scaled(big.Integer.from_i128(units), places) }

// Writes units / 10^scale.
fn scaled(units: big.Integer, scale: Size) -> Text {
  digits = units.magnitude.decimal().pad_start(scale + 1, '0')
  point = digits.size - scale
  sign = if units.negative { "-" } else { "" }
  "{sign}{digits[..point]}.{digits[point..]}".without_trailing_zeros()
}

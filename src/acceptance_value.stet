// The acceptance value, |M - mean| + k sd. M is the mean if that's within the reference, and
// otherwise the nearer bound.
part of limits

pub data Acceptance {
  k: Reading,
  max: Reading,
  reference: Reference,
  each_within: Reading? = none,  // a percentage of M
}
  where k >= 0, "k can't be negative",
    max >= 0, "max can't be negative",
    if each_within is some(percent) { 0 <= percent <= 100 }, "each_within has to be from 0 to 100"

pub data Reference { min: Reading, max: Reading }
  where 0 < min <= max, "min has to be above 0, and can't be over max"

// n M
spec fn Reference.exact_target(self, values: [Reading]) -> Int {
  total = exact_sum(values)
  if total < values.size * @min.units { return values.size * @min.units }
  if total > values.size * @max.units { return values.size * @max.units }
  total
}

// n (max - |M - mean|), which is what's left for n k sd.
spec fn Acceptance.exact_room(self, values: [Reading]) -> Int {
  values.size * @max.units - (@reference.exact_target(values) - exact_sum(values)).abs()
}

spec fn Acceptance.allows(self, values: [Reading]) -> Bool {
  @allows_value(values) and @allows_each(values)
}

spec fn Acceptance.allows_value(self, values: [Reading]) -> Bool {
  room = @exact_room(values)
  room >= 0
    and exact_scatter(values) * values.size * (@k.units * @k.units)
      <= room * room * 1_000_000_000 * 1_000_000_000 * (values.size - 1)
}

spec fn Acceptance.allows_each(self, values: [Reading]) -> Bool {
  if @each_within is some(percent) {
    target = @reference.exact_target(values)
    every value in values { is_within(values.size * value.units, percent, target) }
  }
}

// 100 |number - center| <= percent * center, where 100 is in a Reading's units.
spec fn is_within(number: Int, percent: Reading, center: Int) -> Bool {
  100_000_000_000 * (number - center).abs() <= percent.units * center
}

// The value is too low for even the lowest M, or too high for even the highest.
pub spec fn Acceptance.rules_out(self, value: Reading) -> Bool {
  @each_within is some(percent)
    and (100_000_000_000 * (@reference.min.units - value.units)
        > percent.units * @reference.min.units
      or 100_000_000_000 * (value.units - @reference.max.units)
        > percent.units * @reference.max.units)
}

fn Acceptance.is_met(self, values: [Reading]) -> Bool {
  claim result == @allows(values)

  @has_value_in_bounds(values) and @has_each_within(values)
}

fn Acceptance.has_value_in_bounds(self, values: [Reading]) -> Bool {
  claim result == @allows_value(values)

  // Squaring would hide that the mean alone is too far from M.
  @room(values) >= 0 and @sides(values).holds()
}

fn Acceptance.has_each_within(self, values: [Reading]) -> Bool {
  claim result == @allows_each(values)

  @band(values)?.contains_all(values) else true
}

// It doesn't ask `widest_band`, whose big integers made the largest batch over ten times slower.
// Every reply has this run on each result for each later stage, and one M's bounds fit in an i128.
fn Acceptance.is_out_of_reach(self, value: Reading) -> Bool {
  claim result == @rules_out(value)

  // These are the very bounds that a report shows.
  claim result == (@widest_band() is some(band) and not band.contains(value))

  percent = @each_within else return false
  lowest = (i128(hundred.units) - percent.units) * @reference.min.units
  highest = (i128(hundred.units) + percent.units) * @reference.max.units
  not (lowest <= i128(hundred.units) * value.units <= highest)
}

// n M
pub fn Reference.target(self, values: [Reading]) -> i128 {
  claim result == @exact_target(values)

  min(max(sum(values), sum_at_mean(@min, values.size)), sum_at_mean(@max, values.size))
}

// n |M - mean|
pub fn Reference.gap(self, values: [Reading]) -> i128 { (@target(values) - sum(values)).abs() }

// n (max - |M - mean|)
pub fn Acceptance.room(self, values: [Reading]) -> i128 {
  sum_at_mean(@max, values.size) - @reference.gap(values)
}

// k sd <= max - |M - mean|, squared and multiplied by n²(n - 1). The sides have four times a
// Reading's places.
pub fn Acceptance.sides(self, values: [Reading]) -> Sides {
  one: Reading = 1
  Sides {
    observed: scatter(values).mul_int(values.size).mul(square(@k.units)),
    allowed: square(@room(values)).mul(square(one.units)).mul_int(values.size - 1),
  }
}

// ## each_within

// The results from so many percent below one M to as many above another. A mean seldom has an exact
// decimal, so each M is given times `count`.
pub data Band { percent: Reading, count: Size, low_target: i128, high_target: i128 }

// The results that are near enough to this sample's M.
pub fn Acceptance.band(self, values: [Reading]) -> Band? {
  target = @reference.target(values)
  Band { percent: try @each_within, count: values.size, low_target: target, high_target: target }
}

// The results that are near enough to some M that the reference allows.
pub fn Acceptance.widest_band(self) -> Band? {
  Band {
    percent: try @each_within,
    count: 1,
    low_target: @reference.min.units,
    high_target: @reference.max.units,
  }
}

// These three are multiplied by 100 and by `count`, and have twice a Reading's places.
pub fn Band.low(self) -> big.Integer { product(i128(hundred.units) - @percent.units, @low_target) }

pub fn Band.high(self) -> big.Integer {
  product(i128(hundred.units) + @percent.units, @high_target)
}

pub fn Band.scale(self, value: Reading) -> big.Integer {
  product(hundred.units, sum_at_mean(value, @count))
}

spec fn Band.allows(self, value: Reading) -> Bool {
  (hundred.units - @percent.units) * @low_target
    <= hundred.units * (value.units * @count)
    <= (hundred.units + @percent.units) * @high_target
}

pub fn Band.contains(self, value: Reading) -> Bool {
  claim result == @allows(value)

  @low().compare(@scale(value)) <= 0 and @scale(value).compare(@high()) <= 0
}

fn Band.contains_all(self, values: [Reading]) -> Bool {
  claim result == every value in values { @allows(value) }

  (some(lowest), some(highest)) = (values.min(), values.max()) else return true
  @contains(lowest) and @contains(highest)
}

fn product(one: i128, other: i128) -> big.Integer {
  big.Integer.from_i128(one).mul(big.Integer.from_i128(other))
}

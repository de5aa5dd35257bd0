// The limits that a team can put on a sample. Every bound is inclusive.
//
// A mean or a standard deviation seldom has an exact decimal, so no comparison here divides or
// takes a root. Both sides are multiplied out instead.
must only panic explicitly

part acceptance_value, acceptance_proofs

import big
import json { Json }
import ./measurements { Value, readings }
import ./statistics { Reading, exact_scatter, exact_sum, scatter, square, squared_deviations, sum }

pub const hundred: Reading = 100  // for the limits that are percentages

pub type Limit =
  | mean(Bounds)
  | individual(IndividualBounds)
  | range(Spread)  // the highest result less the lowest
  | sd(Spread)     // the sample standard deviation, which divides by n - 1
  | rsd(Spread)    // the same, as a percentage of the mean
  | acceptance_value(Acceptance)
  | complies(Compliance)

pub Limit is Json { tag = :member("of") }

pub data Bounds { min: Reading? = none, max: Reading? = none }
  where are_bounds(min, max), "needs a min or a max, and min can't be over max"

pub data IndividualBounds { min: Reading? = none, max: Reading? = none, allowed_outside: Size = 0 }
  where are_bounds(min, max), "needs a min or a max, and min can't be over max"

pub data Spread { max: Reading } where max >= 0, "max can't be negative"

pub data Compliance { allowed_outside: Size = 0 }

fn are_bounds(low: Reading?, high: Reading?) -> Bool {
  match (low, high) {
    (none, none) => false
    (some(lowest), some(highest)) => lowest <= highest
    else => true
  }
}

// What each limit means. A spec's arithmetic is that of whole numbers with no bound.
pub spec fn Limit.allows(self, values: [Value]) -> Bool {
  numbers = values.filter_map(value => value.reading())
  n = numbers.size
  total = exact_sum(numbers)
  match self {
    :mean(bounds) => {
      (if bounds.min is some(low) { n * low.units <= total })
        and (if bounds.max is some(high) { total <= n * high.units })
    }
    :individual(bounds) =>
      numbers.count(number => bounds.excludes(number)) <= bounds.allowed_outside
    :range(spread) => every a in numbers {
      every b in numbers { a.units - b.units <= spread.max.units }
    }
    :sd(spread) => exact_scatter(numbers) <= spread.max.units * spread.max.units * n * (n - 1)
    :rsd(spread) => {
      total != 0
        and exact_scatter(numbers) * n * 100_000_000_000 * 100_000_000_000
          <= spread.max.units * spread.max.units * (total * total) * (n - 1)
    }
    :acceptance_value(acceptance) => acceptance.allows(numbers)
    :complies(compliance) => {
      values.size - values.count(value => value is :complies) <= compliance.allowed_outside
    }
  }
}

pub fn Limit.is_met(self, values: [Value]) -> Bool {
  // **Exact decimals.** Nothing is rounded, and nothing overflows.
  claim result == @allows(values)

  match self {
    :mean(bounds) => bounds.contains_mean(readings(values))
    :individual(bounds) => bounds.count_outside(values) <= bounds.allowed_outside
    :range(spread) => spread.contains_range(values)
    :sd(spread) => spread.sd_sides(readings(values)).holds()
    :rsd(spread) => {
      // A mean of zero has no relative deviation.
      numbers = readings(values)
      sum(numbers) != 0 and spread.rsd_sides(numbers).holds()
    }
    :acceptance_value(acceptance) => acceptance.is_met(readings(values))
    :complies(compliance) => count_not_complying(values) <= compliance.allowed_outside
  }
}

pub proof fn deviations_are_the_textbooks(spread: Spread, values: [Value], numbers: [Reading]) {
  require numbers == readings(values), numbers.size >= 2

  spec n = numbers.size
  spec total = exact_sum(numbers)
  spec most = spread.max.units

  // Σ(x - mean)² / (n - 1) <= max²
  claim Limit.sd(spread).is_met(values)
    == (squared_deviations(numbers) <= most * most * n * n * (n - 1))

  // 100² Σ(x - mean)² / (n - 1) <= max² mean², where 100 is in a Reading's units.
  claim Limit.rsd(spread).is_met(values)
    == (total != 0
      and 100_000_000_000 * 100_000_000_000 * squared_deviations(numbers)
        <= most * most * total * total * (n - 1))

  statistics.scatter_is_the_textbooks(numbers)
}

// When part of a sample counts against a limit.
pub spec fn Limit.rules_out(self, values: [Value]) -> Bool {
  match self {
    :individual(_) | :range(_) | :complies(_) => not @allows(values)
    :acceptance_value(acceptance) => any value in values {
      value.reading() is some(number) and acceptance.rules_out(number)
    }
    else => false
  }
}

// Whether these values break the limit whatever is added to them.
pub fn Limit.is_out_of_reach(self, values: [Value]) -> Bool {
  claim result == @rules_out(values)

  match self {
    :individual(_) | :range(_) | :complies(_) => not @is_met(values)
    :acceptance_value(acceptance) => {
      values.any(value => value.reading() is some(number) and acceptance.is_out_of_reach(number))
    }
    :mean(_) | :sd(_) | :rsd(_) => false
  }
}

pub proof fn cannot_be_outweighed(limit: Limit, values: [Value], more: [Value]) {
  require (values + more).size <= Size.max_items()

  claim if limit.is_out_of_reach(values) { not limit.allows(values + more) }

  if limit is :acceptance_value(acceptance) { stays_outside(acceptance, readings(values + more)) }
}

// The smallest sample that could break the limit. On a smaller one it would check nothing.
pub fn Limit.smallest_sample(self) -> Int {
  match self {
    :mean(_) => 1
    :individual(bounds) => bounds.allowed_outside + 1
    :complies(compliance) => compliance.allowed_outside + 1
    :range(_) | :sd(_) | :rsd(_) | :acceptance_value(_) => 2
  }
}

// The max of a mean or an individual limit that has no min. A lower result never breaks one of
// those.
pub fn Limit.ceiling(self) -> Reading? {
  match self {
    :mean(bounds) if bounds.min is none => bounds.max
    :individual(bounds) if bounds.min is none => bounds.max
    else => none
  }
}

pub fn count_not_complying(values: [Value]) -> Int { values.count(value => value is not :complies) }

fn Bounds.contains_mean(self, values: [Reading]) -> Bool {
  total = sum(values)
  if @min is some(low) and total < sum_at_mean(low, values.size) { return false }
  if @max is some(high) and total > sum_at_mean(high, values.size) { return false }
  true
}

pub fn sum_at_mean(mean: Reading, count: Size) -> i128 { i128(mean.units) * count }

pub fn IndividualBounds.excludes(self, value: Reading) -> Bool {
  claim result == not ((@min else value) <= value <= (@max else value))

  (@min is some(low) and value < low) or (@max is some(high) and value > high)
}

// Each stage looks ahead at these two for all the later ones, so they don't copy out the readings.
fn IndividualBounds.count_outside(self, values: [Value]) -> Int {
  claim result == readings(values).count(number => @excludes(number))

  values.count(value => value.reading() is some(number) and @excludes(number))
}

fn Spread.contains_range(self, values: [Value]) -> Bool {
  claim result == every a in readings(values) {
    every b in readings(values) { a.units - b.units <= @max.units }
  }

  var ends: (Reading, Reading)? = none
  for done, value in values {
    invariant match ends {
      none => readings(values[..done]).is_empty()
      some((low, high)) => readings(values[..done]).has(low)
        and readings(values[..done]).has(high)
        and every number in readings(values[..done]) { low <= number <= high }
    }

    number = value.reading() else continue
    (low, high) = ends else (number, number)
    ends = (min(low, number), max(high, number))
  }

  (lowest, highest) = ends else return true
  i128(highest.units) - lowest.units <= @max.units
}

// The two sides of `observed <= allowed`.
pub data Sides { observed: big.Integer, allowed: big.Integer }

fn Sides.holds(self) -> Bool { @observed.compare(@allowed) <= 0 }

// sd <= max, squared and multiplied by n(n - 1). The sides have twice a Reading's places.
pub fn Spread.sd_sides(self, values: [Reading]) -> Sides {
  Sides {
    observed: scatter(values),
    allowed: square(@max.units).mul_int(values.size).mul_int(values.size - 1),
  }
}

// 100 sd <= max |mean|, squared and multiplied by n²(n - 1). The sides have four times a Reading's
// places.
pub fn Spread.rsd_sides(self, values: [Reading]) -> Sides {
  Sides {
    observed: scatter(values).mul_int(values.size).mul(square(hundred.units)),
    allowed: square(@max.units).mul(square(sum(values))).mul_int(values.size - 1),
  }
}

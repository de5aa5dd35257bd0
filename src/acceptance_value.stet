// The acceptance value, |M - mean| + k sd. M is the mean if that's within the reference, and
// otherwise the nearer bound.
part of limits

pub data Acceptance { k: Reading, max: Reading, reference: Reference }
  where k >= 0, "k can't be negative", max >= 0, "max can't be negative"

pub data Reference { min: Reading, max: Reading }
  where 0 < min <= max, "min has to be above 0, and can't be over max"

// n M
spec fn Reference.exact_target(self, values: [Reading]) -> Int {
  total = exact_sum(values)
  if total < values.size * @min.units { return values.size * @min.units }
  if total > values.size * @max.units { return values.size * @max.units }
  total
}

// n (max - |M - mean|), which is what's left for n k sd.
spec fn Acceptance.exact_room(self, values: [Reading]) -> Int {
  values.size * @max.units - (@reference.exact_target(values) - exact_sum(values)).abs()
}

spec fn Acceptance.allows(self, values: [Reading]) -> Bool {
  room = @exact_room(values)
  room >= 0
    and exact_scatter(values) * values.size * (@k.units * @k.units)
      <= room * room * 1_000_000_000 * 1_000_000_000 * (values.size - 1)
}

fn Acceptance.is_met(self, values: [Reading]) -> Bool {
  claim result == @allows(values)

  // Squaring would hide that the mean alone is too far from M.
  @room(values) >= 0 and @sides(values).holds()
}

// n M
pub fn Reference.target(self, values: [Reading]) -> i128 {
  min(max(sum(values), sum_at_mean(@min, values.size)), sum_at_mean(@max, values.size))
}

// n |M - mean|
pub fn Reference.gap(self, values: [Reading]) -> i128 { (@target(values) - sum(values)).abs() }

// n (max - |M - mean|)
pub fn Acceptance.room(self, values: [Reading]) -> i128 {
  sum_at_mean(@max, values.size) - @reference.gap(values)
}

// k sd <= max - |M - mean|, squared and multiplied by n²(n - 1). The sides have four times a
// Reading's places.
pub fn Acceptance.sides(self, values: [Reading]) -> Sides {
  one: Reading = 1
  Sides {
    observed: scatter(values).mul_int(values.size).mul(square(@k.units)),
    allowed: square(@room(values)).mul(square(one.units)).mul_int(values.size - 1),
  }
}

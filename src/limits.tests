import ./samples { numbers }

fn limit(text: Str) -> Limit { json.decode_strict<Limit>(text) }

test "a mean exactly on its bound meets it, where floats would miss" {
  exactly = limit(`{"of":"mean","min":0.15,"max":0.15}`)
  expect exactly.is_met(numbers([0.1, 0.2]))
  expect not exactly.is_met(numbers([0.1, 0.200000001]))
  expect not exactly.is_met(numbers([0.1, 0.199999999]))
}

test "a mean isn't rounded to its limit" {
  expect not limit(`{"of":"mean","min":95.0}`).is_met(numbers([95, 95, 94.999999999]))
}

test "only the allowed number of results may be outside" {
  bounds = limit(`{"of":"individual","min":85,"max":115,"allowed_outside":1}`)
  expect bounds.is_met(numbers([85, 115, 84.999999999]))
  expect not bounds.is_met(numbers([85, 115.000000001, 84.999999999]))
}

// The mean is 50, the range 0.2, the standard deviation 0.1 and the relative one 0.2%.
test "a spread exactly on its bound meets it" {
  values: List<Reading> = [50.1, 49.9, 50]
  expect limit(`{"of":"range","max":0.2}`).is_met(numbers(values))
  expect not limit(`{"of":"range","max":0.199999999}`).is_met(numbers(values))
  expect limit(`{"of":"sd","max":0.1}`).is_met(numbers(values))
  expect not limit(`{"of":"sd","max":0.099999999}`).is_met(numbers(values))
  expect limit(`{"of":"rsd","max":0.2}`).is_met(numbers(values))
  expect not limit(`{"of":"rsd","max":0.199999999}`).is_met(numbers(values))
}

test "a relative deviation goes by the mean's size, and a mean of zero has none" {
  expect limit(`{"of":"rsd","max":10}`).is_met(numbers([-9, -10, -11]))
  expect not limit(`{"of":"rsd","max":9}`).is_met(numbers([-9, -10, -11]))
  expect not limit(`{"of":"rsd","max":10}`).is_met(numbers([0, 0]))
}

fn acceptance(k: Str, max: Str) -> Limit {
  start = json.object().put("of", "acceptance_value").raw("k", k).raw("max", max)
  limit(start.raw("reference", `{"min":98.5,"max":101.5}`).finish())
}

// Each sample has an sd of 5, and its mean is 3 below the reference, within it or 3 above it.
test "an acceptance value exactly on its bound meets it" {
  below: List<Reading> = [90.5, 95.5, 100.5]
  (values, at, just_under) = each(
    (below, "15", "14.999999999"),
    ([95, 100, 105], "12", "11.999999999"),
    ([99.5, 104.5, 109.5], "15", "14.999999999"),
  )
  expect acceptance("2.4", at).is_met(numbers(values))
  expect not acceptance("2.4", just_under).is_met(numbers(values))
}

test "an acceptance value isn't met if it's over by less than any result could show" {
  expect not acceptance("0.000000001", "0").is_met(numbers([100, 100.000000001]))
  expect acceptance("0.000000001", "0").is_met(numbers([100, 100]))
}

test "a mean that's too far from M isn't saved by a small sd" {
  expect acceptance("2.4", "15").is_met(numbers([83.5, 83.5]))
  expect not acceptance("2.4", "15").is_met(numbers([80, 80]))
}

fn each_within_25() -> Limit {
  reference = Reference { min: 98.5, max: 101.5 }
  :acceptance_value(Acceptance { k: 0, max: 15, reference, each_within: 25 })
}

test "each result has to be within so many percent of the sample's own M, inclusive" {
  expect each_within_25().is_met(numbers([75, 125]))
  expect not each_within_25().is_met(numbers([74.999999999, 112.5, 112.500000001]))
  expect not each_within_25().is_met(numbers([87.499999999, 87.5, 125.000000001]))
  expect each_within_25().is_met(numbers([73.875, 100]))
}

test "only a result that's outside for every M puts an acceptance value out of reach" {
  expect not each_within_25().is_out_of_reach(numbers([73.875, 126.875]))
  expect each_within_25().is_out_of_reach(numbers([73.874999999]))
  expect each_within_25().is_out_of_reach(numbers([100, 126.875000001]))
  expect not acceptance("2.4", "15").is_out_of_reach(numbers([0, 1000]))
}

test "the largest readings don't overflow" {
  (lowest, highest) = (Reading.units(Int.min_value()), Reading.units(Int.max_value()))
  expect not Limit.range(Spread { max: highest }).is_met(numbers([lowest, highest]))
  expect not Limit.sd(Spread { max: highest }).is_met(numbers([lowest, highest]))
  expect Limit.rsd(Spread { max: 0 }).is_met(numbers(List.filled(1000, highest)))
  expect Limit.mean(Bounds { min: highest }).is_met(numbers(List.filled(1000, highest)))
}

test "a standard deviation agrees with the textbook's formula" (drawn: List<i8>, most: u8) {
  n = drawn.size
  total = drawn.sum(x => Int(x))

  // Σ(x - mean)² <= max²(n - 1), with each deviation multiplied by n to keep it whole.
  deviations = drawn.sum(x => (n * x - total) * (n * x - total))
  values = drawn.map(x => Reading.units(x))
  expect Limit.sd(Spread { max: Reading.units(most) }).is_met(numbers(values))
    == (deviations <= Int(most) * most * n * n * (n - 1))
}

test "a limit that's empty, backward, misspelled or too precise is refused" {
  text = each(
    `{"of":"mean"}`,
    `{"of":"individual","min":2,"max":1}`,
    `{"of":"mean","min":1,"maximum":2}`,
    `{"of":"sd","max":-1}`,
    `{"of":"median","max":1}`,
    `{"of":"mean","min":0.0000000001}`,
    `{"of":"acceptance_value","k":-1,"max":15,"reference":{"min":1,"max":2}}`,
    `{"of":"acceptance_value","k":2,"max":-1,"reference":{"min":1,"max":2}}`,
    `{"of":"acceptance_value","k":2,"max":15,"reference":{"min":0,"max":2}}`,
    `{"of":"acceptance_value","k":2,"max":15,"reference":{"min":2,"max":1}}`,
    `{"of":"acceptance_value","k":2,"max":15,"reference":{"max":1}}`,
    `{"of":"acceptance_value","k":2,"max":15,"reference":{"min":1,"max":2},"each_within":-1}`,
    `{"of":"acceptance_value","max":15,"reference":{"min":1,"max":2}}`,
  )
  expect limit(text) fails json.Error { .. }
}

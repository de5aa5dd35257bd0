import ./samples { numbers }

test "a mean is compared as a sum" {
  limit = Limit.mean(Bounds { min: 98, max: 102.5 })
  expect describe(limit) == "mean at least 98 and at most 102.5"
  expect steps(limit, numbers([97, 97, 98])) == [
    "mean = 292 / 3 = 97.333333333...",
    "sum = 292 < 3 * 98 = 294",
    "sum = 292 < 3 * 102.5 = 307.5",
  ]
}

test "the results that are outside their bounds are listed" {
  limit = Limit.individual(IndividualBounds { min: 65, allowed_outside: 1 })
  expect describe(limit) == "all but 1 at least 65"
  expect steps(limit, numbers([60, 65, 64.5])) == ["outside = [60, 64.5]", "2 outside > 1 allowed"]
}

test "a spread shows both sides of its comparison" {
  values: List<Reading> = [50.1, 49.9, 50]
  expect steps(:range(Spread { max: 0.1 }), numbers(values)) == ["range = 50.1 - 49.9 = 0.2 > 0.1"]
  expect steps(:sd(Spread { max: 0.1 }), numbers(values))
    == ["sd = 0.1", "3 * sum_of_squares - sum^2 = 0.06 = 0.1^2 * 3 * 2 = 0.06"]
  expect steps(:rsd(Spread { max: 2 }), numbers(values))
    == ["rsd = 0.2%", "100^2 * 3 * (3 * sum_of_squares - sum^2) = 1800 < 2^2 * sum^2 * 2 = 180000"]
  expect steps(:sd(Spread { max: 2 }), numbers([1, 3]))[0] == "sd = 1.414213562..."
  expect steps(:rsd(Spread { max: 2 }), numbers([1, -1])) == ["the mean is 0, so there is no rsd"]
}

test "an acceptance value shows its parts, and then the exact comparisons" {
  reference = limits.Reference { min: 98.5, max: 101.5 }
  limit = Limit.acceptance_value(Acceptance { k: 2.4, max: 15, reference })
  expect describe(limit) == "acceptance value at most 15, with k 2.4 and M from 98.5 to 101.5"
  expect steps(limit, numbers([103, 103, 88, 88, 95.5, 95.5, 95.5, 95.5, 95.5, 95.5])) == [
    "mean = 955 / 10 = 95.5",
    "sum = 955 < 10 * 98.5 = 985",
    "sum = 955 < 10 * 101.5 = 1015",
    "M = 98.5",
    "sd = 5",
    "acceptance value = |M - mean| + 2.4 * sd = 15",
    "10 * M = 985",
    "gap = |10 * M - sum| = 30 < 10 * 15 = 150",
    "2.4^2 * 10 * (10 * sum_of_squares - sum^2) = 129600 = 9 * (10 * 15 - gap)^2 = 129600",
  ]
  expect steps(limit, numbers([80, 80])).last() == "gap = |2 * M - sum| = 37 > 2 * 15 = 30"
}

test "each_within is compared with the sample's M, or with every M on part of a sample" {
  reference = limits.Reference { min: 98.5, max: 101.5 }
  limit = Limit.acceptance_value(Acceptance { k: 2, max: 15, reference, each_within: 25 })
  expect describe(limit).ends_with("M from 98.5 to 101.5, and each within 25% of M")
  expect steps(limit, numbers(List<Reading>.filled(29, 100) + [74])).last_items(5) == [
    "75% of M = 74.35",
    "125% of M = 123.916666666...",
    "outside = [74]",
    "100 * 30 * 74 = 222000 < 75 * 2974 = 223050",
    "100 * 30 * 100 = 300000 < 125 * 2974 = 371750",
  ]
  expect out_of_reach_steps(limit, numbers([73.8])) == [
    "75% of the lowest M = 73.875",
    "125% of the highest M = 126.875",
    "outside = [73.8]",
    "100 * 73.8 = 7380 < 75 * 98.5 = 7387.5",
    "100 * 73.8 = 7380 < 125 * 101.5 = 12687.5",
  ]
}

test "a sum reads back as what was added" (value: Reading) {
  expect Reading.read(sum([value])) == value
}

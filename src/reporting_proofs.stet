// What holds of results that are below a reporting limit.
part of stages

// `actual` has the same results, but with any number from 0 to the reporting limit in place of each
// one that's below it.
pub spec fn Test.could_really_be(self, reported: [Result], actual: [Result]) -> Bool {
  actual.size == reported.size and every i, place in reported {
    if place is some(:below(_)) {
      actual[i] is some(:number(number))
        and @reporting_limit is some(limit)
        and 0 <= number <= limit
    } else {
      actual[i] == place
    }
  }
}

pub proof fn passes_on_actual_results(test: Test, reported: [Result], actual: [Result]) {
  require test.could_really_be(reported, actual)
  require every place in reported {
    if place is some(:below(limit)) { test.reporting_limit == limit }
  }

  claim if test.decide(reported) is :pass { test.decide(actual) is :pass }

  // Lower results meet every limit that these did, so the same stage passes, if no earlier one
  // does.
  if test.reporting_limit is not none {
    prove every index in 0..test.stages.size {
      if test.passes_at(index, reported) { test.passes_at(index, actual) }
    } by {
      if test.passes_at(index, reported) { still_passes(test, index, reported, actual) }
    }

    passes_by_the_rule(test, reported)
  }
}

// Each place has the same result, or one that counts for no more.
spec fn is_no_higher(lower: [Result], higher: [Result]) -> Bool {
  lower.size == higher.size and every i, place in higher {
    lower[i] == place
      or (place is some(:below(limit)) and lower[i] is some(:number(number)) and number <= limit)
  }
}

proof fn still_passes(test: Test, index: Size, higher: [Result], lower: [Result]) {
  require test.reporting_limit is not none,
    is_no_higher(lower, higher),
    test.passes_at(index, higher)

  claim test.passes_at(index, lower)

  stage = test.stages[index]
  still_meets(stage.pass_if, higher[..stage.sample_size], lower[..stage.sample_size])
  prove every earlier in 0..index {
    all_allow(
      test.stages[earlier].widen_if,
      received(lower.first_items(test.stages[earlier].sample_size)),
    )
  } by {
    size = test.stages[earlier].sample_size
    still_meets(test.stages[earlier].widen_if, higher.first_items(size), lower.first_items(size))
  }
}

proof fn still_meets(wanted: [Limit], higher: [Result], lower: [Result]) {
  require is_no_higher(lower, higher), every limit in wanted { limit.ceiling() is not none }
  require all_allow(wanted, received(higher))

  claim all_allow(wanted, received(lower))

  prove every limit in wanted {
    if limit.allows(received(higher)) { limit.allows(received(lower)) }
  } by {
    if limit.ceiling() is some(most) { totals_are_no_higher(higher, lower, most) }
  }
}

proof fn totals_are_no_higher(higher: [Result], lower: [Result], most: Reading) {
  require is_no_higher(lower, higher)

  spec high = readings(received(higher))
  spec low = readings(received(lower))
  claim low.size == high.size and exact_sum(low) <= exact_sum(high)
  claim low.count(number => number > most) <= high.count(number => number > most)

  if higher.size > 0 {
    last = higher.size - 1
    totals_are_no_higher(higher[..last], lower[..last], most)
    one_more_reading(higher)
    one_more_reading(lower)
  }
}

proof fn one_more_reading(results: [Result]) {
  require results.size > 0

  spec earlier = readings(received(results[..results.size - 1]))
  claim if results[results.size - 1] is some(value) and value.reading() is some(number) {
    readings(received(results)) == earlier + [number]
  } else {
    readings(received(results)) == earlier
  }
}

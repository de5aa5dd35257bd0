// What holds of every test, whatever its limits and results are.
part of stages

// The rule as a pharmacopoeia would give it, with no looking ahead: the stage's whole sample is in,
// from the very first result, it meets the stage's limits, and each earlier stage allowed widening.
pub spec fn Test.passes_at(self, index: Int, results: [Result]) -> Bool {
  0 <= index < @stages.size
    and has_first(results, @stages[index].sample_size)
    and all_allow(@stages[index].pass_if, received(results[..@stages[index].sample_size]))
    and every earlier in 0..index {
      all_allow(
        @stages[earlier].widen_if,
        received(results.first_items(@stages[earlier].sample_size)),
      )
    }
}

spec fn all_allow(wanted: [Limit], values: [Value]) -> Bool {
  every limit in wanted { limit.allows(values) }
}

pub spec fn has_first(results: [Result], count: Int) -> Bool {
  count <= results.size and every i in 0..count { results[i] is not none }
}

// `later` has every result that `earlier` has, and perhaps more.
pub fn extends(later: [Result], earlier: [Result]) -> Bool {
  later.size == earlier.size and every i, result in earlier { result is none or later[i] == result }
}

pub proof fn passes_by_the_rule(test: Test, results: [Result]) {
  // **Passing.** A test passes exactly when one of its stages passes by the plain rule.
  claim (test.decide(results) is :pass)
    == any index in 0..test.stages.size { test.passes_at(index, results) }

  prove every stage in test.stages {
    (stage.values(results).size >= stage.sample_size) == has_first(results, stage.sample_size)
  }

  prove every index in 0..test.stages.size {
    if test.passes_at(index, results) { test.decide(results) is :pass }
  } by {
    current = test.current_stage(results)
    if test.passes_at(index, results) and current < index {
      leads_on_to(test, current, index, results)
    }
  }
}

// Looking ahead never cuts off a stage that would pass.
proof fn leads_on_to(test: Test, earlier: Size, index: Size, results: [Result]) {
  require earlier < index, test.passes_at(index, results)

  claim test.decide_stage(earlier, results) is (:pass | :widen)

  values = test.stages[earlier].values(results)
  stays_within_reach(test, earlier, index, test.stages[index].pass_if, results)
  prove every between in earlier + 1..index {
    could_meet(test.stages[between].widen_if, values)
  } by {
    stays_within_reach(test, earlier, between, test.stages[between].widen_if, results)
  }

  sizes_rise(test, earlier, index)
}

// A limit that a smaller sample put out of reach would be broken in the larger one too.
proof fn stays_within_reach(
  test: Test,
  earlier: Size,
  later: Size,
  wanted: [Limit],
  results: [Result],
) {
  require earlier < later < test.stages.size, all_allow(wanted, test.stages[later].values(results))

  claim could_meet(wanted, test.stages[earlier].values(results))

  small = min(test.stages[earlier].sample_size, results.size)
  large = min(test.stages[later].sample_size, results.size)
  prove received(results[..large]) == received(results[..small]) + received(results[small..large])

  prove every limit in wanted { not limit.is_out_of_reach(received(results[..small])) } by {
    // The larger sample only adds values, and no added value mends such a limit.
    limits.cannot_be_outweighed(limit, received(results[..small]), received(results[small..large]))
  }
}

proof fn sizes_rise(test: Test, earlier: Size, later: Size) {
  require earlier < later < test.stages.size

  claim test.stages[earlier].sample_size < test.stages[later].sample_size
}

pub proof fn decision_is_final(test: Test, earlier: [Result], later: [Result]) {
  require extends(later, earlier)

  // **Finality.** Once a test has passed or failed, no further result changes that.
  claim if test.decide(earlier) is not :wait { test.decide(later) == test.decide(earlier) }

  prove every index in 0..test.stages.size {
    if test.decide_stage(index, earlier) is not :wait {
      test.decide_stage(index, later) == test.decide_stage(index, earlier)
    }
  } by {
    stage_decision_is_final(test, index, earlier, later)
  }
}

pub proof fn never_narrows(test: Test, earlier: [Result], later: [Result]) {
  require extends(later, earlier)

  claim test.required_samples(earlier) <= test.required_samples(later)

  (was, now) = (test.current_stage(earlier), test.current_stage(later))
  stage_decision_is_final(test, now, earlier, later)
  if was < now { sizes_rise(test, was, now) }
}

pub proof fn every_result_counts(test: Test, earlier: [Result], later: [Result], index: Size) {
  require extends(later, earlier), index < test.required_samples(earlier)

  // **No testing away.** Whatever comes in afterward, the deciding stage is judged on this result.
  claim if earlier.get(index) is some(some(value)) {
    test.stages[test.current_stage(later)].values(later).has(value)
  }

  never_narrows(test, earlier, later)
}

// A test that's waiting goes on waiting until it gets a result that it called for.
pub proof fn waits_for_what_is_required(test: Test, earlier: [Result], later: [Result]) {
  require extends(later, earlier), test.decide(earlier) is :wait
  require every i, place in earlier.first_items(test.required_samples(earlier)) {
    later[i] == place
  }

  claim test.decide(later) is :wait
}

pub proof fn widens_only_when_borderline(test: Test, results: [Result], earlier: Size) {
  require earlier < test.current_stage(results)

  spec stage = test.stages[earlier]

  // **Widening.** A test only leaves a stage that was complete, didn't pass and allowed widening.
  claim has_first(results, stage.sample_size)
  claim not meets(stage.pass_if, received(results.first_items(stage.sample_size)))
  claim meets(stage.widen_if, received(results.first_items(stage.sample_size)))

  all_received(results.first_items(stage.sample_size))
}

proof fn stage_decision_is_final(test: Test, index: Size, earlier: [Result], later: [Result]) {
  require index < test.stages.size, extends(later, earlier)

  claim if test.decide_stage(index, earlier) is not :wait {
    test.decide_stage(index, later) == test.decide_stage(index, earlier)
  }

  size = test.stages[index].sample_size
  received_grows(earlier.first_items(size), later.first_items(size))
  prove every limit: Limit {
    if limit.is_out_of_reach(received(earlier.first_items(size))) {
      limit.is_out_of_reach(received(later.first_items(size)))
    }
  } by {
    stays_out_of_reach(limit, earlier.first_items(size), later.first_items(size))
  }

  fewer = received(earlier.first_items(size))
  more = received(later.first_items(size))
  prove every stage in test.stages {
    (if could_meet(stage.pass_if, more) { could_meet(stage.pass_if, fewer) })
      and (if could_meet(stage.widen_if, more) { could_meet(stage.widen_if, fewer) })
  }

  prove if test.could_pass_from(index, more) { test.could_pass_from(index, fewer) }
  met_is_within_reach(test.stages[index].pass_if, more)
  met_is_within_reach(test.stages[index].widen_if, more)
  prove if meets(test.stages[index].pass_if, more) { test.could_pass_from(index, more) }
  prove if meets(test.stages[index].widen_if, more) and test.could_pass_from(index + 1, more) {
    test.could_pass_from(index, more)
  }
}

proof fn met_is_within_reach(wanted: [Limit], values: [Value]) {
  require values.size <= Size.max_items()

  claim if meets(wanted, values) { could_meet(wanted, values) }

  prove every limit in wanted {
    if limit.is_met(values) { not limit.is_out_of_reach(values) }
  } by {
    limits.cannot_be_outweighed(limit, values, [])
  }
}

proof fn stays_out_of_reach(limit: Limit, earlier: [Result], later: [Result]) {
  require extends(later, earlier)

  claim if limit.is_out_of_reach(received(earlier)) { limit.is_out_of_reach(received(later)) }

  received_grows(earlier, later)
  if limit is :individual(bounds) {
    count_grows(
      earlier,
      later,
      value => value.reading() is some(number) and bounds.excludes(number),
    )
  }

  if limit is :complies(_) { count_grows(earlier, later, value => value is not :complies) }
}

proof fn count_grows(earlier: [Result], later: [Result], counts: fn(Value) -> Bool) {
  require extends(later, earlier)

  claim received(earlier).count(counts) <= received(later).count(counts)

  if earlier.size > 0 {
    count_grows(earlier[..earlier.size - 1], later[..later.size - 1], counts)
  }
}

proof fn received_grows(earlier: [Result], later: [Result]) {
  require extends(later, earlier)

  claim every value in received(earlier) { received(later).has(value) }
  claim if received(earlier).size == earlier.size { later == earlier }
}

pub proof fn all_received(results: [Result]) {
  claim received(results).size <= results.size
  claim (received(results).size == results.size) == every result in results { result is not none }

  if results.size > 0 { all_received(results[..results.size - 1]) }
}

pub proof fn waits_for_a_first_result(test: Test, results: [Result]) {
  require every place in results { place is none }

  claim test.decide(results) is :wait

  stage = test.stages[0]
  prove stage.values(results).is_empty()
  prove stage.sample_size >= 1 by { prove stage.pass_if[0].smallest_sample() >= 1 }
}

// How far a test is widened, and when it fails instead. The rules here call none of the code that
// decides a stage.
part of stages

// Each stage before this one was borderline.
pub spec fn Test.has_reached(self, index: Int, results: [Result]) -> Bool {
  0 <= index < @stages.size
    and every earlier in 0..index { @stages[earlier].is_borderline(results) }
}

spec fn Stage.is_borderline(self, results: [Result]) -> Bool {
  has_first(results, @sample_size)
    and not meets(@pass_if, received(results.first_items(@sample_size)))
    and meets(@widen_if, received(results.first_items(@sample_size)))
}

pub proof fn requires_by_the_rule(test: Test, results: [Result], required: Size) {
  require required == test.required_samples(results)

  // **Sample sizes.** A test calls for the sample of a stage that it has reached, and no more.
  claim any index, stage in test.stages {
    test.has_reached(index, results) and stage.sample_size == required
  }

  // Unless it has failed, it calls for the whole sample of each stage that it has reached.
  claim if test.decide(results) is not :fail {
    every index, stage in test.stages {
      if test.has_reached(index, results) { stage.sample_size <= required }
    }
  }

  current = test.current_stage(results)
  prove every earlier in 0..current {
    test.stages[earlier].is_borderline(results)
      and test.stages[earlier].sample_size < test.stages[current].sample_size
  } by {
    sizes_rise(test, earlier, current)
    widens_only_when_borderline(test, results, earlier)
  }
}

pub spec fn Test.is_hopeless(self, results: [Result]) -> Bool {
  every index in 0..@stages.size { @is_ruled_out(index, results) }
}

// The stage can't pass, because one of its limits is broken, or a `widen_if` on the way to it.
spec fn Test.is_ruled_out(self, index: Int, results: [Result]) -> Bool {
  opaque
  0 <= index < @stages.size
    and (@stages[index].cannot_pass(results)
      or any earlier in 0..index { @stages[earlier].cannot_widen(results) })
}

spec fn Stage.cannot_pass(self, results: [Result]) -> Bool { @breaks(@pass_if, results) }
spec fn Stage.cannot_widen(self, results: [Result]) -> Bool { @breaks(@widen_if, results) }

// More results could mend a mean or a deviation, so those count only once their sample is complete.
spec fn Stage.breaks(self, wanted: [Limit], results: [Result]) -> Bool {
  opaque
  values = received(results.first_items(@sample_size))
  any limit in wanted {
    if has_first(results, @sample_size) {
      not limit.allows(values)
    } else {
      limit.rules_out(values)
    }
  }
}

pub proof fn fails_by_the_rule(test: Test, results: [Result], required: [Result]) {
  require required == results.first_items(test.required_samples(results))

  // **Failing.** A test fails exactly when the results that it called for rule out every stage.
  claim (test.decide(results) is :fail) == test.is_hopeless(required)

  current = test.current_stage(results)
  values = received(required)
  prove every index in 0..current {
    test.stages[index].cannot_pass(required) and not test.stages[index].cannot_widen(required)
  } by {
    sizes_rise(test, index, current)
    widens_only_when_borderline(test, results, index)
    size = test.stages[index].sample_size
    prove required.first_items(size) == results.first_items(size)
  }

  stage = test.stages[current]
  judged_on_all(stage, required)

  if values.size < stage.sample_size {
    looks_ahead(test, current, required)
  } else if meets(stage.pass_if, values) {
    // This stage passes, so there's one that isn't ruled out.
    prove not test.is_ruled_out(current, required)
  } else if meets(stage.widen_if, values) {
    looks_ahead(test, current + 1, required)
  }
}

// `first` is the first stage whose sample isn't complete.
proof fn looks_ahead(test: Test, first: Int, results: [Result]) {
  require 0 <= first <= test.stages.size
  require every index in 0..first {
    test.stages[index].cannot_pass(results) and not test.stages[index].cannot_widen(results)
  }

  require every index in first..test.stages.size {
    results.size <= test.stages[index].sample_size
      and received(results).size < test.stages[index].sample_size
  }

  claim test.could_pass_from(first, received(results)) != test.is_hopeless(results)

  values = received(results)
  prove every index in first..test.stages.size {
    stage = test.stages[index]
    stage.cannot_pass(results) != could_meet(stage.pass_if, values)
      and stage.cannot_widen(results) != could_meet(stage.widen_if, values)
  }

  prove every index in first..test.stages.size {
    test.is_ruled_out(index, results) != test.could_pass_at(index, first, values)
  }
}

proof fn judged_on_all(stage: Stage, results: [Result]) {
  require results.size <= stage.sample_size

  spec values = received(results)
  claim values.size <= results.size
  claim if values.size < stage.sample_size {
    stage.cannot_pass(results) != could_meet(stage.pass_if, values)
      and stage.cannot_widen(results) != could_meet(stage.widen_if, values)
  } else {
    stage.cannot_pass(results) != meets(stage.pass_if, values)
      and stage.cannot_widen(results) != meets(stage.widen_if, values)
  }

  prove results.first_items(stage.sample_size) == results
  all_received(results)
}

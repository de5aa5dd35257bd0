// One laboratory test, and how its results take it from stage to stage.
must only panic explicitly

part stage_proofs, widening_proofs, reporting_proofs

import ./limits { Limit }
import ./measurements { Value, readings }
import ./names { Name }
import ./statistics { Reading, exact_sum }

// Every reply has its test judged again from the first stage, so there can't be thousands.
const max_stages = 10

// A test has a place for each sample's result, so the order of arrival leaves no trace.
pub type Result = Value?

pub data Stage {
  sample_size: Size,  // in all, counting the samples of the earlier stages
  pass_if: List<Limit>,
  // what a sample that doesn't pass has to meet, to count as borderline
  widen_if: List<Limit> = [],
}
  where not pass_if.is_empty(), "pass_if needs a limit",
    sample_size >= 2 or not (has_acceptance_value(pass_if) or has_acceptance_value(widen_if)),
    "an acceptance_value needs a sample of 2 or more",
    suit(pass_if, sample_size) and suit(widen_if, sample_size),
    "the sample is too small to break one of its limits"

fn has_acceptance_value(limits: [Limit]) -> Bool {
  limits.any(limit => limit is :acceptance_value(_))
}

fn suit(limits: [Limit], sample_size: Size) -> Bool {
  limits.all(limit => limit.smallest_sample() <= sample_size)
}

pub data Test { name: Name, unit: Text, stages: List<Stage>, reporting_limit: Reading? = none }
  where 1 <= stages.size <= max_stages, "a test needs 1 to 10 stages",
    every i in 1..stages.size { stages[i - 1].sample_size < stages[i].sample_size },
    "each stage needs a larger sample_size than the one before",
    stages[stages.size - 1].widen_if.is_empty(), "the last stage can't have widen_if",
    all_limits(stages, limit => limit is :complies(_))
      or all_limits(stages, limit => limit is not :complies(_)),
    "a test with a complies limit can have no other kind",
    reporting_limit is none or all_limits(stages, limit => limit is not :complies(_)),
    "a test with a complies limit can't have a reporting_limit",
    if reporting_limit is some(least) { least > 0 }, "reporting_limit has to be above 0",
    reporting_limit is none or all_limits(stages, limit => limit.ceiling() is not none),
    "with a reporting_limit, each limit has to be a mean or an individual, with no min",
    if reporting_limit is some(least) {
      all_limits(stages, limit => limit.ceiling() is some(most) and most >= least)
    }, "a limit's max can't be lower than the reporting_limit"

fn all_limits(stages: [Stage], is_fit: fn(Limit) -> Bool) -> Bool {
  stages.all(stage => stage.pass_if.all(is_fit) and stage.widen_if.all(is_fit))
}

// Whether its results comply or don't, and so aren't numbers.
pub fn Test.is_qualitative(self) -> Bool { all_limits(@stages, limit => limit is :complies(_)) }

// Whether the value can be a result of this test.
pub fn Test.takes(self, value: Value) -> Bool {
  match value {
    :number(_) => not @is_qualitative()
    :below(limit) => @reporting_limit == limit
    :complies | :does_not_comply => @is_qualitative()
  }
}

pub type Decision = pass | fail | widen | wait

pub fn received(results: [Result]) -> List<Value> {
  claim if results.all(place => place is not none) {
    result.size == results.size and every i, value in result { results[i] == some(value) }
  }

  // With gaps too, no result is left out, made up or counted twice.
  claim every value: Value {
    result.count(each => each == value) == results.count(place => place == some(value))
  }

  results.filter_map(place => place)
}

// The values that the stage is judged on. They start at the test's first sample, in every stage.
pub fn Stage.values(self, results: [Result]) -> List<Value> {
  received(results.first_items(@sample_size))
}

pub fn Test.decide_stage(self, index: Size, results: [Result]) -> Decision {
  require index < @stages.size

  stage = @stages[index]
  values = stage.values(results)
  if values.size < stage.sample_size {
    return if @could_pass_from(index, values) { :wait } else { :fail }
  }

  if meets(stage.pass_if, values) { return :pass }
  if meets(stage.widen_if, values) and @could_pass_from(index + 1, values) { :widen } else { :fail }
}

fn meets(limits: [Limit], values: [Value]) -> Bool {
  claim result == every limit in limits { limit.is_met(values) }

  limits.all(limit => limit.is_met(values))
}

fn could_meet(limits: [Limit], values: [Value]) -> Bool {
  claim result == every limit in limits { not limit.is_out_of_reach(values) }

  limits.all(limit => not limit.is_out_of_reach(values))
}

fn Test.could_pass_from(self, first: Int, values: [Value]) -> Bool {
  require first >= 0

  any index in first..@stages.size { @could_pass_at(index, first, values) }
}

// A stage is no help if it lies behind a `widen_if` that's already broken.
fn Test.could_pass_at(self, index: Int, first: Int, values: [Value]) -> Bool {
  require 0 <= first <= index < @stages.size

  could_meet(@stages[index].pass_if, values)
    and every earlier in first..index { could_meet(@stages[earlier].widen_if, values) }
}

// The index of the stage that the test has reached.
pub fn Test.current_stage(self, results: [Result]) -> Size {
  claim result < @stages.size and @decide_stage(result, results) is not :widen
  claim every earlier in 0..result { @decide_stage(earlier, results) is :widen }

  last = @stages.size - 1
  for index in 0..last {
    if @decide_stage(index, results) is not :widen { return index }
  }

  last
}

pub fn Test.decide(self, results: [Result]) -> Decision {
  @decide_stage(@current_stage(results), results)
}

// How many samples the test has called for so far.
pub fn Test.required_samples(self, results: [Result]) -> Size {
  @stages[@current_stage(results)].sample_size
}

pub fn Test.most_samples(self) -> Size { @stages[@stages.size - 1].sample_size }

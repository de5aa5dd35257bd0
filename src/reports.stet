// A batch's verdict and all that led to it, as a client gets it. Decimals are sent as strings,
// since many JSON readers would round a number.
import json { Json }
import ./arithmetic
import ./batches { Batch, Verdict }
import ./limits { Limit }
import ./measurements { Value, readings }
import ./names { BatchId, Name }
import ./sheets { Dispute, Sheet }
import ./stages { Decision, Result, Test }
import ./statistics { Reading }

pub data Report is Json {
  batch: BatchId,
  product: Name,
  verdict: Verdict,
  reasons: List<Text>,  // why it didn't pass
  tests: List<TestReport>,
}

pub data TestReport {
  name: Name,
  unit: Text,
  decision: Decision,
  results: List<Text?>,
  incidents: List<Text>,
  stages: List<StageReport>,
}

pub data StageReport {
  stage: Int,
  sample_size: Int,
  received: Int,
  sum: Text?,  // none if the results aren't numbers
  sum_of_squares: Text?,
  pass_if: List<Check>,
  widen_if: List<Check>,
  out_of_reach: List<Check>,  // the limits of later stages that are already broken
  decision: Decision,
}

pub StageReport is Json { writes_null = true }

pub data Check { limit: Text, status: Status, arithmetic: List<Text> }
pub type Status = met | broken | undecided

pub fn of(id: BatchId, batch: Batch) -> Report {
  claim result.verdict == batch.verdict()

  Report {
    batch: id,
    product: batch.product,
    verdict: batch.verdict(),
    reasons: reasons(batch),
    tests: batch.sheets.map(sheet => report_test(sheet)),
  }
}

fn reasons(batch: Batch) -> List<Text> {
  is_held = batch.verdict() is :hold
  var found = List<Text>()
  for sheet in batch.sheets {
    name = sheet.test.name
    if sheet.is_retested() {
      found.push("{name} was retested")
    } else if sheet.decision() is :fail {
      found.push("{name} failed at stage {sheet.test.current_stage(sheet.judged()) + 1}")
    }

    if sheet.decision() is :wait and is_held {
      found.push("{name} is missing {sheet.missing().size.with_noun("result", "results")}")
    }

    if not sheet.disputes.is_empty() { found.push("{name} has a disputed result") }
  }

  found
}

fn report_test(sheet: Sheet) -> TestReport {
  judged = sheet.judged()
  stage_count = sheet.test.current_stage(judged) + 1
  TestReport {
    name: sheet.test.name,
    unit: sheet.test.unit,
    decision: sheet.decision(),
    results: sheet.required().map(place => place.map(value => value.text())),
    incidents: incidents(sheet),
    stages: List.filled_by(stage_count, index => report_stage(sheet.test, index, judged)),
  }
}

// Whatever the laboratory sent that isn't among the report's results.
fn incidents(sheet: Sheet) -> List<Text> {
  counted = sheet.required().size
  var found = List<Text>()
  for index, place in sheet.judged() {
    if sheet.failures.get(index) is some(failures) {
      attempts = failures.count.with_noun("failed attempt", "failed attempts")
      found.push("sample {index + 1} had {attempts}: {failures.last_reason}")
    }

    if index >= counted and place is some(value) {
      found.push("sample {index + 1} has the value {value.text()} but is not counted")
    }

    for dispute in disputes_besides(place, sheet, index) {
      found.push("sample {index + 1} has the disputed value {dispute_text(dispute)}")
    }
  }

  found
}

// What else was sent for a sample, in the order that it came.
fn disputes_besides(judged: Result, sheet: Sheet, index: Size) -> List<Dispute> {
  var sent = List<Dispute>()
  if sheet.results[index] is some(first) { sent.push(:value(first)) }
  if sheet.disputes.get(index) is some(disputed) { sent.append(disputed.keys()) }
  sent.filter(dispute => not (dispute is :value(value) and value == judged))
}

fn dispute_text(dispute: Dispute) -> Text {
  match dispute {
    :value(value) => value.text()
    :unreadable(text) => text
  }
}

fn report_stage(test: Test, index: Size, results: [Result]) -> StageReport {
  stage = test.stages[index]
  values = stage.values(results)
  is_complete = values.size == stage.sample_size
  numbers: List<Reading>? = if test.is_qualitative() { none } else { readings(values) }

  var out_of_reach = List<Check>()
  for later in index + 1..test.stages.size {
    ahead = test.stages[later]
    out_of_reach.append(already_broken("stage {later + 1}", ahead.pass_if, values))
    out_of_reach.append(already_broken("stage {later + 1} widen_if", ahead.widen_if, values))
  }

  StageReport {
    stage: index + 1,
    sample_size: stage.sample_size,
    received: values.size,
    sum: numbers.map(given => arithmetic.sum(given)),
    sum_of_squares: numbers.map(given => arithmetic.sum_of_squares(given)),
    pass_if: stage.pass_if.map(limit => check(limit, values, is_complete)),
    widen_if: stage.widen_if.map(limit => check(limit, values, is_complete)),
    out_of_reach,
    decision: test.decide_stage(index, results),
  }
}

fn already_broken(label: Str, limits: [Limit], values: [Value]) -> List<Check> {
  limits.filter(limit => limit.is_out_of_reach(values)).map(limit => {
    broken = check(limit, values, false)
    Check { ..broken, limit: "{label}: {broken.limit}" }
  })
}

fn check(limit: Limit, values: [Value], is_complete: Bool) -> Check {
  description = arithmetic.describe(limit)
  if is_complete {
    status: Status = if limit.is_met(values) { :met } else { :broken }
    Check { limit: description, status, arithmetic: arithmetic.steps(limit, values) }
  } else if limit.is_out_of_reach(values) {
    steps = arithmetic.out_of_reach_steps(limit, values)
    Check { limit: description, status: :broken, arithmetic: steps }
  } else {
    Check { limit: description, status: :undecided, arithmetic: [] }
  }
}

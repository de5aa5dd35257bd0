import sim
import ./limits { Acceptance, Bounds, Compliance, IndividualBounds, Limit, Reference, Spread }
import ./measurements { Value }
import ./samples { tablets }
import ./statistics { Reading }

fn Batch.wanted_names(self) -> List<Text> {
  @wanted().map(sample => "{@sheets[sample.sheet].test.name} {sample.index + 1}")
}

test "every test's first stage is wanted at once, and a second stage only when it's borderline" {
  expect tablets([]).wanted_names() == ["assay 1", "assay 2", "water 1"]
  expect tablets([100, 100]).wanted_names() == ["water 1"]
  expect tablets([97, 98]).wanted_names() == ["assay 3", "assay 4", "water 1"]
}

test "a batch is held until its last result is in" {
  var batch = tablets([100, 100])
  expect batch.record("water", 0, :failed("spilled")) == :recorded
  expect batch.verdict() == :hold
  expect batch.record("water", 0, :measured(:number(0.5))) == :recorded
  expect batch.verdict() == :pass
}

test "one failed test rejects the batch, and nothing more is wanted" {
  expect tablets([90, 90]).verdict() == :reject
  expect tablets([90, 90]).wanted() == []
}

test "a result for a sample that no stage has changes nothing" {
  var batch = tablets([100])
  (test, index) = each(("water", 1), ("assay", 4), ("color", 0))
  expect batch.record(test, index, :measured(:number(100))) == :not_requested
  expect batch == tablets([100])
}

test "a repeated value is harmless, and a different one holds the batch, or rejects it if it's bad" {
  (second, verdict) =
    each((Reply.measured(:number(0.2)), Verdict.hold), (:measured(:number(0.9)), :reject))
  var batch = tablets([100, 100])
  for _ in 0..2 {
    expect batch.record("water", 0, :measured(:number(0.1))) == :recorded
  }

  expect batch.verdict() == :pass
  for _ in 0..2 { expect batch.record("water", 0, second) == :disputed }
  expect batch.record("water", 0, :measured(:number(0.1))) == :recorded
  expect batch.verdict() == verdict
}

test "a better second value doesn't lift a rejection" {
  var batch = tablets([90, 100])
  expect batch.record("assay", 0, :measured(:number(100))) == :disputed
  expect batch.verdict() == :reject
}

// ## The same replies in another order

type Slot = Int where 0 <= it <= 4

const slots: List<(Text, Size)> = [
  ("water", 0),
  ("assay", 0),
  ("assay", 1),
  ("assay", 2),
  ("assay", 3),
]

table Answer | assay: Reply            | water: Reply {
  good       | :measured(:number(100)) | :measured(:number(0.1))
  fair       | :measured(:number(99))  | :measured(:number(0.2))
  borderline | :measured(:number(97))  | :measured(:number(0.5))
  bad        | :measured(:number(80))  | :measured(:number(0.6))
  garbled    | :unreadable("ND")       | :unreadable("ND")
  nothing    | :failed("spilled")      | :failed("spilled")
}

type Replies = List<(Slot, Answer)> where it.size <= 7

fn after_replies(replies: [(Slot, Answer)]) -> Batch {
  var batch = tablets([])
  for (slot, answer) in replies {
    was_rejected = batch.verdict() is :reject
    (test, index) = slots[slot]
    _ = batch.record(test, index, if test == "water" { answer.water } else { answer.assay })
    if was_rejected { expect batch.verdict() == :reject }
  }

  batch
}

test "the same replies give the same verdict, and want the same samples, in any order" (
  is_widened: Bool,
  drawn: Replies,
) {
  // Drawn replies would seldom reach the second stage by themselves.
  lead_in: List<(Slot, Answer)> = if is_widened { [(1, :borderline), (2, :borderline)] } else { [] }
  replies = lead_in + drawn
  var shuffled = List<(Slot, Answer)>()
  for reply in replies { shuffled.insert(Sim.below(shuffled.size + 1), reply) }

  batch = after_replies(replies)
  for other in [after_replies(shuffled), after_replies(replies.reversed())] {
    expect (other.verdict(), other.wanted()) == (batch.verdict(), batch.wanted())
  }
}

// ## A plain model
//
// It judges whole numbers in the textbook's way, and calls none of the real code. A laboratory has
// a fixed answer for each sample, which is none if it can't measure it.

type Small = Int where 0 <= it <= 5

type Kind =
  | mean
  | mean_at_most
  | individual
  | none_over
  | one_outside
  | range
  | sd
  | rsd
  | acceptance
  | each_within

data Rule { kind: Kind, bound: Small }
data PlainStage { first: Rule, second: Rule?, widen_if: Rule? }

const sample_sizes = [2, 3, 5]

fn Rule.holds(self, xs: [Int]) -> Bool {
  (n, total, bound) = (xs.size, xs.sum(), Int(@bound))
  deviations = xs.sum(x => (n * x - total).pow(2))  // n² times Σ(x - mean)²
  match @kind {
    :mean => total >= bound * n
    :mean_at_most => total <= bound * n
    :individual => xs.all(x => x >= bound)
    :none_over => xs.all(x => x <= bound)
    :one_outside => xs.count(x => x > bound) <= 1
    :range => xs.all(a => xs.all(b => a - b <= bound))
    :sd => deviations <= (bound * n).pow(2) * (n - 1)
    :rsd => total != 0 and 100 * deviations <= (bound * total).pow(2) * (n - 1)
    // M is from 2 to 3, and k is 2.
    :acceptance => {
      left = bound * n - max(max(2 * n - total, total - 3 * n), 0)
      left >= 0 and 4 * deviations <= left.pow(2) * (n - 1)
    }
    // The same M, and a percentage that's 20 times the bound.
    :each_within => {
      center = total.clamp(2 * n, 3 * n)
      xs.all(x => 5 * (n * x - center).abs() <= bound * center)
    }
  }
}

fn plainly_passes(plan: [PlainStage], answers: [Small?]) -> Bool {
  var xs = List<Int>()
  for index, stage in plan {
    while xs.size < sample_sizes[index] { xs.push(answers[xs.size] else return false) }
    if stage.first.holds(xs) and (stage.second?.holds(xs) else true) { return true }
    if not (stage.widen_if?.holds(xs) else true) { return false }
  }

  false
}

// Whether the results that are in count against a sample of this size. More results could mend an
// average or a deviation, but not one of the others.
fn Rule.is_broken(self, xs: [Int], sample_size: Int) -> Bool {
  if @kind is :each_within and xs.size < sample_size {
    return xs.any(x => 5 * x < 2 * (5 - @bound) or 5 * x > 3 * (5 + @bound))
  }

  (xs.size == sample_size or @kind is (:individual | :none_over | :one_outside | :range))
    and not @holds(xs)
}

// The verdict of the first stage that the results in hand don't rule out.
fn plain_verdict(plan: [PlainStage], known: [Small?]) -> Verdict {
  for index, stage in plan {
    size = sample_sizes[index]
    xs = known[..size].filter_map(place => place.map(x => Int(x)))
    if not stage.first.is_broken(xs, size) and not (stage.second?.is_broken(xs, size) else false) {
      return if xs.size == size { :pass } else { :hold }
    }

    if stage.widen_if?.is_broken(xs, size) else false { return :reject }
  }

  :reject
}

// A test that's held needs the rest of its first incomplete sample.
fn plainly_wanted(plan: [PlainStage], known: [Small?]) -> List<Int> {
  if plain_verdict(plan, known) is not :hold { return [] }
  size = sample_sizes.first_where(each => known[..each].has(none)) else panic("it's complete")
  List.filled_by(size, index => index).filter(index => known[index] is none)
}

fn Rule.limit(self) -> Limit {
  bound = Reading.units(@bound * 1_000_000_000)
  match @kind {
    :mean => :mean(Bounds { min: bound })
    :mean_at_most => :mean(Bounds { max: bound })
    :individual => :individual(IndividualBounds { min: bound })
    :none_over => :individual(IndividualBounds { max: bound })
    :one_outside => :individual(IndividualBounds { max: bound, allowed_outside: 1 })
    :range => :range(Spread { max: bound })
    :sd => :sd(Spread { max: bound })
    :rsd => :rsd(Spread { max: bound * 10 })
    :acceptance => {
      :acceptance_value(Acceptance { k: 2, max: bound, reference: Reference { min: 2, max: 3 } })
    }
    :each_within => :acceptance_value(Acceptance {
      k: 0,
      max: 5,
      reference: Reference { min: 2, max: 3 },
      each_within: bound * 20,
    })
  }
}

fn real_test(name: Name, plan: [PlainStage]) -> stages.Test {
  real_test_by(name, plan, rule => rule.limit())
}

fn real_test_by(name: Name, plan: [PlainStage], limit_for: fn(Rule) -> Limit) -> stages.Test {
  real_stages = List.filled_by(plan.size, index => stages.Stage {
    sample_size: sample_sizes[index],
    pass_if: [some(plan[index].first), plan[index].second].filter_map(rule => rule).map(limit_for),
    widen_if: if index < plan.size - 1 and plan[index].widen_if is some(rule) {
      [limit_for(rule)]
    } else {
      []
    },
  })

  stages.Test { name, unit: "", stages: real_stages }
}

data Trial { plan: [PlainStage; 3], values: [Small; 5], lost: Small }

fn Trial.answers(self) -> List<Small?> {
  List.filled_by(5, index => if index == @lost { none } else { some(@values[index]) })
}

fn Batch.expect_as_modeled(self, trials: [Trial], known: [[Small?; 5]]) {
  verdicts = List.filled_by(trials.size, sheet => plain_verdict(trials[sheet].plan, known[sheet]))
  if verdicts.has(:reject) {
    expect @verdict() == :reject and @wanted() == []
    return
  }

  expect @verdict() == if verdicts.has(:hold) { :hold } else { :pass }

  var wanted = List<Sample>()
  for sheet, trial in trials {
    for index in plainly_wanted(trial.plan, known[sheet]) { wanted.push(Sample { sheet, index }) }
  }

  expect @wanted() == wanted
}

// Answers the wanted samples one at a time, and compares the batch with the model after each.
// `choose` picks one of so many.
fn run_to_end(trials: [Trial], choose: fn(Int) -> Int) -> Verdict {
  tests = List.filled_by(trials.size, index => real_test("{index}", trials[index].plan))
  var batch = Batch(Product { name: "trial", tests })
  var known = List<[Small?; 5]>.filled(trials.size, [none; 5])
  loop {
    batch.expect_as_modeled(trials, known)
    open = batch.wanted().filter(sample => sample.index != trials[sample.sheet].lost)
    if open.is_empty() { return batch.verdict() }
    Sample { sheet, index } = open[choose(open.size)]
    known[sheet][index] = trials[sheet].values[index]
    value = Reading.units(trials[sheet].values[index] * 1_000_000_000)
    expect batch.record("{sheet}", index, :measured(:number(value))) == :recorded
  }
}

test "in any order, a batch has the plain model's verdict" (first: Trial, second: Trial?) {
  trials = [some(first), second].filter_map(trial => trial)
  verdict = run_to_end(trials, count => Sim.below(count))
  expect (verdict is :pass) == trials.all(trial => plainly_passes(trial.plan, trial.answers()))
  expect verdict == run_to_end(trials, _ => 0)
}

// Drawn plans seldom get far, so this tries every way to open or shut each stage.
test "whichever stages a low result rules out, a batch has the plain model's verdict" {
  rules = [
    Rule { kind: :individual, bound: 2 },  // the low result breaks this for good
    Rule { kind: :mean, bound: 5 },        // and this, once the sample is complete
    Rule { kind: :mean, bound: 0 },        // but never this
  ]

  var stage_plans = List<PlainStage>(), verdicts = Set<Verdict>()
  for first in rules {
    for gate in rules {
      stage_plans.push(PlainStage { first, second: none, widen_if: gate })
    }
  }

  for one in stage_plans {
    for two in stage_plans {
      for first in rules {
        plan = [one, two, PlainStage { first, second: none, widen_if: none }]
        for lost in 0..=5 {
          verdicts.add(run_to_end([Trial { plan, values: [1, 5, 5, 5, 5], lost }], _ => 0))
        }
      }
    }
  }

  expect verdicts.size == 3
}

// ## Early and extra values, against the model

// The results that count: those up to the end of the first sample that isn't complete.
fn plainly_counted(known: [Small?]) -> List<Small?> {
  size = sample_sizes.first_where(each => known[..each].has(none)) else 5
  List.filled_by(5, index => if index < size { known[index] } else { none })
}

// `given` has each sample's different values.
fn Batch.expect_ways_as_modeled(self, plan: [PlainStage], given: [List<Small>]) {
  ways = [given.map(values => values.min()), given.map(values => values.max())].map(
    way => plainly_counted(way)
  )
  verdicts = ways.map(way => plain_verdict(plan, way))
  extra_values = given.sum(values => max(values.size - 1, 0))
  if extra_values >= 2 or verdicts.has(:reject) {
    expect @verdict() == :reject and @wanted() == []
    return
  }

  expect @verdict() == if extra_values == 1 { :hold } else { verdicts[0] }

  var wanted = ways.flat_map(way => plainly_wanted(plan, way)).sorted()
  wanted.dedup()
  expect @wanted().map(sample => Int(sample.index)) == wanted
}

test "with early and extra values in any order, a batch has the plain model's verdict" (
  trial: Trial,
  extras: [(Slot, Small); 2],
) {
  var replies = List<(Slot, Small)>()
  for index, value in trial.values { replies.insert(Sim.below(replies.size + 1), (index, value)) }
  replies.insert(Sim.below(replies.size + 1), extras[0])
  replies.push(extras[1])  // It comes last, so that most of the run has two ways to judge.

  var batch = Batch(Product { name: "trial", tests: [real_test("assay", trial.plan)] })
  var given = List<List<Small>>.filled(5, [])
  for (index, value) in replies {
    _ = batch.record("assay", index, :measured(:number(Reading.units(value * 1_000_000_000))))
    given[index].push_unique(value)
    batch.expect_ways_as_modeled(trial.plan, given)
  }
}

// ## Results that aren't numbers, against the model

// The drawn plan, with only these kinds of rule, and bounds from `low` to `high`.
fn Trial.plan_of(self, kinds: [Kind], low: Small, high: Small) -> List<PlainStage> {
  @plan.map(stage => PlainStage {
    first: stage.first.among(kinds, low, high),
    second: stage.second?.among(kinds, low, high),
    widen_if: stage.widen_if?.among(kinds, low, high),
  })
}

fn Rule.among(self, kinds: [Kind], low: Small, high: Small) -> Rule {
  Rule { kind: kinds[Int(@kind) % kinds.size], bound: @bound.clamp(low, high) }
}

// Sends the results in any order. Each comes with the number that the model takes it for.
fn run_as_modeled(test: stages.Test, plan: [PlainStage], results: [(Value, Small)]) -> Verdict {
  var order = List<Size>()
  for index in 0..5 { order.insert(Sim.below(order.size + 1), index) }

  var batch = Batch(Product { name: "trial", tests: [test] })
  var given = List<List<Small>>.filled(5, [])
  for index in order {
    (value, number) = results[index]
    expect batch.record(test.name, index, :measured(value)) == :recorded
    given[index].push(number)
    batch.expect_ways_as_modeled(plan, given)
  }

  batch.verdict()
}

// To the model, a result that complies is 0, and one that doesn't is over a bound of 0.
test "with results that comply or don't, a batch has the plain model's verdict" (trial: Trial) {
  plan = trial.plan_of([:none_over, :one_outside], 0, 0)
  test = real_test_by("appearance", plan, rule => {
    :complies(Compliance { allowed_outside: if rule.kind is :one_outside { 1 } else { 0 } })
  })

  _ = run_as_modeled(test, plan, trial.values.map(x => {
    if x < 4 { (Value.complies, 0) } else { (:does_not_comply, 1) }
  }))
}

type Hidden = Int where 0 <= it <= 2

test "a batch that passes on results below a reporting limit would pass on their true values" (
  trial: Trial,
  hidden: [Hidden?; 5],
) {
  plan = trial.plan_of([:mean_at_most, :none_over, :one_outside], 2, 5)
  test = stages.Test { ..real_test("impurity", plan), reporting_limit: 2 }
  results = List<(Value, Small)>.filled_by(5, index => {
    x = trial.values[index]
    if hidden[index] is none {
      (:number(Reading.units(x * 1_000_000_000)), x)
    } else {
      (:below(2), 2)
    }
  })

  if run_as_modeled(test, plan, results) is :pass {
    expect plainly_passes(
      plan,
      List.filled_by(5, index => some(hidden[index] else trial.values[index])),
    )
  }
}

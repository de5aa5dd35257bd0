import ./limits { Acceptance, Bounds, IndividualBounds, Reference, Spread }
import ./products { Product }
import ./reviewer { review }
import ./samples { tablets }
import ./stages { Stage, Test }
import ./statistics { Reading }

fn each_at_least(min: Reading) -> Limit { :individual(IndividualBounds { min }) }

test "a widened test shows each stage, and the second sums all four results" {
  stages = of("A1", tablets([97, 98, 99, 100])).tests[0].stages
  expect stages.map(stage => stage.decision) == [:widen, :pass]
  expect stages.map(stage => stage.sum) == ["195", "394"]
  expect stages[1].sum_of_squares == "38814"
  expect stages[0].pass_if.map(each => each.status) == [:broken, :met]
  expect stages[0].widen_if.map(each => each.status) == [:met]
}

test "a borderline test that no later stage could pass says which limit is out of reach" {
  report = of("A1", tablets([94, 102]))
  expect report.reasons == ["assay failed at stage 1"]
  expect report.tests[0].stages[0].out_of_reach == [
    Check {
      limit: "stage 2: each at least 95 and at most 105",
      status: :broken,
      arithmetic: ["outside = [94]", "1 outside > 0 allowed"],
    },
  ]
}

test "a stage behind a widen_if that's already broken doesn't keep a test waiting" {
  plan = [
    Stage { sample_size: 2, pass_if: [each_at_least(90)] },
    Stage { sample_size: 4, pass_if: [each_at_least(85)], widen_if: [each_at_least(70)] },
    Stage { sample_size: 6, pass_if: [:mean(Bounds { min: 80 })] },
  ]

  var batch =
    Batch(Product { name: "gated", tests: [Test { name: "assay", unit: "%", stages: plan }] })
  _ = batch.record("assay", 0, :measured(:number(69)))
  report = of("A1", batch)
  expect report.reasons == ["assay failed at stage 1"]
  expect report.tests[0].stages[0].out_of_reach.map(each => each.limit)
    == ["stage 2: each at least 85", "stage 2 widen_if: each at least 70"]
}

test "a hold says what's missing or disputed, and calls no limit met on part of a sample" {
  var batch = tablets([100])
  _ = batch.record("assay", 1, :failed("spilled"))
  _ = batch.record("assay", 0, :measured(:number(99.5)))
  report = of("A1", batch)
  expect report.reasons
    == ["assay is missing 1 result", "assay has a disputed result", "water is missing 1 result"]

  assay = report.tests[0]
  expect json.encode(assay.results) == `["100",null]`
  expect assay.incidents
    == ["sample 1 has the disputed value 99.5", "sample 2 had 1 failed attempt: spilled"]
  expect assay.stages[0].pass_if.all(each => each.status is :undecided)
}

// The report on an assay whose first sample has both of these values, and whose second has 98.
fn with_two_values(first: Reading, second: Reading) -> Report {
  var batch = tablets([first, 98])
  expect batch.record("assay", 0, :measured(:number(second))) == :disputed
  report = of("A1", batch)
  review(report, samples.product("tablets"))
  report
}

test "of two ways, a report shows one that fails, or else one that's waiting" {
  for report in [with_two_values(97, 90), with_two_values(90, 97)] {
    expect report.reasons == ["assay failed at stage 1", "assay has a disputed result"]
    expect json.encode(report.tests[0].results) == `["90","98"]`
    expect report.tests[0].incidents == ["sample 1 has the disputed value 97"]
  }

  for report in [with_two_values(100, 97), with_two_values(97, 100)] {
    expect report.reasons.first() == "assay is missing 2 results"
    expect json.encode(report.tests[0].results) == `["97","98",null,null]`
    expect report.tests[0].incidents == ["sample 1 has the disputed value 100"]
  }
}

test "a report keeps a result that only the other way called for" {
  var batch = tablets([97, 98, 99])
  _ = batch.record("assay", 0, :measured(:number(90)))
  expect of("A1", batch).tests[0].incidents
    == ["sample 1 has the disputed value 97", "sample 3 has the value 99 but is not counted"]
}

type Slot = Int where 0 <= it <= 3
type Small = Int where 0 <= it <= 3
type Sent = number(Small) | garble(Small) | failure

test "a report has every value that was sent for a sample, once each, and no other" (
  replies: List<(Slot, Sent)>,
) {
  var batch = tablets([]), sent = List<Text>()
  for (index, what) in replies {
    _ = batch.record("assay", index, match what {
      :number(n) => :measured(:number(Reading.units((96 + n) * 1_000_000_000)))
      :garble(n) => :unreadable(">{n}")
      :failure => :failed("spilled")
    })

    if what is :number(n) { sent.push_unique("{index + 1} {96 + n}") }
    if what is :garble(n) { sent.push_unique("{index + 1} >{n}") }
  }

  assay = of("A1", batch).tests[0]
  var shown = List<Text>()
  for index, place in assay.results {
    if place is some(value) { shown.push("{index + 1} {value}") }
  }

  for line in assay.incidents {
    if line.words().list() is ["sample", number, "has", "the", "disputed", "value", value] {
      shown.push("{number} {value}")
    }

    if line.words().list()
        is ["sample", number, "has", "the", "value", value, .., "not", "counted"] {
      shown.push("{number} {value}")
    }
  }

  expect shown.sorted() == sent.sorted()
}

// ## Working a report out again

data DrawnStage { pass_if: List<Limit>, widen_if: Limit? }

// The server refuses any other limit on a test of numbers.
fn fits(limit: Limit, sample_size: Size) -> Bool {
  limit.smallest_sample() <= sample_size and limit is not :complies(_)
}

// The first stage can't pass unless every result is the same, so that the later ones are reached.
fn product_of(drawn: [DrawnStage; 3]) -> Product {
  plan = List.filled_by(3, index => {
    sample_size = [2, 3, 5][index]
    gates = if index < 2 { [drawn[index].widen_if].filter_map(gate => gate) } else { [] }
    Stage {
      sample_size,
      pass_if: [Limit.sd(Spread { max: Reading.units(index) })]
        + drawn[index].pass_if.first_items(3).filter(limit => fits(limit, sample_size)),
      widen_if: gates.filter(limit => fits(limit, sample_size)),
    }
  })

  Product { name: "drawn", tests: [Test { name: "assay", unit: "mg", stages: plan }] }
}

// Reviews the report after each result. Those that come after the test is decided aren't counted.
fn review_each_report(product: Product, values: [Reading]) {
  var batch = Batch(product)
  for index, value in values {
    expect batch.record("assay", index, :measured(:number(value))) == :recorded
    report = of("A1", batch)
    assay = report.tests[0]
    listed = assay.results.filter_map(place => place.map(text => Reading.read(text)))
    expect listed == values[..=index].first_items(assay.results.size).map(each => some(each))
    expect assay.incidents.size == index + 1 - listed.size
    review(report, product)
  }
}

test "a reviewer can work out a report on any limits and results" (
  drawn: [DrawnStage; 3],
  values: [Reading; 5],
) {
  review_each_report(product_of(drawn), values)
}

fn each_within(percent: Reading, reference: Reference) -> Limit {
  :acceptance_value(Acceptance { k: 1, max: 15, reference, each_within: percent })
}

test "a reviewer can work out a report whose results are at or near each kind of limit" {
  limit = each(
    Limit.mean(Bounds { min: -50, max: 50 }),
    :individual(IndividualBounds { min: -50.1, max: 50.1 }),
    :individual(IndividualBounds { min: 50, allowed_outside: 1 }),
    :range(Spread { max: 0.2 }),
    :sd(Spread { max: 0.1 }),
    :rsd(Spread { max: 0.2 }),
    :acceptance_value(Acceptance { k: 2, max: 0.2, reference: Reference { min: 49, max: 51 } }),
    :acceptance_value(Acceptance { k: 2, max: 1.2, reference: Reference { min: 51, max: 52 } }),
    :acceptance_value(Acceptance { k: 0, max: 1, reference: Reference { min: 48, max: 49 } }),
    each_within(0.2, Reference { min: 50, max: 50 }),
    each_within(0.2, Reference { min: 49, max: 51 }),
    each_within(0, Reference { min: 50, max: 50.1 }),
  )

  plan = [Stage { sample_size: 3, pass_if: [limit] }, Stage { sample_size: 4, pass_if: [limit] }]
  product = Product { name: "near", tests: [Test { name: "assay", unit: "mg", stages: plan }] }
  for nudge in -1..=1 {
    values: List<Reading> = [49.9, 50, Reading.units(50_100_000_000 + nudge), 50]
    review_each_report(product, values)
    review_each_report(product, values.map(value => -value))
  }

  (lowest, highest) = (Reading.units(Int.min_value()), Reading.units(Int.max_value()))
  review_each_report(product, [lowest, highest, highest, lowest])
  review_each_report(product, [1, -1, 0, 0])
}

test "a result below the reporting limit counts as that limit, and the arithmetic says so" {
  var batch = Batch(samples.product("coated"))
  _ = batch.record("impurity", 0, :measured(:below(0.05)))
  _ = batch.record("impurity", 1, :measured(:number(0.01)))
  report = of("A1", batch)
  review(report, samples.product("coated"))

  impurity = report.tests.first_where(each => each.name == "impurity") else panic("it has one")
  expect impurity.results == ["<0.05", "0.01"]
  expect impurity.stages[0].pass_if[0].arithmetic == [
    "<0.05 counts as 0.05, the most that it could be",
    "mean = 0.06 / 2 = 0.03",
    "sum = 0.06 < 2 * 0.1 = 0.2",
  ]
}

test "a reviewer can work out a report on results that comply or don't" (complies: [Bool; 18]) {
  var batch = Batch(samples.product("coated"))
  for index, does_comply in complies {
    value: Value = if does_comply { :complies } else { :does_not_comply }
    _ = batch.record("disintegration", index, :measured(value))
    review(of("A1", batch), samples.product("coated"))
  }
}

test "a test that complies or doesn't shows its words and its count, and has null sums" {
  var batch = Batch(samples.product("coated"))
  _ = batch.record("appearance", 0, :measured(:does_not_comply))
  report = of("A1", batch)
  expect report.tests[0].results == ["does not comply"]
  expect report.tests[0].stages[0].pass_if == [
    Check { limit: "each complies", status: :broken, arithmetic: ["1 not complying > 0 allowed"] },
  ]
  expect json.encode(report).contains(`"received":1,"sum":null,"sum_of_squares":null,`)
}

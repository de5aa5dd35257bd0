import ./samples
import ./statistics { Reading }

fn tablets(assay: [Reading]) -> Batch {
  var batch = Batch(samples.product("tablets"))
  for index, value in assay { _ = batch.record("assay", index, :measured(value)) }
  batch
}

fn Batch.wanted_names(self) -> List<Text> {
  @wanted().map(sample => "{@sheets[sample.sheet].test.name} {sample.index + 1}")
}

test "every test's first stage is wanted at once, and a second stage only when it's borderline" {
  expect tablets([]).wanted_names() == ["assay 1", "assay 2", "water 1"]
  expect tablets([100, 100]).wanted_names() == ["water 1"]
  expect tablets([97, 98]).wanted_names() == ["assay 3", "assay 4", "water 1"]
}

test "a batch is held until its last result is in" {
  var batch = tablets([100, 100])
  expect batch.record("water", 0, :failed("spilled")) == :recorded
  expect batch.verdict() == :hold
  expect batch.record("water", 0, :measured(0.5)) == :recorded
  expect batch.verdict() == :pass
}

test "one failed test rejects the batch, and nothing more is wanted" {
  expect tablets([90, 90]).verdict() == :reject
  expect tablets([90, 90]).wanted() == []
}

test "a result that wasn't called for changes nothing" {
  var batch = tablets([100])
  (test, index) = each(("assay", 2), ("assay", 4), ("color", 0))
  expect batch.record(test, index, :measured(100)) == :not_requested
  expect batch == tablets([100])
}

test "a repeated value is harmless, and a different one holds the batch" {
  var batch = tablets([100, 100])
  for _ in 0..2 { expect batch.record("water", 0, :measured(0.1)) == :recorded }
  expect batch.verdict() == :pass
  expect batch.record("water", 0, :measured(0.9)) == :disputed
  expect batch.record("water", 0, :measured(0.1)) == :recorded
  expect batch.verdict() == :hold
}

test "a better second value doesn't lift a rejection" {
  var batch = tablets([90, 100])
  expect batch.record("assay", 0, :measured(100)) == :disputed
  expect batch.verdict() == :reject
}

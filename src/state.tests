import error
import system { FakeDisk }
import server/rules
import ./products { Product }
import ./samples
import ./stages { Test }

const water = SampleName { batch: "A1", test: "water", index: 0 }

fn catalog() -> Catalog { Catalog { products: [samples.product("tablets")] } }

test "new specifications apply only to new batches" {
  var state = State {}
  state.open("A1", "tablets", catalog())
  expect state.record(water, :measured(:number(0.9))) == :recorded

  assay_only = Product { name: "tablets", tests: [samples.product("tablets").tests[0]] }
  for id in ["A1", "B2"] {
    state.open(id, "tablets", Catalog { products: [assay_only] })
  }

  expect state.batch("A1")?.verdict() == :reject
  expect state.batch("B2")?.sheets.size == 1
}

test "a batch with nothing but failed attempts can be withdrawn, and its number starts afresh" {
  var state = State {}
  for id in ["A1", "B2"] { state.open(id, "tablets", catalog()) }
  expect state.record(water, :failed("no such sample")) == :recorded

  expect state.withdraw("A1") == "tablets"
  expect state.withdraw("A1") fails Refusal { reason: :unknown_batch, .. }
  expect state.record(water, :measured(:number(0.1))) == :not_requested
  expect state.batch("B2") == samples.tablets([])

  state.open("A1", "tablets", catalog())
  expect state.batch("A1") == samples.tablets([])
}

test "any value bars a withdrawal, even a good, an early or an unreadable one" {
  (test, index, reply) = each(
    ("water", 0, Reply.measured(:number(0.9))),
    ("water", 0, :measured(:number(0.1))),
    ("water", 0, :unreadable(">5")),
    ("assay", 3, :measured(:number(100))),
    ("assay", 3, :unreadable("n/a")),
  )
  var state = State {}
  state.open("A1", "tablets", catalog())
  _ = state.record(SampleName { batch: "A1", test, index }, reply)

  tested = state.batch("A1")
  expect state.withdraw("A1") fails Refusal { reason: :already_tested, .. }
  expect state.batch("A1") == tested
}

fn try_to_start_over(reply: Reply) {
  with saved_state.Store = database.open_in("data", saved_state.Options {}) {
    database.change(rules.no_caller(), (state, _) => {
      state.open("A1", "tablets", catalog())
      _ = state.record(water, reply)
    })

    genuine = database.state().batch("A1")
    for reopens in [false, true] {
      expect database.change(rules.no_caller(), (state, tx) => {
        tx.skip_proof()
        state.withdrawn.insert(("A1", 0), state.batch("A1") else panic("it was just opened"))
        state.batches.remove("A1")
        if reopens { state.open("A1", "tablets", catalog()) }
      }) fails error.Error { .. }
    }

    expect genuine is not none and database.state().batch("A1") == genuine
  }
}

fn try_to_hide_a_withdrawal() {
  with saved_state.Store = database.open_in("data", saved_state.Options {}) {
    database.change(rules.no_caller(), (state, _) => state.open("A1", "tablets", catalog()))
    expect database.change(rules.no_caller(), (state, tx) => {
      tx.skip_proof()
      state.batches.remove("A1")
    }) fails error.Error { .. }

    expect database.change(rules.no_caller(), (state, _) => state.withdraw("A1")) == "tablets"
    expect database.change(rules.no_caller(), (state, tx) => {
      tx.skip_proof()
      state.withdrawn.remove(("A1", 0))
    }) fails error.Error { .. }
  }
}

// A1 has a result and a dispute. Each of these lacks one of them, or has other limits.
fn forgeries() -> List<Batch> {
  undisputed = samples.tablets([90])
  var replaced = samples.tablets([100])
  _ = replaced.record("assay", 0, :unreadable(">110"))
  var reworded = samples.tablets([90])
  _ = reworded.record("assay", 0, :unreadable("n/a"))

  tests = samples.product("tablets").tests
  easier = Test { ..tests[0], stages: [tests[0].stages[1]] }
  var relaxed = Batch(Product { name: "tablets", tests: [easier, tests[1]] })
  var shortened = Batch(Product { name: "tablets", tests: [tests[0]] })
  var renamed = Batch(Product { name: "capsules", tests })
  for reply in [Reply.measured(:number(90)), :unreadable(">110")] {
    _ = relaxed.record("assay", 0, reply)
    _ = shortened.record("assay", 0, reply)
    _ = renamed.record("assay", 0, reply)
  }

  [replaced, undisputed, reworded, relaxed, shortened, renamed]
}

fn try_to_forge() {
  with saved_state.Store = database.open_in("data", saved_state.Options {}) {
    database.change(rules.no_caller(), (state, _) => {
      state.open("A1", "tablets", catalog())
      for reply in [Reply.measured(:number(90)), :unreadable(">110")] {
        _ = state.record(SampleName { batch: "A1", test: "assay", index: 0 }, reply)
      }
    })

    genuine = database.state().batch("A1")
    for forgery in forgeries() {
      expect database.change(rules.no_caller(), (state, tx) => {
        tx.skip_proof()
        state.batches.put("A1", forgery)
      }) fails error.Error { .. }
    }

    expect database.state().batch("A1") == genuine
  }
}

test "the store refuses a change to a result, a dispute, the limits or the product"
    with Fs, Disk, FileInfo, FileControl = FakeDisk.new() {
  try_to_forge()
}

test "the store refuses a change that would erase a result or a dispute"
    with Fs, Disk, FileInfo, FileControl = FakeDisk.new() {
  try_to_start_over(each(Reply.measured(:number(0.9)), :unreadable(">5")))
}

test "the store refuses a change that would hide a withdrawal from the batch's calls"
    with Fs, Disk, FileInfo, FileControl = FakeDisk.new() {
  try_to_hide_a_withdrawal()
}

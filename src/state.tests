import error
import system { FakeDisk }
import server/rules
import ./products { Product }
import ./samples

const water = SampleName { batch: "A1", test: "water", index: 0 }

fn catalog() -> Catalog { Catalog { products: [samples.product("tablets")] } }

test "new specifications apply only to new batches" {
  var state = State {}
  state.open("A1", "tablets", catalog())
  expect state.record(water, :measured(0.9)) == :recorded

  assay_only = Product { name: "tablets", tests: [samples.product("tablets").tests[0]] }
  for id in ["A1", "B2"] {
    state.open(id, "tablets", Catalog { products: [assay_only] })
  }

  expect state.batch("A1")?.verdict() == :reject
  expect state.batch("B2")?.sheets.size == 1
}

fn try_to_start_over() {
  with saved_state.Store = database.open_in("data", saved_state.Options {}) {
    database.change(rules.no_caller(), (state, _) => {
      state.open("A1", "tablets", catalog())
      _ = state.record(water, :measured(0.9))
    })

    for reopens in [false, true] {
      expect database.change(rules.no_caller(), (state, tx) => {
        tx.skip_proof()
        state.batches.remove("A1")
        if reopens { state.open("A1", "tablets", catalog()) }
      }) fails error.Error { .. }
    }

    expect database.state().batch("A1")?.verdict() == :reject
  }
}

test "the store refuses a change that would erase a result"
    with Fs, Disk, FileInfo, FileControl = FakeDisk.new() {
  try_to_start_over()
}

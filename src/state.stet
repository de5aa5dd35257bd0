// The stored batches, and the rules that every change to them has to follow.
import error
import server/saved_state
import server/store
import ./batches { Batch, Verdict }
import ./logging
import ./names { BatchId, Name, SampleName }
import ./products { Catalog }
import ./refusal { Refusal }
import ./sheets { Receipt, Reply }
import ./stages { Test }

// Which of a number's batches is meant: how many were withdrawn before it since the server started.
pub type Turn = Int

pub type State {
  batches: store.Table<BatchId, Batch> = store.Table(),
  // Each withdrawn batch as it last stood, for the calls that were open for it. No call outlives
  // the process, so these aren't saved.
  withdrawn: store.Table<(BatchId, Turn), Batch, store.Unsaved> = store.Table(),
}

pub State is store.Tables

pub const database = saved_state.Database<State>.new()

// The refusal for a change that failed. The cause is logged, since the client isn't told it.
pub fn not_saved(cause: error.Error) -> Refusal {
  logging.failed_save(cause)
  Refusal(:not_saved, "it may not have been saved, so send it again")
}

pub State is saved_state.Stored {
  fn rules(before: State, after: State, edit tx: saved_state.Tx) {
    nothing_is_lost = after.batches.all_changes(before.batches, (_, old_batch, new_batch) => {
      earlier = old_batch else return true
      later = new_batch else return not earlier.is_tested()
      later.keeps(earlier)
    })

    kept = tx.keeps_rule("a batch keeps its limits, results and disputes", nothing_is_lost)
    proved require kept

    // So no number gets a new batch without the old one's calls being able to tell.
    calls_can_tell = after.withdrawn.all_old_rows(before.withdrawn, _ => false)
      and after.batches.all_changes(before.batches, (id, _, new_batch) => {
        new_batch is not none or after.was_withdrawn(id, before.turn(id))
      })

    marked = tx.keeps_rule("a batch that's removed stays marked as withdrawn", calls_can_tell)
    proved require marked
    if not tx.skips_proof {
      proved require if before.has_turns_in_order() { after.has_turns_in_order() }
    }
  }
}

// Just the turns before a number's current one are marked, so a new call isn't taken for an old
// one.
spec fn State.has_turns_in_order(self) -> Bool {
  every id: BatchId {
    every turn: Turn {
      (@withdrawn.row((id, turn)) is not none) == (0 <= turn < @withdrawn.count_in(:under(id)))
    }
  }
}

pub proof fn turns_start_in_order() { claim State {}.has_turns_in_order() }

pub fn State.batch(self, id: BatchId) -> Batch? { @batches.get(id) }

pub fn State.revision(self, id: BatchId) -> Int? { @batches.read(id, batch => batch.revision) }

pub fn State.verdict(self, id: BatchId) -> Verdict? { @batches.read(id, batch => batch.verdict()) }

pub fn State.turn(self, id: BatchId) -> Turn { @withdrawn.count_under(id) }

pub fn State.was_withdrawn(self, id: BatchId, turn: Turn) -> Bool { @withdrawn.has((id, turn)) }

pub fn State.withdrawn_batch(self, id: BatchId, turn: Turn) -> Batch? { @withdrawn.get((id, turn)) }

// The sample's test, as it was when its batch was opened.
pub fn State.test_of(self, sample: SampleName) -> Test? {
  try @batches.read(sample.batch, batch => {
    batch.sheets.first_where(sheet => sheet.test.name == sample.test).map(sheet => sheet.test)
  })
}

// Adds the batch, unless an earlier call did.
pub fn State.open(edit self, id: BatchId, product: Name, catalog: Catalog) {
  claim every other: BatchId {
    other == id or identical(@batches.row(other), (old @batches).row(other))
  }

  // **Resuming.** A second call finds the batch as it was, and can't give it another product.
  claim if (old @batches).row(id) is some(earlier) {
    identical(@batches.row(id), some(earlier)) and succeeds == (earlier.product == product)
  }

  // A first call is accepted for any product in the file, and gets that product's tests.
  claim if (old @batches).row(id) is none {
    succeeds == catalog.products.any(each => each.name == product)
      and if succeeds {
        @batches.row(id) is some(batch)
          and any each in catalog.products { each.name == product and batch.is_new(each) }
      }
  }

  if @batches.get(id) is some(batch) {
    if batch.product == product { return }
    fail Refusal(:wrong_product, "{id} is a batch of {batch.product}")
  }

  specification =
    catalog.find(product) else fail Refusal(:unknown_product, "there's no such product")
  @batches.insert(id, Batch(specification))
}

// Frees the batch's number, and returns the product that it had.
pub fn State.withdraw(edit self, id: BatchId) -> Name {
  // **Withdrawing.** It changes no other batch, and if it's refused, it changes nothing.
  claim every other: BatchId {
    other == id or identical(@batches.row(other), (old @batches).row(other))
  }

  claim if fails { identical(self, old self) }
  claim succeeds == ((old @batches).row(id) is some(batch) and not batch.is_tested())

  // The number is free, and the batch is set aside as it stood, under the turn that its calls have.
  claim if succeeds and (old @batches).row(id) is some(batch) {
    result == batch.product
      and @batches.row(id) is none
      and identical(@withdrawn.row((id, (old self).turn(id))), some(batch))
  }

  claim if (old self).has_turns_in_order() { @has_turns_in_order() }

  batch = @batches.get(id) else fail Refusal(:unknown_batch, "there's no such batch")

  // Otherwise a bad result could be withdrawn with its batch, and the batch tested afresh.
  if batch.sheets.first_where(sheet => sheet.is_tested()) is some(sheet) {
    fail Refusal(
      :already_tested,
      "{id} can't be withdrawn, since the laboratory has sent a result for {sheet.test.name}",
    )
  }

  @batches.remove(id)
  @withdrawn.insert((id, @turn(id)), batch)
  batch.product
}

pub fn State.record(edit self, sample: SampleName, reply: Reply) -> Receipt {
  // The reply is filed in the batch that it names, and in no other.
  claim match ((old @batches).row(sample.batch), @batches.row(sample.batch)) {
    (some(earlier), some(later)) =>
      later.has_filed(earlier, sample.test, sample.index, reply, result)
    (none, none) => result is :not_requested
    else => false
  }

  claim every other: BatchId {
    other == sample.batch or identical(@batches.row(other), (old @batches).row(other))
  }

  // **Receipts.** A laboratory that's told `recorded` can find its value under that very sample.
  claim if result is :recorded and reply is :measured(value) {
    @batches.row(sample.batch) is some(batch) and any sheet in batch.sheets {
      sheet.test.name == sample.test and sheet.results.get(sample.index) == some(some(value))
    }
  }

  // One that's told `disputed` or `unreadable` won't see the batch pass.
  claim if result is (:disputed | :unreadable) {
    @batches.row(sample.batch) is some(batch) and batch.verdict() is not :pass
  }

  // And what it sent is kept beside that sample's result.
  claim if result is (:disputed | :unreadable) {
    @batches.row(sample.batch) is some(batch) and any sheet in batch.sheets {
      sheet.test.name == sample.test and sheet.holds(sample.index, reply)
    }
  }

  var batch = @batches.get(sample.batch) else return :not_requested
  receipt = batch.record(sample.test, sample.index, reply)
  if receipt is not :not_requested { @batches.put(sample.batch, batch) }
  receipt
}

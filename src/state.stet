// The stored batches, and the rules that every change to them has to follow.
import server/saved_state
import server/store
import ./batches { Batch }
import ./names { BatchId, Name, SampleName }
import ./products { Catalog }
import ./refusal { Refusal }
import ./sheets { Receipt, Reply }

pub type State { batches: store.Table<BatchId, Batch> = store.Table() }
pub State is store.Tables

pub const database = saved_state.Database<State>.new()

pub State is saved_state.Stored {
  fn rules(before: State, after: State, edit tx: saved_state.Tx) {
    nothing_is_lost = after.batches.all_changes(before.batches, (_, old_batch, new_batch) => {
      earlier = old_batch else return true
      new_batch is some(later) and later.keeps(earlier)
    })

    kept = tx.keeps_rule("a batch keeps its limits, results and disputes", nothing_is_lost)
    proved require kept
  }
}

pub fn State.batch(self, id: BatchId) -> Batch? { @batches.get(id) }

pub fn State.revision(self, id: BatchId) -> Int? { @batches.read(id, batch => batch.revision) }

// Adds the batch, unless an earlier call did.
pub fn State.open(edit self, id: BatchId, product: Name, catalog: Catalog) {
  if @batches.get(id) is some(batch) {
    if batch.product == product { return }
    fail Refusal(:wrong_product, "{id} is a batch of {batch.product}")
  }

  specification =
    catalog.find(product) else fail Refusal(:unknown_product, "there's no such product")
  @batches.insert(id, Batch(specification))
}

pub fn State.record(edit self, sample: SampleName, reply: Reply) -> Receipt {
  var batch = @batches.get(sample.batch) else return :not_requested
  receipt = batch.record(sample.test, sample.index, reply)
  if receipt is not :not_requested { @batches.put(sample.batch, batch) }
  receipt
}

// The stored batches, and the rules that every change to them has to follow.
import server/saved_state
import server/store
import ./names { BatchId, Name }
import ./refusal { Refusal }

pub data Batch { product: Name }

pub type State { batches: store.Table<BatchId, Batch> = store.Table() }
pub State is store.Tables

pub const database = saved_state.Database<State>.new()

pub State is saved_state.Stored {
  fn rules(before: State, after: State, edit tx: saved_state.Tx) {
    is_kept = after.batches.all_old_rows(before.batches, _ => false)
    tx.guard_rule("a batch is never changed or removed", is_kept)
  }
}

// Adds the batch, unless an earlier call did.
pub fn State.open(edit self, id: BatchId, product: Name) {
  batch = @batches.get(id) else return @batches.insert(id, Batch { product })
  if batch.product != product {
    fail Refusal(:wrong_product, "{id} is a batch of {batch.product}")
  }
}

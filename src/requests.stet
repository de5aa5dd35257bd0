// What a signed-in client can ask for: release, report and withdraw.
import error
import json { Json, RawJson }
import server/rules
import ./logging
import ./names { BatchId, Name }
import ./products { Catalog }
import ./refusal { Refusal }
import ./reports
import ./rpc
import ./session { Session }
import ./state { database, not_saved }

type Timeout = Int where it >= 1, "must be at least 1"

data ReleaseParams is Json { batch: BatchId, product: Name, timeout_seconds: Timeout = 86_400 }
data BatchParams is Json { batch: BatchId }
data Withdrawal is Json { batch: BatchId, product: Name }

// Returns the response, or none for a call that stays open.
pub fn handle(edit session: Session, request: rpc.Request, catalog: Catalog) -> Text? {
  match request.method {
    "release" => {
      release(edit session, request.id, request.read_params<ReleaseParams>(), catalog)
      none
    }
    "report" => {
      BatchParams { batch: id } = request.read_params<BatchParams>()
      batch = database.state().batch(id) else fail Refusal(:unknown_batch, "there's no such batch")
      rpc.success(request.id, reports.of(id, batch))
    }
    "withdraw" => {
      BatchParams { batch: id } = request.read_params<BatchParams>()
      rpc.success(request.id, Withdrawal { batch: id, product: withdraw(session.client, id) })
    }
    else => fail Refusal(:unknown_method, "there's no such method")
  }
}

fn release(edit session: Session, request_id: RawJson, params: ReleaseParams, catalog: Catalog) {
  session.check_room_for(params.batch)

  // The turn is read in the same change, since the batch may be withdrawn before that returns.
  turn = database.change(rules.no_caller(), (state, _) => {
    state.open(params.batch, params.product, catalog)
    state.turn(params.batch)
  }) catch error.Error(e) {
    fail not_saved(e)
  }

  session.open_call(request_id, params.batch, turn, Duration.from_seconds(params.timeout_seconds))
}

// Returns the batch's product, once the withdrawal is on disk. Each of the batch's calls finds out
// for itself, on this connection as on any other.
fn withdraw(client: Str, id: BatchId) -> Name {
  database.change(rules.no_caller(), (state, tx) => {
    product = state.withdraw(id)
    tx.log_after_commit(logging.withdrawal_line(client, id, product))
    product
  }) catch error.Error(e) {
    fail not_saved(e)
  }
}

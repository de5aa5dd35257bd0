// One connection's open calls, and what each of its messages does.
import error
import json { Json, RawJson }
import server/rules
import ./arithmetic
import ./batches { Batch, Sample }
import ./calls { Call }
import ./logging
import ./measurements
import ./names { BatchId, Name, SampleName }
import ./products { Catalog }
import ./refusal { Refusal }
import ./reports
import ./rpc
import ./state { State, Turn, database }

const max_open_calls = 256

pub type Session { pub readonly client: Text, calls: Map<BatchId, OpenCall> = Map() }

data OpenCall {
  request_id: RawJson,
  turn: Turn,
  deadline: MonotonicTime,
  call: Call = Call(),
  revision_seen: Int? = none,
}

pub fn Session.new(take client: Text) -> Session { Session { client } }

// ## The client's requests

type Timeout = Int where it >= 1, "must be at least 1"

data ReleaseParams is Json { batch: BatchId, product: Name, timeout_seconds: Timeout = 86_400 }
data BatchParams is Json { batch: BatchId }
data Withdrawal is Json { batch: BatchId, product: Name }

// Returns the response, or none for a call that stays open.
pub fn Session.handle_request(edit self, request: rpc.Request, catalog: Catalog) -> Text? {
  match request.method {
    "release" => {
      @open_call(request.id, request.read_params<ReleaseParams>(), catalog)
      none
    }
    "report" => {
      BatchParams { batch: id } = request.read_params<BatchParams>()
      batch = database.state().batch(id) else fail Refusal(:unknown_batch, "there's no such batch")
      rpc.success(request.id, reports.of(id, batch))
    }
    "withdraw" => {
      BatchParams { batch: id } = request.read_params<BatchParams>()
      rpc.success(request.id, Withdrawal { batch: id, product: @withdraw(id) })
    }
    else => fail Refusal(:unknown_method, "there's no such method")
  }
}

fn Session.open_call(edit self, request_id: RawJson, params: ReleaseParams, catalog: Catalog) {
  if @calls.has(params.batch) {
    fail Refusal(:already_open, "this connection already has a call open for {params.batch}")
  }

  if @calls.size >= max_open_calls {
    fail Refusal(:too_many_calls, "a connection can have {max_open_calls} calls open")
  }

  // The turn is read in the same change, since the batch may be withdrawn before that returns.
  turn = database.change(rules.no_caller(), (state, _) => {
    state.open(params.batch, params.product, catalog)
    state.turn(params.batch)
  }) catch error.Error(e) {
    fail refusal.not_saved(e)
  }

  deadline = Clock.monotonic() + Duration.from_seconds(params.timeout_seconds)
  @calls[params.batch] = OpenCall { request_id, turn, deadline }
}

// Returns the batch's product, once the withdrawal is on disk. Each of the batch's calls finds out
// for itself, on this connection as on any other.
fn Session.withdraw(self, id: BatchId) -> Name {
  database.change(rules.no_caller(), (state, tx) => {
    product = state.withdraw(id)
    tx.log_after_commit(logging.withdrawal_line(@client, id, product))
    product
  }) catch error.Error(e) {
    fail refusal.not_saved(e)
  }
}

// ## Moving the calls along

// The batches whose calls have a withdrawal or a new reply to look at, from any connection, or have
// run out of time.
pub fn Session.due(self, state: State, now: MonotonicTime) -> List<BatchId> {
  claim every id, open in @calls {
    if state.was_withdrawn(id, open.turn) { result.has(id) }
  }

  @calls.filter_map((id, open) => {
    if state.was_withdrawn(id, open.turn) { return some(id) }
    has_news = state.revision(id) != open.revision_seen or open.deadline <= now
    if has_news { some(id) } else { none }
  })
}

pub fn Session.batches(self) -> List<BatchId> { @calls.keys() }

pub fn Session.next_deadline(self) -> MonotonicTime? {
  @calls.map((_, open) => open.deadline).min()
}

pub type Progress =
  // the callbacks that the batch now needs, or else the lines that end its call
  | send(lines: Text)
  | would_pass  // The call is still open, but only because it wasn't allowed to pass.

pub fn Session.advance(
  edit self,
  id: BatchId,
  state: State,
  now: MonotonicTime,
  may_pass: Bool,
) -> Progress {
  // A verdict is sent only when the call has ended, and on the very results that ended it.
  claim before reports.of(_, reported) {
    last Call.advance(_, judged, _) returned :finish(_) and identical(judged, reported)
  }

  // **Withdrawn batches.** A call whose batch was withdrawn ends, and asks for nothing more. Nor
  // does it give a verdict.
  claim if (old @calls).get(id) is some(open) and state.was_withdrawn(id, open.turn) {
    not @calls.has(id) and Call.advance never called and reports.of never called
  }

  // No other call ends, and none moves to another turn.
  claim every other, open in old @calls {
    if @calls.get(other) is some(later) { later.turn == open.turn } else { other == id }
  }

  edit open = @calls.get(id) else panic("only an open call is due")
  if state.withdrawn_batch(id, open.turn) is some(withdrawn) {
    // The number may have a new batch by now, so the callbacks are named from the withdrawn one.
    cancels = open.call.unanswered(withdrawn).map(sample => cancel(id, withdrawn, sample))
    response = rpc.failure(open.request_id, Refusal(:unknown_batch, "{id} was withdrawn"))
    @calls.swap_remove(id)
    return :send(cancels.join("") + response)
  }

  batch = state.batch(id) else panic("a batch is saved before its call opens")
  open.revision_seen = batch.revision

  match open.call.advance(batch, open.deadline <= now) {
    :ask(samples) => :send(samples.map(sample => measure(id, batch, sample)).join(""))
    :finish(_) if not may_pass and batch.verdict() is :pass => :would_pass
    :finish(unanswered) => {
      response = rpc.success(open.request_id, reports.of(id, batch))
      @calls.swap_remove(id)
      logging.recommendation(@client, id, batch.verdict())
      :send(unanswered.map(sample => cancel(id, batch, sample)).join("") + response)
    }
  }
}

data MeasureParams is Json {
  batch: BatchId,
  product: Name,
  test: Name,
  unit: Text,
  stage: Int,
  sample: Int,
  reporting_limit: Text?,
  answers: List<Text>?,
}

data CancelParams is Json { id: Text }

fn measure(id: BatchId, batch: Batch, sample: Sample) -> Text {
  name = name_of(id, batch, sample)
  test = batch.sheet_of(sample).test
  rpc.request(name.text(), "measure", MeasureParams {
    batch: id,
    product: batch.product,
    test: test.name,
    unit: test.unit,
    stage: test.stages.count(stage => stage.sample_size < name.number()) + 1,
    sample: name.number(),
    reporting_limit: test.reporting_limit.map(limit => arithmetic.number(limit)),
    answers: if test.is_qualitative() {
      measurements.answers.map(each => each.text())
    } else {
      none
    },
  })
}

fn cancel(id: BatchId, batch: Batch, sample: Sample) -> Text {
  rpc.notification("cancel", CancelParams { id: name_of(id, batch, sample).text() })
}

fn name_of(id: BatchId, batch: Batch, sample: Sample) -> SampleName {
  SampleName { batch: id, test: batch.sheet_of(sample).test.name, index: sample.index }
}

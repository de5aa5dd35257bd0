// One connection's open calls, and what each of them sends when it wakes.
import json { RawJson }
import ./callbacks { cancel, measure }
import ./calls { Call }
import ./logging
import ./names { BatchId }
import ./refusal { Refusal }
import ./reports
import ./rpc
import ./state { State, Turn }

const max_open_calls = 256

pub type Session { pub readonly client: Text, calls: Map<BatchId, OpenCall> = Map() }

data OpenCall {
  request_id: RawJson,
  turn: Turn,
  deadline: MonotonicTime,
  call: Call = Call(),
  revision_seen: Int? = none,
}

pub fn Session.new(take client: Text) -> Session { Session { client } }

// This comes before the batch is saved, so that a call that is refused opens no batch.
pub fn Session.check_room_for(self, id: BatchId) {
  if @calls.has(id) {
    fail Refusal(:already_open, "this connection already has a call open for {id}")
  }

  if @calls.size >= max_open_calls {
    fail Refusal(:too_many_calls, "a connection can have {max_open_calls} calls open")
  }
}

pub fn Session.open_call(
  edit self,
  request_id: RawJson,
  id: BatchId,
  turn: Turn,
  timeout: Duration,
) {
  @calls[id] = OpenCall { request_id, turn, deadline: Clock.monotonic() + timeout }
}

// The batches whose calls have a withdrawal or a new reply to look at, from any connection, or have
// run out of time. A call in `set_aside` is due only for a withdrawal.
pub fn Session.due(
  self,
  state: State,
  now: MonotonicTime,
  set_aside: Set<BatchId> = Set(),
) -> List<BatchId> {
  claim every id, open in @calls {
    if state.was_withdrawn(id, open.turn) { result.has(id) }
  }

  @calls.filter_map((id, open) => {
    if state.was_withdrawn(id, open.turn) { return some(id) }
    if set_aside.has(id) { return none }
    has_news = state.revision(id) != open.revision_seen or open.deadline <= now
    if has_news { some(id) } else { none }
  })
}

pub fn Session.batches(self) -> List<BatchId> { @calls.keys() }

pub fn Session.next_deadline(self) -> MonotonicTime? {
  @calls.map((_, open) => open.deadline).min()
}

// `send` has the callbacks that the batch now needs, or else the lines that end its call.
// `would_pass` means that the call is still open only because it wasn't allowed to pass.
pub type Progress = send(lines: Text) | would_pass

pub fn Session.advance(
  edit self,
  id: BatchId,
  state: State,
  now: MonotonicTime,
  may_pass: Bool,
) -> Progress {
  // A verdict is sent only when the call has ended, and on the very results that ended it.
  claim before reports.of(_, reported) {
    last Call.advance(_, judged, _) returned :finish(_) and identical(judged, reported)
  }

  // **Withdrawn batches.** A call whose batch was withdrawn ends, and asks for nothing more. Nor
  // does it give a verdict.
  claim if (old @calls).get(id) is some(open) and state.was_withdrawn(id, open.turn) {
    not @calls.has(id) and Call.advance never called and reports.of never called
  }

  // No other call ends, and none moves to another turn.
  claim every other, open in old @calls {
    if @calls.get(other) is some(later) { later.turn == open.turn } else { other == id }
  }

  edit open = @calls.get(id) else panic("only an open call is due")
  if state.withdrawn_batch(id, open.turn) is some(withdrawn) {
    // The number may have a new batch by now, so the callbacks are named from the withdrawn one.
    cancels = open.call.unanswered(withdrawn).map(sample => cancel(id, withdrawn, sample))
    response = rpc.failure(open.request_id, Refusal(:unknown_batch, "{id} was withdrawn"))
    @calls.swap_remove(id)
    return :send(cancels.join("") + response)
  }

  batch = state.batch(id) else panic("a batch is saved before its call opens")
  open.revision_seen = batch.revision

  match open.call.advance(batch, open.deadline <= now) {
    :ask(samples) => :send(samples.map(sample => measure(id, batch, sample)).join(""))
    :finish(_) if not may_pass and batch.verdict() is :pass => :would_pass
    :finish(unanswered) => {
      response = rpc.success(open.request_id, reports.of(id, batch))
      @calls.swap_remove(id)
      logging.recommendation(@client, id, batch.verdict())
      :send(unanswered.map(sample => cancel(id, batch, sample)).join("") + response)
    }
  }
}

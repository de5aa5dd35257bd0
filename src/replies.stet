// A laboratory's reply to a callback. Any connection may send one, whatever calls it has open.
import json { Json, RawJson }
import server/rules
import server/saved_state
import ./batches { Verdict }
import ./logging
import ./measurements { Value }
import ./names { BatchId, SampleName }
import ./rpc
import ./sheets { Receipt, Reply }
import ./stages { Test }
import ./state { State, database, not_saved }
import ./statistics { Reading }

const max_kept_text_size = 200

// ## Saving it

data ReceiptParams is Json { id: RawJson, status: Receipt }

// Saves the reply, and returns its receipt once it's on disk.
pub fn handle(client: Str, response: rpc.Response) -> Text {
  receipt = save_reply(client, response.id, response.outcome) catch refused {
    logging.refused_reply(client, response, "it may not have been saved")
    fail refused
  }

  match receipt {
    :recorded => {}
    :disputed | :unreadable => logging.dispute(client, response.id, receipt)
    :not_requested => logging.refused_reply(client, response, "it wasn't requested")
  }

  rpc.notification("receipt", ReceiptParams { id: response.id, status: receipt })
}

fn save_reply(client: Str, id: RawJson, outcome: rpc.Outcome) -> Receipt {
  // A receipt is the one that a change gave, once that change was on disk.
  claim if succeeds and result is not :not_requested {
    any saved_state.Database<State>.change<Receipt>(_, _, _) returned saved { saved == result }
  }

  text = json.try_decode<Text>(id.text()) else return :not_requested
  sample = SampleName.read(text) else return :not_requested
  database.change(rules.no_caller(), (state, tx) => {
    test = state.test_of(sample) else return :not_requested
    earlier = copy state
    receipt = state.record(sample, read_reply(outcome, test))
    if overturning_verdict(earlier, state, sample.batch, receipt) is some(verdict) {
      tx.log_after_commit(logging.overturned_pass_line(client, id, sample.batch, verdict))
    }

    receipt
  }) catch e {
    fail not_saved(e)
  }
}

// The batch's new verdict, if it had passed before the reply that got this receipt, and no longer
// does.
fn overturning_verdict(earlier: State, later: State, batch: BatchId, receipt: Receipt) -> Verdict? {
  // Only a dispute can undo a pass, and judging a large batch takes time.
  if receipt is not (:disputed | :unreadable) { return none }
  if earlier.verdict(batch) == :pass { later.verdict(batch) } else { none }
}

// ## Reading it

fn read_reply(outcome: rpc.Outcome, test: Test) -> Reply {
  match outcome {
    :error(message) => :failed(message.first_bytes(max_kept_text_size))
    :value(sent) if sent.text() == "null" => :failed("no result")
    :value(sent) => match read_value(sent, test.reporting_limit) {
      some(value) if test.takes(value) => :measured(value)
      else => :unreadable(sent.text().first_bytes(max_kept_text_size))
    }
  }
}

// JSON's own reader would take only one spelling of a decimal that's in a string.
fn read_value(sent: RawJson, reporting_limit: Reading?) -> Value? {
  if json.try_decode<Text>(sent.text()) is some(text) { return Value.read(text, reporting_limit) }
  :number(try json.try_decode<Reading>(sent.text()))
}

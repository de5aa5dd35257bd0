// The wording of the log. No report has a refused result, so the log is the only place where an
// investigator can find one.
import error
import json { RawJson }
import ./batches { Verdict }
import ./names { BatchId, Name }
import ./outbox { Loss }
import ./refusal { Refusal }
import ./rpc
import ./sheets { Receipt }

const max_shown_size = 200

// ## What happened

pub fn recommendation(client: Str, batch: BatchId, verdict: Verdict) {
  Log.line("recommended to {client} for batch {batch}: {verdict}")
}

pub fn dispute(client: Str, id: RawJson, receipt: Receipt) {
  Log.line("the result from {client} for {shown(id)} is {receipt}")
}

pub fn failed_save(cause: error.Error) { Log.line("can't save a change: {cause}") }

pub fn cut_off(client: Str, loss: Loss) { Log.line("cut off {client}: {loss}") }

// ## Lines for a change to log once it's on disk

pub fn withdrawal_line(client: Str, batch: BatchId, product: Name) -> LogLine {
  "{client} withdrew batch {batch} of {product}"
}

pub fn overturned_pass_line(client: Str, id: RawJson, batch: BatchId, verdict: Verdict) -> LogLine {
  now = if verdict is :reject { "rejected" } else { "held" }
  "batch {batch} had passed and is now {now}, by the result from {client} for {shown(id)}"
}

// ## What was refused

pub fn refused_reply(client: Str, response: rpc.Response, reason: LogLine) {
  if response.outcome is :value(value) { refused_result(client, response.id, value, reason) }
}

// For a line that `rpc.parse` refused. A line that isn't JSON could hold anything, even a token.
pub fn bad_line(client: Str, line: [u8], refused: Refusal) {
  if refused.reason is :parse_error { return unread_line(client, "it isn't valid JSON") }

  for stray in rpc.stray_results(line) {
    refused_result(client, stray.id, stray.value, "its line isn't JSON-RPC")
  }
}

pub fn unread_line(client: Str, reason: LogLine) {
  Log.line("refused a line from {client}: {reason}")
}

fn refused_result(client: Str, id: RawJson?, value: RawJson, reason: LogLine) {
  if value.text() == "null" { return }

  sender = client.first_bytes(max_shown_size)
  sample: LogLine = if id is some(given) { "for {shown(given)}" } else { "with no id" }
  Log.line("refused the result {shown(value)} from {sender} {sample}: {reason}")
}

// A string loses its quotes, since the log would escape them and then add its own.
fn shown(value: RawJson) -> Text {
  (json.try_decode<Text>(value.text()) else value.text()).first_bytes(max_shown_size)
}

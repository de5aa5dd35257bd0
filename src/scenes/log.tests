// What the log says.
import json
import server/scenarios { checkpoint, set_disk_fault, wait }
import ./helpers {
  connect, good_results, overturned, qa_token, release, repeated, report, result, send,
  send_and_log, sign_in, spilled, standing_report, with_server, withdraw,
}

with scenarios

test "each line of the log names the client that it's about" {
  with_server(() => {
    expect send("qa", sign_in(qa_token)) == ["signed in as qa"]
    _ = send("qa", release("T1"))
    since = checkpoint()
    expect send("lab", good_results("T1")) == repeated(3, "recorded")
    expect send("qa", "") == ["T1: pass"]
    expect since.log_lines() == ["recommended to qa for batch T1: pass"]

    expect overturned(send_and_log("lab", result("T1/water/1", "0.9")).1)
      == ["batch T1 had passed and is now rejected, by the result from lab for T1/water/1"]

    _ = send("lab", release("T2"))
    expect send_and_log("qa", withdraw("T2"))
      == (["withdrew T2 of tablets"], [`"qa" withdrew batch T2 of tablets`])
  })
}

test "a dispute is logged under its id, as the laboratory would write it" {
  with_server(() => {
    _ = send("lab", release("G5") + result("G5/water/1", "0.2"))
    expect send_and_log("lab", result("G5/water/1", "0.3")).1
      == ["the result from lab for G5/water/1 is disputed"]
  })
}

// ## Refused results

const result_and_error = `{"jsonrpc":"2.0","id":"W2/water/1","result":0.9,"error":null}` + "\n"

test "a result that comes just after a withdrawal is refused and logged" {
  with_server(() => {
    _ = send("lab", release("W1") + withdraw("W1"))
    expect send_and_log("lab", result("W1/water/1", "0.9"))
      == (
        ["not_requested"],
        ["refused the result 0.9 from lab for W1/water/1: it wasn't requested"],
      )
    expect send_and_log("lab", spilled("W1/water/1") + result("W1/water/1", "null"))
      == (["not_requested", "not_requested"], [])
  })
}

test "a result in a line that isn't quite JSON-RPC is refused and logged" {
  with_server(() => {
    _ = send("lab", release("W2"))
    (heard, logged) = send_and_log("lab", result_and_error)
    expect heard == ["error -32600", "closed"]
    expect logged == ["refused the result 0.9 from lab for W2/water/1: its line isn't JSON-RPC"]

    connect("after")
    expect standing_report("after", "W2").tests[1].results == [none]
  })
}

test "the lines behind one that closes the connection are neither saved nor logged" {
  refused = `{"jsonrpc":"2.0","id":"T5/assay/2","result":90,"error":null}` + "\n"
  with_server(() => {
    _ = send("lab", release("T5"))
    (heard, logged) =
      send_and_log("lab", result("T5/assay/1", "100") + refused + result("T5/water/1", "0.9"))
    expect heard == ["recorded", "error -32600", "closed"]
    expect logged == ["refused the result 90 from lab for T5/assay/2: its line isn't JSON-RPC"]

    connect("after")
    shown = standing_report("after", "T5")
    expect shown.verdict == :hold and shown.tests.all(test => test.incidents.is_empty())
    expect shown.tests[0].results == ["100", none] and shown.tests[1].results == [none]
  })
}

test "of a line that isn't JSON or is too long, just the client and the reason are logged" {
  (value, error, reason) = each(
    ("Infinity", "error -32700", "it isn't valid JSON"),
    ("9".repeat(70_000), "error -32600", "it's too long"),
  )
  with_server(() => {
    (heard, logged) =
      send_and_log("lab", `{"jsonrpc":"2.0","id":"W2/water/1","result":` + "{value}}\n")
    expect heard == [error, "closed"] and logged == ["refused a line from lab: {reason}"]
  })
}

test "nothing that a stranger sends is logged" {
  line = each(
    result("W2/water/1", "0.9"),
    result_and_error,
    result_and_error.replace("0.9", "Infinity"),
    result_and_error.pad_start(70_000),
  )
  with_server(() => {
    (heard, logged) = send_and_log("stranger", line)
    expect heard.last() == "closed" and logged == []
  })
}

// As it's sent, and as the log shows it.
fn ids_to_log() -> List<(Text, Text)> {
  [
    (`"A1/water/1"`, "A1/water/1"),
    (`"A1\/water\u002f1"`, "A1/water/1"),
    (`"A1/water/2"`, "A1/water/2"),
    (`"B2/loss on drying/1"`, `"B2/loss on drying/1"`),
    (`"a\nb"`, `"a\x0ab"`),
    ("17", "17"),
    (json.quote("i" + "é".repeat(150)), json.quote("i" + "é".repeat(99))),
  ]
}

fn results_to_log() -> List<(Text, Text)> {
  [
    ("0.90", "0.90"),
    (`"does not comply"`, `"does not comply"`),
    (`"null"`, "null"),
    ("false", "false"),
    ("[0.9]", `"[0.9]"`),
    ("9".repeat(300), json.quote("9".repeat(200))),
  ]
}

// The ways to send a result, and what can go wrong with them.
type Delivery = plain | disk_full | with_error | with_method | version_1 | no_version | in_array

fn Delivery.line(self, id: Str, value: Str) -> Text {
  members = `"id":` + id + `,"result":` + value
  match self {
    :plain | :disk_full => `{"jsonrpc":"2.0",` + members + "}\n"
    :with_error => `{"jsonrpc":"2.0","error":null,` + members + "}\n"
    :with_method => `{"jsonrpc":"2.0","method":"measure",` + members + "}\n"
    :version_1 => `{"jsonrpc":"1.0",` + members + "}\n"
    :no_version => "\{" + members + "}\n"
    :in_array => `[7,{"id":1,"result":null},{"jsonrpc":"2.0",` + members + "}]\n"
  }
}

test "however a result is sent, it's either saved or logged with its client and its id" {
  set_time_limit(120s)
  delivery = each(Delivery.all)
  (id, shown_id) = each(ids_to_log())
  (value, shown_value) = each(results_to_log())
  with_server(() => {
    _ = send("lab", release("A1"))
    if delivery is :disk_full { set_disk_fault(:full, optional: shown_id != "A1/water/1") }
    (heard, logged) = send_and_log("lab", delivery.line(id, value))

    is_saved = heard.has("recorded") or heard.has("unreadable")
    expect is_saved == (delivery is :plain and shown_id == "A1/water/1")
    expect logged.filter(line => line.starts_with("refused")).map(line => copy line.cut(':').0)
      == repeated(
        if is_saved { 0 } else { 1 },
        "refused the result {shown_value} from lab for {shown_id}",
      )
    if heard.has("unreadable") {
      expect logged.has("the result from lab for A1/water/1 is unreadable")
    }
  })
}

// ## Overturned passes

test "a pass that's overturned is logged once, and the call that gave it isn't told" {
  with_server(() => {
    for batch in ["P1", "P2"] {
      expect send("lab", release(batch) + good_results(batch)).last() == "{batch}: pass"
    }

    expect send_and_log("lab", result("P1/water/1", "0.2") + result("P1/assay/3", "99")).1 == []

    (heard, logged) = send_and_log("lab", result("P1/water/1", "0.9"))
    expect heard == ["disputed"]
    expect overturned(logged)
      == ["batch P1 had passed and is now rejected, by the result from lab for P1/water/1"]
    expect overturned(send_and_log("lab", result("P1/water/1", "0.9")).1) == []
    expect overturned(send_and_log("lab", result("P2/water/1", "0.3")).1)
      == ["batch P2 had passed and is now held, by the result from lab for P2/water/1"]
  })
}

test "a pass that no call gave is logged when it's overturned, and not again when it's rejected" {
  with_server(() => {
    _ = send("lab", release("T6", timeout_seconds: 10))
    wait(10s)
    expect send("lab", "") == ["T6: hold"]
    expect send("lab", good_results("T6")) == repeated(3, "recorded")

    (heard, logged) = send_and_log("lab", result("T6/water/1", `"n/a"`))
    expect heard == ["unreadable"]
    expect overturned(logged)
      == ["batch T6 had passed and is now held, by the result from lab for T6/water/1"]

    since = checkpoint()
    expect send("lab", result("T6/water/1", "0.9") + report("T6")) == ["disputed", "T6: reject"]
    expect overturned(since.log_lines()) == []
  })
}

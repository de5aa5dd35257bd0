// These tests run the real main on a simulated network, disk and clock.
import json
import tasks
import server/scenarios {
  checkpoint, close, power_loss, send_sigterm, set_disk_fault, start, wait, write_bytes,
}
import ./samples

with scenarios

const token = "0123456789abcdef0123456789abcdef"

// The scene begins with the connection "lab" signed in.
fn with_server(scene: fn()) {
  scenarios.run(
    main,
    settings: ["TOKENS=lab:{token}", "--listen", "127.0.0.1:8090", "--products", "products.json"],
    files: [("products.json", samples.catalog_json)],
    () => {
      connect("lab")
      scene()
    },
  )
}

fn message() -> json.Writer { json.object().put("jsonrpc", "2.0") }

fn request(id: Str, method: Str, take params: json.Writer) -> Text {
  message().put("id", id).put("method", method).put("params", params.finish_raw()).finish() + "\n"
}

fn sign_in(secret: Str) -> Text { request("in", "sign_in", json.object().put("token", secret)) }

fn connect(connection: Str) {
  expect send(connection, sign_in(token)) == ["signed in as lab"]
}

fn release(batch: Str, product: Str = "tablets", timeout_seconds: Int = 86_400) -> Text {
  params = json.object().put("batch", batch).put("product", product)
  request(batch, "release", params.put("timeout_seconds", timeout_seconds))
}

fn report(batch: Str) -> Text { request(batch, "report", json.object().put("batch", batch)) }

fn result(sample: Str, value: Str) -> Text {
  message().put("id", sample).raw("result", value).finish() + "\n"
}

fn spilled(sample: Str) -> Text {
  message().put("id", sample).raw("error", `{"code":1,"message":"spilled"}`).finish() + "\n"
}

// Sends lines on the named connection, and returns a few words for each line that comes back.
fn send(connection: Str, lines: Str) -> List<Text> {
  reply = write_bytes(connection, lines, 1s)
  var heard = reply.bytes().utf8_lossy().lines().map(line => summary(line))
  if reply.is_closed() { heard.push("closed") }
  heard
}

fn summary(line: Str) -> Text {
  received = json.parse(line)
  if received.at("error").at("code").as_int() is some(code) { return "error {code}" }
  if received.at("result").at("name").as_text() is some(name) { return "signed in as {name}" }

  params = received.at("params")
  match received.at("method").as_text() {
    some("measure") => "measure {received.at("id").text()}"
    some("receipt") => params.at("status").text()
    some(method) => "{method} {params.at("id").text()}"
    none => "{received.at("id").text()}: {received.at("result").at("verdict").text()}"
  }
}

test "a borderline batch is widened, and passes on all of its results" {
  with_server(() => {
    expect send("lab", release("A1"))
      == ["measure A1/assay/1", "measure A1/assay/2", "measure A1/water/1"]
    expect send("lab", result("A1/assay/2", "98")) == ["recorded"]
    expect send("lab", result("A1/assay/1", `"97.0"`))
      == ["recorded", "measure A1/assay/3", "measure A1/assay/4"]
    expect send("lab", result("A1/assay/4", "98.5") + result("A1/assay/3", "98.5"))
      == ["recorded", "recorded"]
    expect send("lab", report("A1")) == ["A1: hold"]
    expect send("lab", result("A1/water/1", "0.5")) == ["recorded", "A1: pass"]
  })
}

test "calls share a connection, and a rejection ends just its own" {
  with_server(() => {
    expect send("lab", release("A1") + release("B2")).size == 6
    expect send("lab", result("B2/water/1", "0.500000001"))
      == ["recorded", "cancel B2/assay/1", "cancel B2/assay/2", "B2: reject"]
    expect send("lab", result("A1/water/1", "0.1")) == ["recorded"]
    expect send("lab", release("B2")) == ["B2: reject"]
  })
}

test "a call that runs out of time is held, and a late result still counts" {
  with_server(() => {
    _ = send("lab", release("A1", timeout_seconds: 7_200))
    wait(119m)
    expect send("lab", "") == []
    wait(1m)
    expect send("lab", "") == ["A1: hold"]
    expect send("lab", result("A1/water/1", "0.9") + release("A1")) == ["recorded", "A1: reject"]
  })
}

test "a sample that can't be measured holds the batch, and is asked for again" {
  reply = each(spilled("A1/water/1"), result("A1/water/1", "null"))
  with_server(() => {
    _ = send("lab", release("A1") + result("A1/assay/1", "100") + result("A1/assay/2", "100"))
    expect send("lab", reply) == ["recorded", "A1: hold"]
    expect send("lab", release("A1")) == ["measure A1/water/1"]
    expect send("lab", result("A1/water/1", "0.1")) == ["recorded", "A1: pass"]
  })
}

test "a result that can't be read exactly isn't rounded, and can't be tested away" {
  value = each("0.5000000001", "1e30", `">5"`)
  with_server(() => {
    _ = send("lab", release("A1") + result("A1/assay/1", "100") + result("A1/assay/2", "100"))
    expect send("lab", result("A1/water/1", value)) == ["unreadable", "A1: hold"]
    expect send("lab", release("A1")) == ["measure A1/water/1"]
    expect send("lab", result("A1/water/1", "0.1")) == ["recorded", "A1: hold"]
  })
}

test "a request or a reply that's refused leaves the connection open" {
  with_server(() => {
    _ = send("lab", release("A1"))
    connect("other")
    expect send("lab", release("B2", "syrup")) == ["error 2"]
    expect send("lab", report("B2")) == ["error 3"]
    expect send("other", release("A1", "capsules")) == ["error 4"]
    expect send("lab", release("A1")) == ["error 5"]
    expect send("lab", release("a1")) == ["error -32602"]
    expect send("lab", release("B2", timeout_seconds: 0)) == ["error -32602"]
    expect send("lab", request("1", "erase", json.object())) == ["error -32601"]
    for sample in ["A1/assay/3", "B2/assay/1", "A1"] {
      expect send("lab", result(sample, "100")) == ["not_requested"]
    }
  })
}

test "a line that isn't JSON-RPC closes the connection, and the lines after it aren't run" {
  with_server(() => {
    connect("other")
    expect send("other", "HELLO\n" + release("A1")) == ["error -32700", "closed"]
    expect send("lab", report("A1")) == ["error 3"]
  })
}

test "a batch keeps its product and its results through a power failure" {
  with_server(() => {
    _ = send("lab", release("A1") + result("A1/assay/1", "90"))
    power_loss()
    start([])
    connect("after")
    expect send("after", release("A1", "capsules")) == ["error 4"]
    expect send("after", release("A1")) == ["measure A1/assay/2", "measure A1/water/1"]
    expect send("after", result("A1/assay/2", "106")).last() == "A1: reject"
  })
}

test "nothing is run for a client that hasn't signed in" {
  first_line = each(sign_in("a guess"), release("B2"), report("A1"), result("A1/water/1", "9"))
  with_server(() => {
    _ = send("lab", release("A1"))
    expect send("stranger", first_line + result("A1/water/1", "9")) == ["error 1", "closed"]
    expect send("lab", report("A1") + report("B2")) == ["A1: hold", "error 3"]
  })
}

test "a line that's too long closes the connection" {
  with_server(() => {
    expect send("lab", "x".repeat(70_000)) == ["error -32600", "closed"]
  })
}

test "replies that race on several connections give the same verdict in any order" {
  (last_value, verdict) = each(("99", "A1: pass"), ("98.999999999", "A1: reject"))
  replies = [("A1/assay/3", "99"), ("A1/assay/4", last_value), ("A1/water/1", "0.1")]
  with_server(() => {
    _ = send("lab", release("A1") + result("A1/assay/1", "97") + result("A1/assay/2", "97"))
    for (sample, _) in replies { connect(sample) }

    receipts = simulate(only: [], () => {
      tasks.map(replies, ((sample, value)) => send(sample, result(sample, value)))
    })

    expect receipts.all(heard => heard == ["recorded"])
    expect send("lab", "").last() == verdict
  })
}

test "when a good and a bad value race for one sample, the batch doesn't pass" {
  with_server(() => {
    _ = send("lab", release("A1"))
    values = ["0.1", "0.9"]
    for value in values { connect(value) }

    receipts = simulate(only: [], () => {
      tasks.map(values, value => send(value, result("A1/water/1", value)).join(" "))
    })

    expect receipts.sorted() == ["disputed", "recorded"]

    _ = send("lab", result("A1/assay/1", "100") + result("A1/assay/2", "100"))
    verdict = if receipts[0] == "recorded" { "A1: hold" } else { "A1: reject" }
    expect send("lab", report("A1")) == [verdict]
  })
}

test "two calls for one batch ask for the same samples, and share the answers" {
  with_server(() => {
    connect("other")
    expect send("lab", release("A1")) == send("other", release("A1"))
    _ = send("lab", result("A1/assay/1", "100") + result("A1/assay/2", "100"))
    expect send("other", result("A1/water/1", "0.1")) == ["recorded", "A1: pass"]
    expect send("lab", "") == ["A1: pass"]
  })
}

test "hanging up doesn't shake off a bad result" {
  with_server(() => {
    _ = send("lab", release("A1") + result("A1/assay/1", "90"))
    close("lab")
    connect("lab")
    expect send("lab", release("A1")) == ["measure A1/assay/2", "measure A1/water/1"]
    expect send("lab", result("A1/assay/1", "100")) == ["disputed"]
    expect send("lab", result("A1/assay/2", "100")).last() == "A1: reject"
  })
}

test "a reply that can't be saved ends the connection, and is asked for again" {
  with_server(() => {
    _ = send("lab", release("A1") + result("A1/assay/1", "100") + result("A1/assay/2", "100"))
    set_disk_fault(:full)
    expect send("lab", result("A1/water/1", "0.1")) == ["error 8", "closed"]
    set_disk_fault(:ok)
    connect("after")
    expect send("after", release("A1")) == ["measure A1/water/1"]
  })
}

test "whatever fails, a result that got its receipt is kept" {
  with_server(() => {
    _ = send("lab", release("A1"))
    heard = simulate(() => send("lab", result("A1/water/1", "0.9")))

    connect("after")
    standing = send("after", report("A1"))
    expect standing == ["A1: reject"] or (standing == ["A1: hold"] and not heard.has("recorded"))
  })
}

test "a shutdown doesn't wait for an open call, however long it may run" {
  with_server(() => {
    expect send("lab", release("A1", timeout_seconds: Int.max_value())).size == 3
    since = checkpoint()
    send_sigterm()
    expect since.exit_codes() == [0] and checkpoint().at - since.at < 1000
    expect send("lab", "") == ["error 7", "closed"]
  })
}

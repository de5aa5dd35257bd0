// What the scenes in this folder share. A scene runs the real main on a simulated network, disk and
// clock.
import json
import server/scenarios { checkpoint, close, start, write_bytes }
import ../main
import ../reports { Report }
import ../reviewer { review }
import ../samples

// ## The server

pub const token = "0123456789abcdef0123456789abcdef"
pub const qa_token = "fedcba9876543210fedcba9876543210"

// The scene begins with the connection "lab" signed in.
pub fn with_server(scene: fn()) {
  scenarios.run(
    main.main,
    settings: [
      "TOKENS=lab:{token},qa:{qa_token}",
      "--listen",
      "127.0.0.1:8090",
      "--products",
      "products.json",
    ],
    files: [("products.json", samples.catalog_json)],
    () => {
      connect("lab")
      scene()
    },
  )
}

pub fn connect(connection: Str) {
  expect send(connection, sign_in(token)) == ["signed in as lab"]
}

pub fn reconnect(connection: Str) {
  close(connection)
  connect(connection)
}

// `crash` has to end the server. It's then started on the same disk, and "lab" signs in again.
pub fn restart_after(crash: fn()) {
  crash()
  start([])
  reconnect("lab")
}

// ## Lines to send

pub fn message() -> json.Writer { json.object().put("jsonrpc", "2.0") }

pub fn request(id: Str, method: Str, take params: json.Writer) -> Text {
  message().put("id", id).put("method", method).put("params", params.finish_raw()).finish() + "\n"
}

pub fn sign_in(secret: Str) -> Text { request("in", "sign_in", json.object().put("token", secret)) }

pub fn release(batch: Str, product: Str = "tablets", timeout_seconds: Int = 86_400) -> Text {
  params = json.object().put("batch", batch).put("product", product)
  request(batch, "release", params.put("timeout_seconds", timeout_seconds))
}

pub fn report(batch: Str) -> Text { request(batch, "report", json.object().put("batch", batch)) }

pub fn withdraw(batch: Str) -> Text {
  request("withdraw {batch}", "withdraw", json.object().put("batch", batch))
}

pub fn result(sample: Str, value: Str) -> Text {
  message().put("id", sample).raw("result", value).finish() + "\n"
}

pub fn spilled(sample: Str, reason: Str = "spilled") -> Text {
  error = json.object().put("code", 1).put("message", reason)
  message().put("id", sample).put("error", error.finish_raw()).finish() + "\n"
}

// The samples of each product's first stages.
pub const tablet_samples = "assay/1..2 water/1"
pub const capsule_samples = "dissolution/1..6"
pub const coated_samples = "appearance/1 disintegration/1..6 impurity/1..2 uniformity/1..10"

// Spells out a list such as those, as in A1/assay/1, A1/assay/2 and A1/water/1.
pub fn sample_ids(batch: Str, samples: Str) -> List<Text> {
  samples.words().list().flat_map(range => {
    (test, some(numbers)) = range.cut('/') else panic("{range} has no sample")
    (start, end) = numbers.cut_text("..")
    (some(first), some(last)) =
      (start.to_int(), (end else start).to_int()) else panic("{range} isn't a range")
    List.filled_by(last - first + 1, at => "{batch}/{test}/{first + at}")
  })
}

pub const complies = `"complies"`
pub const does_not_comply = `"does not comply"`

pub fn good_result(sample: Str) -> Text {
  result(sample, match sample.split('/').get(1) {
    some("assay") | some("uniformity") => "100"
    some("water") => "0.2"
    some("impurity") => `"ND"`
    some("appearance") | some("disintegration") => complies
    else => panic("{sample} has no good result")
  })
}

pub fn good_results(batch: Str, samples: Str = tablet_samples) -> Text {
  sample_ids(batch, samples).map(sample => good_result(sample)).join("")
}

pub fn good_assays(batch: Str) -> Text { good_results(batch, "assay/1..2") }

// ## Sending them, and what comes back

// Sends lines on the named connection, and returns a few words for each line that comes back.
pub fn send(connection: Str, lines: Str) -> List<Text> {
  reply = write_bytes(connection, lines, 1s)
  var heard = reply.bytes().utf8_lossy().lines().map(line => summary(line))
  if reply.is_closed() { heard.push("closed") }
  heard
}

// Sends lines, and returns what comes back and what's logged.
pub fn send_and_log(connection: Str, lines: Str) -> (List<Text>, List<Text>) {
  since = checkpoint()
  heard = send(connection, lines)
  (heard, since.log_lines())
}

// Sends results such as "assay/1..2=97, water/1=0.2" for the batch A1, on the connection "lab".
pub fn answer(results: Str) -> List<Text> {
  lines = results.split_text(", ").list().flat_map(given => {
    (samples, some(value)) = given.cut('=') else panic("{given} has no value")
    sample_ids("A1", samples).map(sample => result(sample, value))
  })

  send("lab", lines.join(""))
}

// The batch's report as it now stands. The connection mustn't have anything else to hear.
pub fn standing_report(connection: Str, batch: Str) -> Report {
  received = json.parse(write_bytes(connection, report(batch), 1s).bytes())
  shown = json.decode_strict<Report>(received.at("result").raw().text())
  review(shown, samples.product(shown.product))
  shown
}

// It also checks that a callback describes the sample that its id names, and reviews each report.
pub fn summary(line: Str) -> Text {
  received = json.parse(line)
  if received.at("error").at("code").as_int() is some(code) { return "error {code}" }
  if received.at("result").at("name").as_text() is some(name) { return "signed in as {name}" }
  if received.at("id").as_text() is some(id) and id.starts_with("withdraw ") {
    withdrawn = received.at("result")
    return "withdrew {withdrawn.at("batch").text()} of {withdrawn.at("product").text()}"
  }

  params = received.at("params")
  match received.at("method").as_text() {
    some("measure") => {
      id = received.at("id").text()
      expect id
        == "{params.at("batch").text()}/{params.at("test").text()}/{params.at("sample").int()}"
      "measure {id}"
    }
    some("receipt") => params.at("status").text()
    some(method) => "{method} {params.at("id").text()}"
    none => {
      shown = json.decode_strict<Report>(received.at("result").raw().text())
      review(shown, samples.product(shown.product))
      expect shown.batch == received.at("id").text()
      "{shown.batch}: {received.at("result").at("verdict").text()}"
    }
  }
}

// ## What to expect

// What a client hears when each of these samples is measured or canceled.
pub fn for_samples(method: Str, batch: Str, samples: Str) -> List<Text> {
  sample_ids(batch, samples).map(sample => "{method} {sample}")
}

pub fn repeated(count: Size, line: Str) -> List<Text> { List<Text>.filled(count, line) }

pub fn without_receipts(heard: [Text]) -> List<Text> { heard.filter(line => line != "recorded") }

pub fn overturned(logged: [Text]) -> List<Text> {
  logged.filter(line => line.contains("had passed"))
}

// JSON-RPC 2.0, with one message on each line. Both sides make calls on the same connection.
import json { Json, RawJson }
import ./refusal { Refusal }

pub type Message = request(Request) | response(Response) | notification

// An id is a string or a number, and goes back exactly as it came.
pub data Request { id: RawJson, method: Text, params: RawJson? }
pub data Response { id: RawJson, outcome: Outcome }
pub type Outcome = value(RawJson) | error(message: Text)

pub fn parse(line: [u8]) -> Message {
  document = json.parse(line) catch e { fail Refusal(:parse_error, e.public_message()) }
  read_message(document.root()) catch e { fail Refusal(:invalid_request, e.public_message()) }
}

fn read_message(message: json.Node) -> Message {
  version = message.at("jsonrpc")
  if version.text() != "2.0" { fail version.error("must be 2.0") }

  id = message.get("id") else {
    _ = message.at("method").text()
    return :notification
  }

  if id.value() is not (:text(_) | :number(_)) { fail id.error("must be a string or a number") }

  match (message.get("method"), message.get("result"), message.get("error")) {
    (some(method), none, none) => {
      params: RawJson? = if message.get("params") is some(given) { given.raw() } else { none }
      :request(Request { id: id.raw(), method: method.text(), params })
    }
    (none, some(value), none) => :response(Response { id: id.raw(), outcome: :value(value.raw()) })
    (none, none, some(error)) => {
      :response(Response { id: id.raw(), outcome: :error(error.at("message").text()) })
    }
    else => fail message.error("must have exactly one of method, result and error")
  }
}

pub data StrayResult { id: RawJson?, value: RawJson }

// Whatever looks like a result in a line that `parse` refused, which may be an array of messages.
pub fn stray_results(line: [u8]) -> List<StrayResult> {
  document = json.parse(line) catch _ { return [] }
  results_under(document.root())
}

// allow(may-not-terminate): Each call goes a level deeper, and json.parse reads only 100 levels.
fn results_under(node: json.Node) -> List<StrayResult> {
  if node.as_list() is some(items) { return items.list().flat_map(item => results_under(item)) }
  value = member(node, "result") else return []
  [StrayResult { id: member(node, "id"), value }]
}

fn member(node: json.Node, name: Str) -> RawJson? {
  (try node.get(name)).raw() catch _ { none }
}

pub fn Request.read_params<T: Json + Owned>(self) -> T {
  decode<T>(@params else fail Refusal(:invalid_params, "params are needed"))
}

pub fn decode<T: Json + Owned>(value: RawJson) -> T {
  json.decode_strict<T>(value.text()) catch e { fail Refusal(:invalid_params, e.public_message()) }
}

// ## Lines to send

pub fn request<T: Json>(id: Str, method: Str, params: T) -> Text {
  envelope().put("id", id).put("method", method).put("params", params).finish() + "\n"
}

pub fn notification<T: Json>(method: Str, params: T) -> Text {
  envelope().put("method", method).put("params", params).finish() + "\n"
}

pub fn success<T: Json>(id: RawJson, value: T) -> Text {
  envelope().put("id", id).put("result", value).finish() + "\n"
}

pub fn failure(id: RawJson, refused: Refusal) -> Text { failure_with_id(id.text(), refused) }

// For a failure that belongs to no request. The connection is closed after it.
pub fn fatal(refused: Refusal) -> Text { failure_with_id("null", refused) }

fn failure_with_id(id: Str, refused: Refusal) -> Text {
  error = json.object().put("code", refused.reason.code).put("message", refused.message)
  envelope().raw("id", id).put("error", error.finish_raw()).finish() + "\n"
}

fn envelope() -> json.Writer { json.object().put("jsonrpc", "2.0") }

test "a request's id goes back as it came" {
  id = each(`7`, `"seven"`, `12345678901234567890.0`)
  :request(request) =
    parse(`{"jsonrpc":"2.0","method":"m","id":` + id + "}") else panic("no request")
  expect success(request.id, true) == `{"jsonrpc":"2.0","id":` + id + `,"result":true}` + "\n"
}

test "responses and notifications are told from requests" {
  expect parse(`{"jsonrpc":"2.0","id":1,"result":null}`)
    is :response(Response { outcome: :value(_), .. })
  expect parse(`{"jsonrpc":"2.0","id":1,"error":{"code":1,"message":"spilled"}}`)
    is :response(Response { outcome: :error("spilled"), .. })
  expect parse(`{"jsonrpc":"2.0","method":"ping"}`) is :notification
}

test "JSON that isn't JSON-RPC is refused" {
  line = each(
    `[]`,
    `{"id":1,"method":"m"}`,
    `{"jsonrpc":"1.0","id":1,"method":"m"}`,
    `{"jsonrpc":"2.0","result":1}`,
    `{"jsonrpc":"2.0","id":{},"method":"m"}`,
    `{"jsonrpc":"2.0","id":1}`,
    `{"jsonrpc":"2.0","id":1,"result":1,"error":{"message":""}}`,
  )
  expect parse(line) fails Refusal { reason: :invalid_request, .. }
}

test "broken JSON is refused, and so is a name that's given twice" {
  line = each("hello", `{"jsonrpc":"2.0"`, `{"jsonrpc":"2.0","id":1,"result":1,"result":2}`)
  expect parse(line) fails Refusal { reason: :parse_error, .. }
}

test "each result in a refused line is found, with or without an id" {
  found = stray_results(`[{"result":0.9},[{"id":{},"result":"ND"}],{"id":1},"result"]`)
  expect found.map(stray => "{stray.id?.text() else "none"} {stray.value.text()}")
    == ["none 0.9", `{} "ND"`]
}

test "even a result that's nested too deeply to read is found" {
  value = "[".repeat(200) + "]".repeat(200)
  expect stray_results(`{"result":` + "{value}}").map(stray => copy stray.value.text()) == [value]
}

test "the deepest arrays that fit in a line are searched safely" {
  expect stray_results("[".repeat(32_768) + "]".repeat(32_768)).is_empty()
}

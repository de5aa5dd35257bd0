// These tests run the real main on a simulated network, disk and clock.
import json
import server/scenarios { power_loss, start, write_bytes }

with scenarios

fn with_server(scene: fn()) {
  scenarios.run(main, settings: ["--listen", "127.0.0.1:8090"], scene)
}

fn send(connection: Str, text: Str) -> Text {
  write_bytes(connection, text, 1s).bytes().utf8_lossy()
}

fn release(batch: Str, product: Str) -> Text {
  params = json.object().put("batch", batch).put("product", product).finish()
  `{"jsonrpc":"2.0","id":1,"method":"release","params":` + params + "}\n"
}

test "a batch with no results is held, and keeps its product through a power failure" {
  with_server(() => {
    expect send("before", release("A1", "tablets")).contains(`"verdict":"hold"`)
    power_loss()
    start([])
    expect send("after", release("A1", "syrup")).contains("A1 is a batch of tablets")
  })
}

test "a line that isn't JSON-RPC closes the connection, and the lines after it aren't run" {
  with_server(() => {
    expect write_bytes("stranger", "HELLO\n" + release("A1", "syrup"), 1s).is_closed()
    expect send("lab", release("A1", "tablets")).contains(`"verdict":"hold"`)
  })
}

// Signing in, the limits on a line, and what closes a connection.
import json
import server/scenarios { wait }
import ./helpers {
  connect, qa_token, release, report, request, result, send, send_and_log, sign_in, with_server,
}

with scenarios

// ## Signing in

test "nothing is run for a client that hasn't signed in" {
  first_line = each(sign_in("a guess"), release("B2"), report("A1"), result("A1/water/1", "9"))
  with_server(() => {
    _ = send("lab", release("A1"))
    expect send("stranger", first_line + result("A1/water/1", "9")) == ["error 1", "closed"]
    expect send("lab", report("A1") + report("B2")) == ["A1: hold", "error 3"]
  })
}

test "a client that has signed in can't sign in again as another" {
  with_server(() => {
    _ = send("lab", release("A1"))  // The store logs a line of its own at its first change.
    expect send("lab", sign_in(qa_token)) == ["error -32601"]
    expect send_and_log("lab", result("T9/water/1", "0.9"))
      == (
        ["not_requested"],
        ["refused the result 0.9 from lab for T9/water/1: it wasn't requested"],
      )
  })
}

// ## What closes a connection

test "a request or a reply that's refused leaves the connection open" {
  with_server(() => {
    _ = send("lab", release("A1"))
    connect("other")
    expect send("lab", release("B2", "syrup")) == ["error 2"]
    expect send("lab", report("B2")) == ["error 3"]
    expect send("other", release("A1", "capsules")) == ["error 4"]
    expect send("lab", release("A1")) == ["error 5"]
    expect send("lab", release("a1")) == ["error -32602"]
    expect send("lab", release("B2", timeout_seconds: 0)) == ["error -32602"]
    expect send("lab", request("1", "erase", json.object())) == ["error -32601"]
    for sample in ["A1/assay/5", "B2/assay/1", "A1"] {
      expect send("lab", result(sample, "100")) == ["not_requested"]
    }
  })
}

test "a line that isn't JSON-RPC closes the connection, and the lines after it aren't run" {
  with_server(() => {
    connect("other")
    expect send("other", "HELLO\n" + release("A1")) == ["error -32700", "closed"]
    expect send("lab", report("A1")) == ["error 3"]
  })
}

test "a line that's too long closes the connection" {
  has_open_call = each(false, true)
  with_server(() => {
    if has_open_call { _ = send("lab", release("A1")) }
    expect send("lab", "x".repeat(70_000)) == ["error -32600", "closed"]
  })
}

test "a line can have 64 KiB, and no more" {
  (size, first_heard) = each((65_536, "A1: hold"), (65_537, "error -32600"))
  ending = each("\n", "\r\n")
  line = report("A1").trim_end().pad_end(size) + ending
  with_server(() => {
    _ = send("lab", release("A1"))
    heard = send("lab", line[..line.size - 1]) + send("lab", "\n")
    expect heard.first() == first_heard
  })
}

test "a line that takes over 30 seconds to arrive closes the connection" {
  has_open_call = each(false, true)
  with_server(() => {
    if has_open_call { _ = send("lab", release("A1")) }
    for _ in 0..2 {
      expect send("lab", " ") == []
      wait(13s)
    }

    expect send("lab", " ") == []
    wait(2s)
    expect send("lab", "") == ["closed"]
  })
}

test "a connection with no open call is closed after an hour's silence" {
  with_server(() => {
    wait(59m)
    expect send("lab", "") == []
    wait(1m)
    expect send("lab", "") == ["closed"]
  })
}

// ## Lines that come in pieces

test "a call ends on time while half of a line is waiting for the rest" {
  line = result("A1/water/1", "0.9")
  with_server(() => {
    _ = send("lab", release("A1", timeout_seconds: 10))
    expect send("lab", line[..20]) == []
    wait(10s)
    expect send("lab", "") == ["A1: hold"]
    expect send("lab", line[20..]) == ["recorded"]
  })
}

type Cut = Int where 0 <= it <= 255
type Cause = deadline | widening | rejection

test "wherever its input is cut, a client hears all that's due" (
  first: Cut,
  second: Cut,
  cause: Cause,
) {
  // The call's line is whole. The one behind it comes in three pieces, and only the last ends it.
  line = report("B2")
  (a, b) = (min(first % line.size, second % line.size), max(first % line.size, second % line.size))
  with_server(() => {
    connect("other")
    expect send("lab", release("A1", timeout_seconds: 20) + line[..a]).size == 3
    expect send("lab", line[a..b]) == []
    match cause {
      :deadline => {
        wait(20s)
        expect send("lab", "") == ["A1: hold"]
      }
      :widening => {
        _ = send("other", result("A1/assay/1", "97") + result("A1/assay/2", "97"))
        expect send("lab", "") == ["measure A1/assay/3", "measure A1/assay/4"]
      }
      :rejection => {
        _ = send("other", result("A1/water/1", "0.9"))
        expect send("lab", "") == ["cancel A1/assay/1", "cancel A1/assay/2", "A1: reject"]
      }
    }

    expect send("lab", line[b..]) == ["error 3"]
  })
}

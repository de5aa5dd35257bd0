// These tests run the real main on a simulated network, disk and clock.
import json
import tasks
import server/scenarios { checkpoint, power_loss, send_sigterm, set_disk_fault, wait, write_bytes }
import ./samples
import ./scenes/helpers {
  capsule_samples, connect, for_samples, good_assays, qa_token, release, report, request,
  restart_after, result, sample_ids, send, send_and_log, sign_in, tablet_samples, token,
  with_server,
}

with scenarios

test "a borderline batch is widened, and passes on all of its results" {
  with_server(() => {
    expect send("lab", release("A1"))
      == ["measure A1/assay/1", "measure A1/assay/2", "measure A1/water/1"]
    expect send("lab", result("A1/assay/2", "98")) == ["recorded"]
    expect send("lab", result("A1/assay/1", `"97.0"`))
      == ["recorded", "measure A1/assay/3", "measure A1/assay/4"]
    expect send("lab", result("A1/assay/4", "98.5") + result("A1/assay/3", "98.5"))
      == ["recorded", "recorded"]
    expect send("lab", report("A1")) == ["A1: hold"]
    expect send("lab", result("A1/water/1", "0.5")) == ["recorded", "A1: pass"]
  })
}

test "a callback says which stage its sample belongs to" {
  with_server(() => {
    first = write_bytes("lab", release("A1", "capsules"), 1s).bytes().utf8_lossy()
    answers = sample_ids("A1", capsule_samples).map(sample => result(sample, "80")).join("")
    second = write_bytes("lab", answers, 1s).bytes().utf8_lossy()
    callbacks = (first + second).lines().filter(line => line.contains(`"measure"`))
    expect callbacks.size == 12
    for index, line in callbacks {
      expect json.parse(line).at("params").raw().text()
        == `{"batch":"A1","product":"capsules","test":"dissolution","unit":"% of label",`
          + `"stage":`
          + "{index / 6 + 1},"
          + `"sample":`
          + "{index + 1}}"
    }
  })
}

test "calls share a connection, and a rejection ends just its own" {
  with_server(() => {
    expect send("lab", release("A1") + release("B2")).size == 6
    expect send("lab", result("B2/water/1", "0.500000001"))
      == ["recorded", "cancel B2/assay/1", "cancel B2/assay/2", "B2: reject"]
    expect send("lab", result("A1/water/1", "0.1")) == ["recorded"]
    expect send("lab", release("B2")) == ["B2: reject"]
  })
}

test "a call that runs out of time is held, and a late result still counts" {
  with_server(() => {
    _ = send("lab", release("A1", timeout_seconds: 7_200))
    wait(119m)
    expect send("lab", "") == []
    wait(1m)
    expect send("lab", "") == ["A1: hold"]
    expect send("lab", result("A1/water/1", "0.9") + release("A1")) == ["recorded", "A1: reject"]
  })
}

test "a call with no timeout of its own is held after a day, and cancels nothing" {
  call = request("T1", "release", json.object().put("batch", "T1").put("product", "tablets"))
  with_server(() => {
    expect send("lab", call) == for_samples("measure", "T1", tablet_samples)
    wait(23h + 59m)
    expect send("lab", "") == []
    wait(1m)
    expect send("lab", "") == ["T1: hold"]
  })
}

test "a call ends on time while half of a line is waiting for the rest" {
  line = result("A1/water/1", "0.9")
  with_server(() => {
    _ = send("lab", release("A1", timeout_seconds: 10))
    expect send("lab", line[..20]) == []
    wait(10s)
    expect send("lab", "") == ["A1: hold"]
    expect send("lab", line[20..]) == ["recorded"]
  })
}

type Cut = Int where 0 <= it <= 255
type Cause = deadline | widening | rejection

test "wherever its input is cut, a client hears all that's due" (
  first: Cut,
  second: Cut,
  cause: Cause,
) {
  // The call's line is whole. The one behind it comes in three pieces, and only the last ends it.
  line = report("B2")
  (a, b) = (min(first % line.size, second % line.size), max(first % line.size, second % line.size))
  with_server(() => {
    connect("other")
    expect send("lab", release("A1", timeout_seconds: 20) + line[..a]).size == 3
    expect send("lab", line[a..b]) == []
    match cause {
      :deadline => {
        wait(20s)
        expect send("lab", "") == ["A1: hold"]
      }
      :widening => {
        _ = send("other", result("A1/assay/1", "97") + result("A1/assay/2", "97"))
        expect send("lab", "") == ["measure A1/assay/3", "measure A1/assay/4"]
      }
      :rejection => {
        _ = send("other", result("A1/water/1", "0.9"))
        expect send("lab", "") == ["cancel A1/assay/1", "cancel A1/assay/2", "A1: reject"]
      }
    }

    expect send("lab", line[b..]) == ["error 3"]
  })
}

test "a connection with no open call is closed after an hour's silence" {
  with_server(() => {
    wait(59m)
    expect send("lab", "") == []
    wait(1m)
    expect send("lab", "") == ["closed"]
  })
}

test "a request or a reply that's refused leaves the connection open" {
  with_server(() => {
    _ = send("lab", release("A1"))
    connect("other")
    expect send("lab", release("B2", "syrup")) == ["error 2"]
    expect send("lab", report("B2")) == ["error 3"]
    expect send("other", release("A1", "capsules")) == ["error 4"]
    expect send("lab", release("A1")) == ["error 5"]
    expect send("lab", release("a1")) == ["error -32602"]
    expect send("lab", release("B2", timeout_seconds: 0)) == ["error -32602"]
    expect send("lab", request("1", "erase", json.object())) == ["error -32601"]
    for sample in ["A1/assay/5", "B2/assay/1", "A1"] {
      expect send("lab", result(sample, "100")) == ["not_requested"]
    }
  })
}

test "a line that isn't JSON-RPC closes the connection, and the lines after it aren't run" {
  with_server(() => {
    connect("other")
    expect send("other", "HELLO\n" + release("A1")) == ["error -32700", "closed"]
    expect send("lab", report("A1")) == ["error 3"]
  })
}

test "a batch keeps its product and its results through a power failure" {
  with_server(() => {
    _ = send("lab", release("A1") + result("A1/assay/1", "90"))
    restart_after(power_loss)
    expect send("lab", release("A1", "capsules")) == ["error 4"]
    expect send("lab", release("A1")) == ["measure A1/assay/2", "measure A1/water/1"]
    expect send("lab", result("A1/assay/2", "106")).last() == "A1: reject"
  })
}

test "nothing is run for a client that hasn't signed in" {
  first_line = each(sign_in("a guess"), release("B2"), report("A1"), result("A1/water/1", "9"))
  with_server(() => {
    _ = send("lab", release("A1"))
    expect send("stranger", first_line + result("A1/water/1", "9")) == ["error 1", "closed"]
    expect send("lab", report("A1") + report("B2")) == ["A1: hold", "error 3"]
  })
}

test "a line that's too long closes the connection" {
  has_open_call = each(false, true)
  with_server(() => {
    if has_open_call { _ = send("lab", release("A1")) }
    expect send("lab", "x".repeat(70_000)) == ["error -32600", "closed"]
  })
}

test "a line can have 64 KiB, and no more" {
  (size, first_heard) = each((65_536, "A1: hold"), (65_537, "error -32600"))
  ending = each("\n", "\r\n")
  line = report("A1").trim_end().pad_end(size) + ending
  with_server(() => {
    _ = send("lab", release("A1"))
    heard = send("lab", line[..line.size - 1]) + send("lab", "\n")
    expect heard.first() == first_heard
  })
}

test "a line that takes over 30 seconds to arrive closes the connection" {
  has_open_call = each(false, true)
  with_server(() => {
    if has_open_call { _ = send("lab", release("A1")) }
    for _ in 0..2 {
      expect send("lab", " ") == []
      wait(13s)
    }

    expect send("lab", " ") == []
    wait(2s)
    expect send("lab", "") == ["closed"]
  })
}

test "two calls for one batch ask for the same samples, and share the answers" {
  with_server(() => {
    connect("other")
    expect send("lab", release("A1")) == send("other", release("A1"))
    _ = send("lab", good_assays("A1"))
    expect send("other", result("A1/water/1", "0.1")) == ["recorded", "A1: pass"]
    expect send("lab", "") == ["A1: pass"]
  })
}

test "when first calls for one batch race, one product wins and every call agrees" {
  callers = [("one", "tablets"), ("two", "tablets"), ("three", "capsules")]
  with_server(() => {
    for (name, _) in callers { connect(name) }
    set_disk_fault(:slow(200ms))
    heard = simulate(only: [], () => {
      tasks.map(callers, ((name, product)) => send(name, release("A1", product)))
    })

    expect heard[0] == heard[1]
    expect heard.map(lines => lines.size) is ([3, 3, 1] | [1, 1, 6])
    expect heard.has(["error 4"])
  })
}

test "a reply that can't be saved ends the connection, and is asked for again" {
  with_server(() => {
    _ = send("lab", release("A1") + good_assays("A1"))
    set_disk_fault(:full)
    expect send("lab", result("A1/water/1", "0.1")) == ["error 8", "closed"]
    set_disk_fault(:ok)
    connect("after")
    expect send("after", release("A1")) == ["measure A1/water/1"]
  })
}

test "whatever fails, a result that got its receipt is kept" {
  with_server(() => {
    _ = send("lab", release("A1"))
    heard = simulate(() => send("lab", result("A1/water/1", "0.9")))

    connect("after")
    standing = send("after", report("A1"))
    expect standing == ["A1: reject"] or (standing == ["A1: hold"] and not heard.has("recorded"))
  })
}

test "whatever fails, a verdict that another connection was given still stands" {
  with_server(() => {
    _ = send("lab", release("A1") + good_assays("A1"))
    connect("other")
    heard = simulate(() => {
      _ = send("other", result("A1/water/1", "0.1"))
      send("lab", "")
    })

    connect("after")
    standing = send("after", report("A1"))
    expect standing == ["A1: pass"] or (standing == ["A1: hold"] and not heard.has("A1: pass"))
    expect not heard.has("A1: hold") and not heard.has("A1: reject")
  })
}

test "a shutdown doesn't wait for an open call, however long it may run" {
  with_server(() => {
    expect send("lab", release("A1", timeout_seconds: Int.max_value())).size == 3
    since = checkpoint()
    send_sigterm()
    expect since.exit_codes() == [0] and checkpoint().at - since.at < 1000
    expect send("lab", "") == ["error 7", "closed"]
  })
}

fn expect_no_start(products: [u8], complaint: Str = "isn't allowed here") {
  scenarios.run(
    main,
    autostart: false,
    settings: ["TOKENS=lab:{token}", "STET_UNKNOWN_KEYS=warn"],
    files: [("products.json", products)],
    () => {
      since = checkpoint()
      server = scenarios.start_command("--listen 127.0.0.1:8090 --products products.json")
      expect server.wait_for_exit(5s) == 2
      expect since.was_logged(complaint) and not since.output().contains("listening")
    },
  )
}

test "the server won't start on a misspelled limit, even if it's told only to warn" {
  (before, after) = samples.catalog_json.cut_bytes(`"max": 102`)
  expect_no_start(concat([before, `"mx": 102`, after else panic("the example has that limit")]))
}

test "the server won't start with an unknown field in any object of the products file" {
  example = samples.catalog_json
  starts = List.filled_by(example.size, at => at + 1).filter(at => example[at - 1] == '{')
  at = each(starts)
  expect_no_start(concat([example[..at], `"mx": 102,`, example[at..]]))
}

test "the server won't start on a coated tablet that breaks a rule, and says which" {
  (from, to, complaint) = each(
    (`"mean", "max": 0.1`, `"mean", "min": 0, "max": 0.1`, "with no min"),
    (`"reporting_limit": 0.05`, `"reporting_limit": 0.15`, "lower than the reporting_limit"),
    (`"reporting_limit": 0.05`, `"reporting_limit": 0`, "reporting_limit has to be above 0"),
    (`"mean", "max": 0.1`, `"sd", "max": 0.1`, "has to be a mean or an individual"),
    (`"complies", "allowed_outside": 2`, `"mean", "max": 2`, "can have no other kind"),
    (`"complies"}]}]`, `"complies", "allowed_outside": 1}]}]`, "too small to break"),
    (`98.5, "max": 101.5`, "98.5", "reference.max"),
    (`"each_within": 25`, `"each_within": 101`, "each_within has to be from 0 to 100"),
    (`"sample_size": 10`, `"sample_size": 1`, "needs a sample of 2 or more"),
  )
  expect_no_start(samples.catalog_json.replace(from, to), complaint)
}

test "a client that has signed in can't sign in again as another" {
  with_server(() => {
    _ = send("lab", release("A1"))  // The store logs a line of its own at its first change.
    expect send("lab", sign_in(qa_token)) == ["error -32601"]
    expect send_and_log("lab", result("T9/water/1", "0.9"))
      == (
        ["not_requested"],
        ["refused the result 0.9 from lab for T9/water/1: it wasn't requested"],
      )
  })
}

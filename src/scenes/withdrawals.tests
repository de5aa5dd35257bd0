// Withdrawing a batch.
import json
import tasks
import server/scenarios {
  checkpoint, kill, power_loss, set_disk_fault, wait, write_bytes, write_file,
}
import ../samples
import ./helpers {
  capsule_samples, connect, for_samples, good_assays, good_results, release, repeated, report,
  request, restart_after, result, sample_ids, send, spilled, standing_report, summary,
  tablet_samples, with_server, withdraw, without_receipts,
}
import ./slow_lab { SlowLab }

with scenarios

test "a batch that was opened as the wrong product is withdrawn, and released as the right one" {
  with_server(() => {
    connect("other")
    expect send("lab", release("W1", "capsules")) == for_samples("measure", "W1", capsule_samples)
    expect send("other", release("W1")) == ["error 4"]

    since = checkpoint()
    lines = write_bytes("lab", withdraw("W1"), 1s).bytes().utf8_lossy().lines()
    expect lines.size == 8
    expect json.parse(lines[0]).at("result").raw().text() == `{"batch":"W1","product":"capsules"}`
    expect lines[1..7].map(line => summary(line)) == for_samples("cancel", "W1", capsule_samples)
    expect lines[7] == `{"jsonrpc":"2.0","id":"W1","error":{"code":3,"message":"W1 was withdrawn"}}`
    expect since.log_lines().count(line => line.contains(`"lab" withdrew batch W1 of capsules`))
      == 1

    expect send("lab", release("W1")) == for_samples("measure", "W1", tablet_samples)
    expect send("lab", good_results("W1")) == repeated(3, "recorded") + ["W1: pass"]
  })
}

test "a batch whose samples couldn't be measured is withdrawn, and leaves no incidents" {
  with_server(() => {
    _ = send("lab", release("W2", "capsules"))
    errors = sample_ids("W2", capsule_samples).map(sample => spilled(sample)).join("")
    expect without_receipts(send("lab", errors)) == ["W2: hold"]
    expect send("lab", withdraw("W2")) == ["withdrew W2 of capsules"]

    _ = send("lab", release("W2"))
    expect send("lab", good_results("W2")) == repeated(3, "recorded") + ["W2: pass"]
    expect standing_report("lab", "W2").tests.all(test => test.incidents.is_empty())
  })
}

test "a withdrawal ends the batch's calls on every connection, and no others" {
  with_server(() => {
    for name in ["second", "third"] { connect(name) }
    _ = send("lab", release("W3", "capsules") + release("W4"))
    _ = send("second", release("W3", "capsules"))

    expect send("third", withdraw("W3") + release("W3"))
      == ["withdrew W3 of capsules"] + for_samples("measure", "W3", tablet_samples)
    for name in ["lab", "second"] {
      expect send(name, "") == for_samples("cancel", "W3", capsule_samples) + ["error 3"]
    }

    expect send("lab", good_results("W4")) == repeated(3, "recorded") + ["W4: pass"]
  })
}

test "a number that was freed takes its product's current limits" {
  with_server(() => {
    _ = send("lab", release("W6"))
    restart_after(() => {
      kill()
      write_file("products.json", samples.catalog_json.replace(`"max": 0.5`, `"max": 0.3`))
    })

    expect send("lab", withdraw("W6") + release("W6"))
      == ["withdrew W6 of tablets"] + for_samples("measure", "W6", tablet_samples)

    _ = send("lab", good_assays("W6"))
    heard = write_bytes("lab", result("W6/water/1", "0.4"), 1s).bytes()
    expect heard.contains(`"verdict":"reject"`)
  })
}

test "a withdrawal needs a known batch, and a client that has signed in" {
  with_server(() => {
    _ = send("lab", release("A1"))
    expect send("lab", withdraw("B2")) == ["error 3"]
    expect send("lab", request("1", "withdraw", json.object()) + withdraw("w 1"))
      == ["error -32602", "error -32602"]
    expect send("stranger", withdraw("A1")) == ["error 1", "closed"]
    expect send("lab", report("A1")) == ["A1: hold"]
  })
}

test "a result can't be withdrawn with its batch, and the refusal says why" {
  (test, sample, value) =
    each(("water", 1, "0.9"), ("water", 1, `">5"`), ("assay", 1, "100"), ("assay", 3, "80"))
  with_server(() => {
    _ = send("lab", release("A1") + result("A1/{test}/{sample}", value))
    shown = standing_report("lab", "A1")

    since = checkpoint()
    refusal = json.parse(write_bytes("lab", withdraw("A1"), 1s).bytes())
    expect refusal.at("error").at("code").int() == 9
    expect refusal.at("error").at("message").text()
      == "A1 can't be withdrawn, since the laboratory has sent a result for {test}"
    expect standing_report("lab", "A1") == shown and not since.was_logged("withdrew")
  })
}

// ## Races

test "a call that wakes late ends on its own batch, whatever its number has been through" {
  product = each("capsules", "tablets")
  history = [
    spilled("W1/dissolution/1"),
    withdraw("W1"),
    release("W1", "capsules"),
    spilled("W1/dissolution/2"),
    withdraw("W1"),
    release("W1", product),
  ]
  with_server(() => {
    var late = SlowLab()
    late.write(release("W1", "capsules"))
    for _ in 0..6 { _ = late.hear() }

    // Its connection is busy with a reply, whose save is queued behind all of those changes.
    others = List.filled_by(history.size, _ => SlowLab())
    set_disk_fault(:slow(1s))
    for index, line in history {
      others[index].write(line)
      wait(50ms)
    }

    late.write(spilled("W1/assay/9") + release("W1", product))
    wait(10s)
    expect late.hear() == "not_requested"
    expect List.filled_by(6, _ => late.hear())
      == for_samples("cancel", "W1", "dissolution/2..6") + ["error 3"]
    expect late.hear().starts_with("measure W1/")
  })
}

test "when a withdrawal races a bad result, just one of them is taken" {
  with_server(() => {
    _ = send("lab", release("A1"))
    racers = [("one", withdraw("A1")), ("two", result("A1/water/1", "0.9"))]
    for (name, _) in racers { connect(name) }
    heard =
      simulate(only: [], () => tasks.map(racers, ((name, line)) => send(name, line).join(" ")))

    if heard[1] == "recorded" {
      expect heard[0] == "error 9" and send("lab", "").last() == "A1: reject"
    } else {
      expect heard == ["withdrew A1 of tablets", "not_requested"]
      expect send("lab", "") == for_samples("cancel", "A1", tablet_samples) + ["error 3"]
    }
  })
}

test "when a call races a withdrawal and a new batch, it's only ever asked for its own" {
  racers = [("one", release("W1", "capsules")), ("two", withdraw("W1") + release("W1"))]
  with_server(() => {
    _ = send("lab", release("W1", "capsules"))
    for (name, _) in racers { connect(name) }
    set_disk_fault(:slow(20ms))
    heard = simulate(only: [], () => tasks.map(racers, ((name, lines)) => send(name, lines)))
    [one, two] = List.filled_by(2, at => heard[at] + send(racers[at].0, "")) else panic("two ran")

    asked = for_samples("measure", "W1", capsule_samples)
    ended = for_samples("cancel", "W1", capsule_samples) + ["error 3"]
    expect send("lab", "") == ended
    if two == ["withdrew W1 of capsules", "error 4"] {
      expect one == asked
    } else {
      expect two == ["withdrew W1 of capsules"] + for_samples("measure", "W1", tablet_samples)
      expect one == asked + ended or one == ["error 3"] or one == ["error 4"]
    }
  })
}

// ## Crashes and a failing disk

test "a withdrawal outlives the process, and leaves other batches as they were" {
  loses_power = each(false, true)
  with_server(() => {
    _ = send("lab", release("W4") + good_results("W4"))
    other = standing_report("lab", "W4")
    expect send("lab", release("W5", "capsules") + withdraw("W5")).has("withdrew W5 of capsules")

    restart_after(() => if loses_power { power_loss() } else { kill() })
    expect send("lab", report("W5") + withdraw("W5") + spilled("W5/dissolution/1"))
      == ["error 3", "error 3", "not_requested"]
    expect standing_report("lab", "W4") == other
  })
}

test "a withdrawal that can't be saved leaves the batch's calls open" {
  with_server(() => {
    _ = send("lab", release("A1", "capsules") + withdraw("A1") + release("A1"))
    set_disk_fault(:full)
    since = checkpoint()
    expect send("lab", withdraw("A1")) == ["error 8"] and not since.was_logged("withdrew")
    set_disk_fault(:ok)
    expect send("lab", good_results("A1")) == repeated(3, "recorded") + ["A1: pass"]
  })
}

test "a call on a number's second batch hears of its withdrawal after a disk failure and upkeep" {
  with_server(() => {
    _ = send("lab", release("A1", "capsules") + withdraw("A1") + release("A1", "tablets", 999_999))
    set_disk_fault(:error)
    expect send("lab", release("B2")) == ["error 8"]
    set_disk_fault(:ok)
    wait(72h, jumps: 10)
    expect send("lab", withdraw("A1"))
      == ["withdrew A1 of tablets"] + for_samples("cancel", "A1", tablet_samples) + ["error 3"]
  })
}

test "whatever fails, a withdrawal that anyone was told of stands, and no other batch changes" {
  with_server(() => {
    _ = send("lab", release("A1") + release("B2") + result("B2/assay/1", "99"))
    other = standing_report("lab", "B2")
    connect("other")
    heard = simulate(() => send("other", withdraw("A1")) + send("lab", ""))
    was_told = heard.has("withdrew A1 of tablets") or heard.has("error 3")

    connect("after")
    standing = send("after", report("A1"))
    expect standing == ["error 3"] or (standing == ["A1: hold"] and not was_told)
    expect standing_report("after", "B2") == other
  })
}

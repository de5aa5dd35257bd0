// A release call: its callbacks, its deadline, and other calls beside it.
import json
import tasks
import server/scenarios { set_disk_fault, wait, write_bytes }
import ./helpers {
  capsule_samples, connect, for_samples, good_assays, release, report, request, result, sample_ids,
  send, tablet_samples, with_server,
}

with scenarios

test "a borderline batch is widened, and passes on all of its results" {
  with_server(() => {
    expect send("lab", release("A1"))
      == ["measure A1/assay/1", "measure A1/assay/2", "measure A1/water/1"]
    expect send("lab", result("A1/assay/2", "98")) == ["recorded"]
    expect send("lab", result("A1/assay/1", `"97.0"`))
      == ["recorded", "measure A1/assay/3", "measure A1/assay/4"]
    expect send("lab", result("A1/assay/4", "98.5") + result("A1/assay/3", "98.5"))
      == ["recorded", "recorded"]
    expect send("lab", report("A1")) == ["A1: hold"]
    expect send("lab", result("A1/water/1", "0.5")) == ["recorded", "A1: pass"]
  })
}

test "a callback says which stage its sample belongs to" {
  with_server(() => {
    first = write_bytes("lab", release("A1", "capsules"), 1s).bytes().utf8_lossy()
    answers = sample_ids("A1", capsule_samples).map(sample => result(sample, "80")).join("")
    second = write_bytes("lab", answers, 1s).bytes().utf8_lossy()
    callbacks = (first + second).lines().filter(line => line.contains(`"measure"`))
    expect callbacks.size == 12
    for index, line in callbacks {
      expect json.parse(line).at("params").raw().text()
        == `{"batch":"A1","product":"capsules","test":"dissolution","unit":"% of label",`
          + `"stage":`
          + "{index / 6 + 1},"
          + `"sample":`
          + "{index + 1}}"
    }
  })
}

test "calls share a connection, and a rejection ends just its own" {
  with_server(() => {
    expect send("lab", release("A1") + release("B2")).size == 6
    expect send("lab", result("B2/water/1", "0.500000001"))
      == ["recorded", "cancel B2/assay/1", "cancel B2/assay/2", "B2: reject"]
    expect send("lab", result("A1/water/1", "0.1")) == ["recorded"]
    expect send("lab", release("B2")) == ["B2: reject"]
  })
}

// ## Running out of time

test "a call that runs out of time is held, and a late result still counts" {
  with_server(() => {
    _ = send("lab", release("A1", timeout_seconds: 7_200))
    wait(119m)
    expect send("lab", "") == []
    wait(1m)
    expect send("lab", "") == ["A1: hold"]
    expect send("lab", result("A1/water/1", "0.9") + release("A1")) == ["recorded", "A1: reject"]
  })
}

test "a call with no timeout of its own is held after a day, and cancels nothing" {
  call = request("T1", "release", json.object().put("batch", "T1").put("product", "tablets"))
  with_server(() => {
    expect send("lab", call) == for_samples("measure", "T1", tablet_samples)
    wait(23h + 59m)
    expect send("lab", "") == []
    wait(1m)
    expect send("lab", "") == ["T1: hold"]
  })
}

// ## Several calls for one batch

test "two calls for one batch ask for the same samples, and share the answers" {
  with_server(() => {
    connect("other")
    expect send("lab", release("A1")) == send("other", release("A1"))
    _ = send("lab", good_assays("A1"))
    expect send("other", result("A1/water/1", "0.1")) == ["recorded", "A1: pass"]
    expect send("lab", "") == ["A1: pass"]
  })
}

test "when first calls for one batch race, one product wins and every call agrees" {
  callers = [("one", "tablets"), ("two", "tablets"), ("three", "capsules")]
  with_server(() => {
    for (name, _) in callers { connect(name) }
    set_disk_fault(:slow(200ms))
    heard = simulate(only: [], () => {
      tasks.map(callers, ((name, product)) => send(name, release("A1", product)))
    })

    expect heard[0] == heard[1]
    expect heard.map(lines => lines.size) is ([3, 3, 1] | [1, 1, 6])
    expect heard.has(["error 4"])
  })
}

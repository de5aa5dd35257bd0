// A sample that gets more than one value.
import tasks
import server/scenarios { power_loss, write_bytes }
import ./helpers {
  answer, connect, good_assays, reconnect, release, report, restart_after, result, send,
  standing_report, with_server,
}

with scenarios

test "a bad value rejects the batch, whether it comes before a good one or after" {
  (first, second) = each(("0.2", "0.6"), ("0.6", "0.2"))
  with_server(() => {
    _ = send("lab", release("A1") + good_assays("A1"))
    expect send("lab", result("A1/water/1", first)).first() == "recorded"
    expect send("lab", result("A1/water/1", second)) == ["disputed"]

    shown = standing_report("lab", "A1")
    expect shown.verdict == :reject and shown.reasons.has("water failed at stage 1")
    expect shown.tests[1].results == ["0.6"] and shown.tests[1].stages[0].sum == "0.6"
    expect shown.tests[1].incidents == ["sample 1 has the disputed value 0.2"]

    restart_after(power_loss)
    expect standing_report("lab", "A1") == shown
  })
}

test "when a good and a bad value race for one sample, the batch is rejected" {
  with_server(() => {
    _ = send("lab", release("A1"))
    values = ["0.1", "0.9"]
    for value in values { connect(value) }

    receipts = simulate(only: [], () => {
      tasks.map(values, value => send(value, result("A1/water/1", value)).join(" "))
    })

    expect receipts.sorted() == ["disputed", "recorded"]

    _ = send("lab", good_assays("A1"))
    expect send("lab", report("A1")) == ["A1: reject"]
  })
}

test "hanging up doesn't shake off a bad result" {
  with_server(() => {
    _ = send("lab", release("A1") + result("A1/assay/1", "90"))
    reconnect("lab")
    expect send("lab", release("A1")) == ["measure A1/assay/2", "measure A1/water/1"]
    expect send("lab", result("A1/assay/1", "100")) == ["disputed"]
    expect send("lab", result("A1/assay/2", "100")).last() == "A1: reject"
  })
}

test "a bad result is in the report, even if its sample was already disputed" {
  (earlier, mention) =
    each(("0.2", "sample 1 has the disputed value 0.9"), (`"n/a"`, `"results":["0.9"]`))
  with_server(() => {
    _ = send("lab", release("A1") + result("A1/water/1", "0.1") + result("A1/water/1", earlier))
    expect send("lab", result("A1/water/1", "0.9"))
      == ["disputed", "cancel A1/assay/1", "cancel A1/assay/2", "A1: reject"]
    restart_after(power_loss)
    shown = write_bytes("lab", report("A1"), 1s).bytes()
    expect shown.contains(mention)
  })
}

test "one extra value holds a batch, however it's spelled, and a second is a retest" {
  values = [`0.1`, `0.2`, `"0.20"`, `"ND"`]
  (first, step) = (each(0..4), each(1, 3))
  with_server(() => {
    _ = send("lab", release("A1") + good_assays("A1"))
    for turn in 0..4 { _ = answer("water/1={values[(first + turn * step) % 4]}") }
    expect standing_report("lab", "A1").verdict == :hold

    expect answer("water/1=0.3") == ["disputed"]
    expect standing_report("lab", "A1").reasons
      == ["water was retested", "water has a disputed result"]
  })
}

test "extra values are counted across a test's samples, but not across tests" {
  with_server(() => {
    _ = send("lab", release("A1"))
    _ = answer("water/1=0.2, assay/1=100, assay/2=100, assay/1=101, water/1=0.1")
    expect standing_report("lab", "A1").verdict == :hold

    expect answer("assay/2=101") == ["disputed"]
    shown = standing_report("lab", "A1")
    expect shown.verdict == :reject and shown.reasons.has("assay was retested")
  })
}

test "an open call acts at once on an extra value that fails" {
  with_server(() => {
    _ = send("lab", release("A1"))
    expect answer("water/1=0.2, assay/1=104, assay/2=96").last() == "measure A1/assay/4"
    expect answer("assay/1=96")
      == ["disputed", "cancel A1/assay/3", "cancel A1/assay/4", "A1: reject"]
  })
}

test "an extra value that would widen the sample doesn't lift a rejection" {
  with_server(() => {
    _ = send("lab", release("A1"))
    expect answer("water/1=0.2, assay/1=96, assay/2=96").last() == "A1: reject"
    expect answer("assay/1=104") == ["disputed"]
    expect send("lab", release("A1")) == ["A1: reject"]
  })
}

test "a test calls for the samples that either way calls for" {
  (first, second) = each((100, 97), (97, 100))
  (stage_two, reason) = each(
    ("assay/3=99, assay/4=100", "assay has a disputed result"),
    ("assay/3=80", "assay failed at stage 2"),
  )
  with_server(() => {
    _ = send("lab", release("A1"))
    heard = answer("water/1=0.2, assay/1={first}, assay/2=98")
    expect heard.last() == if first == 100 { "A1: pass" } else { "measure A1/assay/4" }
    expect answer("assay/1={second}") == ["disputed"]
    expect standing_report("lab", "A1").verdict == :hold

    reconnect("lab")
    expect send("lab", release("A1")) == ["measure A1/assay/3", "measure A1/assay/4"]
    expect answer(stage_two).last()
      == if stage_two == "assay/3=80" { "A1: reject" } else { "A1: hold" }
    expect standing_report("lab", "A1").reasons.first() == reason
  })
}

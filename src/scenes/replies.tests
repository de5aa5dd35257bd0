// How a reply is read, and when it counts.
import json
import tasks
import server/scenarios { power_loss, write_bytes, write_file }
import ../samples
import ./helpers {
  answer, connect, good_assays, release, restart_after, result, send, spilled, standing_report,
  summary, with_server,
}

with scenarios

test "a decimal in a string is judged by its value, however it's spelled" {
  (value, verdict) = each(
    (`"5E-7"`, "A1: pass"),
    (`".5"`, "A1: pass"),
    (`"+0.5"`, "A1: pass"),
    (`"9e-1"`, "A1: reject"),
  )
  with_server(() => {
    _ = send("lab", release("A1") + good_assays("A1"))
    expect send("lab", result("A1/water/1", value)) == ["recorded", verdict]
  })
}

test "a result that can't be read exactly isn't rounded, and can't be tested away" {
  value = each("0.5000000001", "1e30", `">5"`)
  with_server(() => {
    _ = send("lab", release("A1") + good_assays("A1"))
    expect send("lab", result("A1/water/1", value)) == ["unreadable", "A1: hold"]
    expect send("lab", release("A1")) == ["measure A1/water/1"]
    expect send("lab", result("A1/water/1", "0.1")) == ["recorded", "A1: hold"]
  })
}

test "a sample's number may have a leading zero, which its receipt keeps, but not a sign" {
  with_server(() => {
    _ = send("lab", release("T4"))
    lines = write_bytes("lab", result("T4/water/01", "0.9"), 1s).bytes().utf8_lossy().lines()
    expect json.parse(lines[0]).at("params").at("id").text() == "T4/water/01"
    expect lines.map(line => summary(line))
      == ["recorded", "cancel T4/assay/1", "cancel T4/assay/2", "T4: reject"]

    expect send("lab", result("T4/water/1", "0.2")) == ["disputed"]
    expect send("lab", result("T4/water/+1", "0.2")) == ["not_requested"]
  })
}

test "a reply is read by the tests that its batch was opened with" {
  with_server(() => {
    _ = send("lab", release("A1"))
    restart_after(() => {
      power_loss()
      water = `"name": "water",`
      write_file(
        "products.json",
        samples.catalog_json.replace(water, water + `"reporting_limit": 0.1,`),
      )
    })

    expect send("lab", result("A1/water/1", `"ND"`)) == ["unreadable"]

    _ = send("lab", release("B2") + good_assays("B2"))
    heard = write_bytes("lab", result("B2/water/1", `"ND"`), 1s).bytes()
    expect heard.contains(`"status":"recorded"`) and heard.contains(`"verdict":"pass"`)
  })
}

test "replies that race on several connections give the same verdict in any order" {
  (last_value, verdict) = each(("99", "A1: pass"), ("98.999999999", "A1: reject"))
  replies = [("A1/assay/3", "99"), ("A1/assay/4", last_value), ("A1/water/1", "0.1")]
  with_server(() => {
    _ = send("lab", release("A1") + result("A1/assay/1", "97") + result("A1/assay/2", "97"))
    for (sample, _) in replies { connect(sample) }

    receipts = simulate(only: [], () => {
      tasks.map(replies, ((sample, value)) => send(sample, result(sample, value)))
    })

    expect receipts.all(heard => heard == ["recorded"])
    expect send("lab", "").last() == verdict
  })
}

// ## Samples that can't be measured

test "a sample that can't be measured holds the batch, and is asked for again" {
  reply = each(spilled("A1/water/1"), result("A1/water/1", "null"))
  with_server(() => {
    _ = send("lab", release("A1") + good_assays("A1"))
    expect send("lab", reply) == ["recorded", "A1: hold"]
    expect send("lab", release("A1")) == ["measure A1/water/1"]
    expect send("lab", result("A1/water/1", "0.1")) == ["recorded", "A1: pass"]
  })
}

test "a sample's failed attempts are counted, and the last one's reason is cut to 200 bytes" {
  with_server(() => {
    _ = send("lab", release("T3"))
    expect send("lab", spilled("T3/water/1") + result("T3/water/1", "null"))
      == ["recorded", "recorded"]
    expect standing_report("lab", "T3").tests[1].incidents
      == ["sample 1 had 2 failed attempts: no result"]

    expect send("lab", spilled("T3/water/1", "x" + "é".repeat(150))) == ["recorded"]
    expect standing_report("lab", "T3").tests[1].incidents
      == ["sample 1 had 3 failed attempts: x" + "é".repeat(99)]
  })
}

// ## Replies that come early

test "a bad result that comes early rejects the batch once its stage is reached" {
  with_server(() => {
    _ = send("lab", release("A1"))
    expect answer("assay/3=80") == ["recorded"]
    expect answer("water/1=0.2, assay/1=97, assay/2=98")
      == ["recorded", "recorded", "recorded", "A1: reject"]
    expect standing_report("lab", "A1").reasons == ["assay failed at stage 2"]

    expect answer("assay/3=99, assay/4=100, assay/5=100")
      == ["disputed", "recorded", "not_requested"]
    expect standing_report("lab", "A1").verdict == :reject
  })
}

test "an early value isn't asked for, and a sample that only failed early is" {
  (failure, receipt, verdict) = each(
    (spilled("A1/assay/4"), "recorded", "A1: pass"),
    (result("A1/assay/4", `"ND"`), "unreadable", "A1: hold"),
  )
  with_server(() => {
    _ = send("lab", release("A1"))
    expect answer("assay/3=99") + send("lab", failure) == ["recorded", receipt]
    expect answer("water/1=0.2, assay/1=97, assay/2=98")
      == ["recorded", "recorded", "recorded", "measure A1/assay/4"]
    expect answer("assay/4=100") == ["recorded", verdict]
    expect standing_report("lab", "A1").tests[0].stages.map(stage => stage.sum) == ["195", "394"]
  })
}

test "a value whose stage is never reached isn't counted, but is listed and can be disputed" {
  with_server(() => {
    _ = send("lab", release("A1"))
    expect answer("assay/3=80, water/1=0.2, assay/1=100, assay/2=100").last() == "A1: pass"
    assay = standing_report("lab", "A1").tests[0]
    expect assay.stages.map(stage => stage.sum) == ["200"]
    expect assay.incidents == ["sample 3 has the value 80 but is not counted"]

    expect answer("assay/3=99") == ["disputed"]
    expect standing_report("lab", "A1").verdict == :hold
    expect answer("assay/3=98") == ["disputed"]
    expect standing_report("lab", "A1").reasons.first() == "assay was retested"
  })
}

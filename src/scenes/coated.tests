// The example's coated tablet, whose tests have acceptance values, reporting limits and words.
import json
import server/scenarios { power_loss, write_bytes }
import ./helpers {
  answer, coated_samples, complies, does_not_comply, for_samples, good_results, release, repeated,
  restart_after, sample_ids, send, standing_report, with_server, without_receipts,
}

with scenarios

// Opens A1, and gives good results for each of its tests but this one.
fn release_coated_but_for(left_out: Str) {
  expect send("lab", release("A1", "coated")).size == 19
  for samples in coated_samples.words() {
    if not samples.starts_with(left_out) {
      expect send("lab", good_results("A1", samples))
        == repeated(sample_ids("A1", samples).size, "recorded")
    }
  }
}

test "a coated tablet's callbacks say what they take, and it passes right on its limit" {
  with_server(() => {
    callbacks = write_bytes("lab", release("A1", "coated"), 1s).bytes().utf8_lossy().lines()
    expect callbacks.size == 19
    for line in callbacks {
      params = json.parse(line)
      extra = match params.at("params").at("test").text() {
        "impurity" => `,"reporting_limit":"0.05"`
        "uniformity" => ""
        else => `,"answers":["complies","does not comply"]`
      }

      expect line.ends_with(`"sample":` + "{params.at("params").at("sample").int()}{extra}}}")
    }

    _ = answer(`appearance/1="Complies"`)
    _ = answer("disintegration/1..6={complies}")
    _ = answer(`impurity/1="nd", impurity/2="< 0.01"`)
    expect answer("uniformity/1..2=103, uniformity/3..4=88, uniformity/5..10=95.5").last()
      == "A1: pass"

    shown = standing_report("lab", "A1")
    expect shown.tests[0].results == ["complies"]
    expect shown.tests[2].results == ["<0.05", "<0.05"] and shown.tests[2].stages[0].sum == "0.1"
    lines = shown.tests[3].stages[0].pass_if[0].arithmetic
    expect lines[0] == "mean = 955 / 10 = 95.5"
    expect lines[3..6] == ["M = 98.5", "sd = 5", "acceptance value = |M - mean| + 2.4 * sd = 15"]

    restart_after(power_loss)
    expect standing_report("lab", "A1") == shown
  })
}

test "a reply that its test doesn't take is unreadable, and holds the batch" {
  (test, value) = each(
    ("impurity", `"<0.1"`),
    ("impurity", `"<0"`),
    ("impurity", `"complies"`),
    ("uniformity", `"ND"`),
    ("appearance", "1"),
    ("appearance", "true"),
  )
  with_server(() => {
    release_coated_but_for(test)
    expect answer("{test}/1={value}").first() == "unreadable"
    expect standing_report("lab", "A1").verdict == :hold
  })
}

// ## Acceptance values

test "a mean above the reference is measured from its upper bound" {
  with_server(() => {
    release_coated_but_for("uniformity")
    heard = answer("uniformity/1..2=112, uniformity/3..4=97, uniformity/5..10=104.5")
    expect without_receipts(heard) == ["A1: pass"]
    [stage] = standing_report("lab", "A1").tests[3].stages else panic("it was widened")
    expect stage.pass_if[0].arithmetic.has("M = 101.5")
  })
}

test "an acceptance value that's over by a hair is widened" {
  with_server(() => {
    release_coated_but_for("uniformity")
    values =
      "uniformity/1..2=103, uniformity/3=88, uniformity/4=87.999999999, uniformity/5..10=95.5"
    expect without_receipts(answer(values)) == for_samples("measure", "A1", "uniformity/11..30")
  })
}

test "tablets that are all alike and too weak are widened, and then rejected" {
  with_server(() => {
    release_coated_but_for("uniformity")
    expect without_receipts(answer("uniformity/1..10=80"))
      == for_samples("measure", "A1", "uniformity/11..30")
    expect standing_report("lab", "A1").tests[3].stages[0].pass_if[0].arithmetic[5]
      .ends_with("= 18.5")
    expect answer("uniformity/11..30=80") == repeated(20, "recorded") + ["A1: reject"]
    expect standing_report("lab", "A1").reasons == ["uniformity failed at stage 2"]
  })
}

test "one low tablet is judged against the M of all thirty" {
  (low, rest, verdict) =
    each(("75", "100", "A1: pass"), ("74", "100", "A1: reject"), ("73.875", "98.5", "A1: pass"))
  with_server(() => {
    release_coated_but_for("uniformity")
    expect without_receipts(answer("uniformity/1={low}, uniformity/2..10={rest}"))
      == for_samples("measure", "A1", "uniformity/11..30")
    expect answer("uniformity/11..30={rest}") == repeated(20, "recorded") + [verdict]

    lines = standing_report("lab", "A1").tests[3].stages[1].pass_if[0].arithmetic
    if low == "74" {
      expect lines[5].contains("= 9.49")
      expect lines.has("75% of M = 74.35") and lines.has("outside = [74]")
    }
  })
}

test "a tablet that's too low for any M rejects the batch, with no second stage" {
  with_server(() => {
    release_coated_but_for("uniformity")
    expect answer("uniformity/1=73.8, uniformity/2..10=100")
      == repeated(10, "recorded") + ["A1: reject"]
    expect standing_report("lab", "A1").reasons == ["uniformity failed at stage 1"]
  })
}

// ## Reporting limits

test "an impurity that isn't detected counts as the reporting limit" {
  (first, second, verdict) =
    each((`"ND"`, "0.15", "A1: pass"), (`"ND"`, "0.16", "A1: reject"), ("0.04", "0.16", "A1: pass"))
  with_server(() => {
    release_coated_but_for("impurity")
    expect answer("impurity/1={first}, impurity/2={second}") == ["recorded", "recorded", verdict]
  })
}

test "results below the reporting limit are one value, and each number is another" {
  with_server(() => {
    release_coated_but_for("impurity")
    expect answer(`impurity/2="ND", impurity/1="ND"`) == ["recorded", "recorded", "A1: pass"]
    expect answer(`impurity/1="<0.05", impurity/1="<0.02"`) == ["recorded", "recorded"]
    expect standing_report("lab", "A1").verdict == :pass
    expect answer("impurity/1=0.05") == ["disputed"]
    expect standing_report("lab", "A1").verdict == :hold
    expect answer("impurity/1=0.03") == ["disputed"]

    shown = standing_report("lab", "A1")
    expect shown.verdict == :reject and shown.reasons.first() == "impurity was retested"
    expect shown.tests[2].results == ["<0.05", "<0.05"]
    expect shown.tests[2].incidents
      == ["sample 1 has the disputed value 0.05", "sample 1 has the disputed value 0.03"]
  })
}

test "two numbers beside a result below the reporting limit are a retest, in any order" {
  values = [`"ND"`, `"<0.05"`, "0.05", `"<0.02"`, "0.03"]
  (first, step) = (each(0..5), each(1..5))
  with_server(() => {
    release_coated_but_for("impurity")
    _ = answer(`impurity/2="ND"`)
    for turn in 0..5 { _ = answer("impurity/1={values[(first + turn * step) % 5]}") }
    shown = standing_report("lab", "A1")
    expect shown.verdict == :reject and shown.reasons.first() == "impurity was retested"

    restart_after(power_loss)
    expect standing_report("lab", "A1") == shown
  })
}

// ## Results that comply or don't

test "a tablet that doesn't comply widens the sample, and a third rejects the batch at once" {
  is_bad = each(false, true)
  with_server(() => {
    release_coated_but_for("disintegration")
    heard = answer("disintegration/1={does_not_comply}, disintegration/2..6={complies}")
    expect without_receipts(heard) == for_samples("measure", "A1", "disintegration/7..18")

    if is_bad {
      expect without_receipts(answer("disintegration/7..8={does_not_comply}"))
        == for_samples("cancel", "A1", "disintegration/9..18") + ["A1: reject"]
    } else {
      expect answer("disintegration/7..17={complies}, disintegration/18={does_not_comply}")
        == repeated(12, "recorded") + ["A1: pass"]
    }

    expect standing_report("lab", "A1").tests[1].stages.size == 2
  })
}

test "a result in words may come early, and counts once its stage is reached" {
  with_server(() => {
    release_coated_but_for("disintegration")
    _ = answer("disintegration/17..18={does_not_comply}")
    expect standing_report("lab", "A1").tests[1].incidents.first()
      == "sample 17 has the value does not comply but is not counted"
    heard = answer("disintegration/1..5={complies}, disintegration/6={does_not_comply}")
    expect without_receipts(heard) == ["A1: reject"]
  })
}

test "an appearance that both complies and doesn't is rejected, in either order" {
  (first, second) = each((complies, does_not_comply), (does_not_comply, complies))
  with_server(() => {
    release_coated_but_for("appearance")
    expect answer("appearance/1={first}").first() == "recorded"
    expect answer("appearance/1={first.upper_ascii()}") == ["recorded"]
    expect answer("appearance/1={second}") == ["disputed"]
    expect standing_report("lab", "A1").verdict == :reject
  })
}

// A client that reads slowly, or not at all.
import json
import tasks
import server/scenarios { checkpoint, kill, send_sigterm, wait, write_bytes }
import ./helpers {
  capsule_samples, coated_samples, does_not_comply, for_samples, good_result, release, repeated,
  report, request, restart_after, result, send, spilled, standing_report, tablet_samples,
  with_server, withdraw,
}
import ./slow_lab { SlowLab }

with scenarios

// Opens the batches A1, A2 and so on. Twenty have more callbacks than a simulated socket holds.
fn release_coated(count: Size) -> Text {
  List.filled_by(count, at => release("A{at + 1}", "coated")).join("")
}

const stalling_calls = 40

// A laboratory with more callbacks waiting than its socket holds. Its calls go on all the same.
fn stalled_lab() -> SlowLab {
  slow = SlowLab()
  slow.write(release_coated(stalling_calls))
  wait(5s)
  slow
}

// Answers callbacks until it has heard that many calls end, and returns all else that it heard.
fn SlowLab.finish_calls(edit self, count: Size) -> List<Text> {
  var heard = List<Text>(), ended = 0
  while ended < count {
    line = @hear()
    expect line != "nothing" and line != "reset" and line != "closed"
    if line.strip_prefix("measure ") is some(sample) {
      @write(good_result(sample))
    } else {
      if line.contains(": ") { ended += 1 }
      heard.push(line)
    }
  }

  heard
}

// Reads the callbacks that stalled it, and returns all that it hears after those.
fn SlowLab.catch_up(edit self) -> List<Text> {
  for number in 1..=stalling_calls {
    for callback in for_samples("measure", "A{number}", coated_samples) {
      expect @hear() == callback
    }
  }

  @hear_all()
}

// ## Its replies are saved

test "a laboratory that answers a callback a second has each result saved, and stays connected" {
  set_time_limit(120s)
  with_server(() => {
    var slow = SlowLab()
    slow.write(release_coated(150))
    for second in 0..130 {
      sample = slow.hear().strip_prefix("measure ").map(id => copy id) else panic("no callback")
      slow.write(
        if sample == "A1/appearance/1" {
          result(sample, does_not_comply)
        } else {
          good_result(sample)
        }
      )
      wait(1s)

      shown = standing_report("lab", "A{second / 19 + 1}")
      expect shown.tests.sum(test => test.results.count(place => place is not none))
        == second % 19 + 1
      if second == 0 { expect shown.verdict == :reject }
    }

    heard = slow.finish_calls(150)
    expect heard.count(line => line == "recorded") == 150 * 19
    expect heard.has("A1: reject") and heard.count(line => line.ends_with(": pass")) == 149
    expect slow.hear() == "nothing"
  })
}

test "a laboratory may neither read nor send for ten minutes" {
  set_time_limit(120s)
  with_server(() => {
    var slow = SlowLab()
    slow.write(release_coated(256))
    wait(10m)
    expect slow.finish_calls(256).count(line => line.ends_with(": pass")) == 256
  })
}

test "a bad result from a laboratory that reads nothing survives a crash" {
  with_server(() => {
    slow = SlowLab()
    slow.write(release_coated(256) + result("A1/appearance/1", does_not_comply))
    wait(5s)
    restart_after(kill)
    expect send("lab", release("A1", "coated")) == ["A1: reject"]
  })
}

test "a slow laboratory's lines may always be cut in the middle" {
  line = result("A1/impurity/1", "0.1")
  pause = each(20s, 2m)
  with_server(() => {
    var slow = stalled_lab()
    slow.write(line[..20])
    for _ in 0..5 {
      wait(pause)
      slow.write(line[20..] + line[..20])
    }

    expect slow.hear_all_but_callbacks() == repeated(5, "recorded") + ["nothing"]
  })
}

// ## Whatever it's being sent

table Outpouring | lines_each: Int {
  callbacks      | 3
  receipts       | 1
  reports        | 1
  refusals       | 1
}

// Lines whose answers are more than the 64 KB that a simulated socket holds. A1 has to be known.
fn Outpouring.lines(self) -> List<Text> {
  List.filled_by(250, number => match self {
    :callbacks => release("{"B".repeat(60)}{number}")
    :receipts => result("{"x".repeat(1_000)}{number}", "1")
    :reports => report("A1")
    :refusals => request("x".repeat(1_000), "erase", json.object())
  })
}

// The padding makes it more than a socket holds in both directions.
test "whatever it's being sent, a client that writes before it reads gets every answer" {
  kind = each(Outpouring.all)
  lines = kind.lines()
  with_server(() => {
    _ = send("lab", release("A1"))
    padded = lines.map(line => line.pad_start(2_000)).join("")
    reply = write_bytes("lab", padded, 5s)
    expect reply.bytes().utf8_lossy().lines().size == 250 * kind.lines_each
  })
}

type Minutes = Int where 0 <= it <= 59
type Lines = Int where 0 <= it <= 100

// The laboratory reads some lines, and does nothing for a while before it sends a result.
data Stint { reads: Lines, pause: Minutes }

type Stints = List<Stint> where 1 <= it.size <= 2

test "whatever a client has yet to read, its replies are saved and it misses nothing" (
  kind: Outpouring,
  stints: Stints,
) {
  set_time_limit(120s)
  with_server(() => {
    var slow = SlowLab()
    slow.write(release("A1", "capsules") + kind.lines().join(""))

    var heard = List<Text>()
    for index, stint in stints {
      for _ in 0..stint.reads { heard.push(slow.hear()) }
      wait(1m * stint.pause, jumps: 2)
      slow.write(result("A1/dissolution/{index + 1}", "90"))
      wait(5s)
      expect standing_report("lab", "A1").tests[0].results[index] == "90"
    }

    answered = 6 + 250 * kind.lines_each
    while heard.size < answered + stints.size { heard.push(slow.hear()) }
    expect not heard.has("nothing") and not heard.has("reset") and not heard.has("closed")
    expect heard[answered..] == repeated(stints.size, "recorded") and slow.hear() == "nothing"
  })
}

// ## Withdrawals that it has yet to read of

test "a slow laboratory hears a call end on its own batch, whatever its number has been through" {
  product = each("capsules", "tablets")
  with_server(() => {
    var slow = stalled_lab()
    slow.write(release("W1", "capsules"))
    wait(1s)
    _ = send("lab", spilled("W1/dissolution/1") + withdraw("W1"))
    _ = send("lab", release("W1", "capsules") + spilled("W1/dissolution/2") + withdraw("W1"))
    _ = send("lab", release("W1", product))
    expect slow.catch_up()
      == for_samples("measure", "W1", capsule_samples)
        + for_samples("cancel", "W1", "dissolution/2..6")
        + ["error 3", "nothing"]
  })
}

test "a slow laboratory may release a withdrawn number before it has read of the withdrawal" {
  with_server(() => {
    var slow = stalled_lab()
    slow.write(release("W1", "capsules"))
    wait(1s)
    expect send("lab", withdraw("W1")) == ["withdrew W1 of capsules"]
    slow.write(release("W1"))
    expect slow.catch_up()
      == for_samples("measure", "W1", capsule_samples)
        + for_samples("cancel", "W1", capsule_samples)
        + ["error 3"]
        + for_samples("measure", "W1", tablet_samples)
        + ["nothing"]
  })
}

// ## How its connection ends

test "a laboratory is cut off once it has neither read nor sent anything for an hour" {
  activity = each("none", "reads", "sends")
  with_server(() => {
    var slow = stalled_lab()
    if activity != "none" { wait(50m, jumps: 5) }
    if activity == "reads" {
      for _ in 0..100 { _ = slow.hear() }
    }

    if activity == "sends" { slow.write(result("A1/impurity/1", "0.1")) }
    wait(15s)

    since = checkpoint()
    wait(59m, jumps: 5)
    expect not since.was_logged("cut off")
    wait(1m)
    expect since.was_logged("cut off lab: it neither read nor sent anything for an hour")
    expect slow.hear_all_but_callbacks() == ["reset"]
  })
}

test "however its connection ends, a slow laboratory first hears all that it's owed" {
  (last_words, expected) = each(
    ("", "recorded, closed"),
    ("HELLO\n", "recorded, error -32700, closed"),
    ("x".repeat(70_000), "recorded, error -32600, closed"),
  )
  with_server(() => {
    var slow = stalled_lab()
    slow.write(result("A1/impurity/1", "0.1") + last_words)
    if last_words == "" { slow.stop_sending() }
    wait(5m)
    expect slow.hear_all_but_callbacks().join(", ") == expected
  })
}

test "a shutdown gives a slow laboratory a moment to read, and doesn't wait for it" {
  reads = each(false, true)
  with_server(() => {
    var slow = stalled_lab()
    slow.write(result("A1/impurity/1", "0.1"))
    wait(1s)
    since = checkpoint()
    tasks.all(() => {
      _ = tasks.sleep(1s)
      if reads {
        expect slow.hear_all_but_callbacks() == ["recorded", "error 7", "closed"]
      }
    }, send_sigterm)

    expect since.exit_codes() == [0]
    if not reads { expect slow.hear_all_but_callbacks() == ["reset"] }
  })
}

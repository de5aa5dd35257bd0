// A pass counts the replies that were already waiting on its connection.
import server/scenarios { set_disk_fault, wait }
import ./helpers {
  good_assays, good_results, message, release, repeated, report, result, send, spilled, with_server,
  without_receipts,
}
import ./slow_lab { SlowLab }

with scenarios

test "a call doesn't say pass when a bad result came in the same write" {
  (water, receipt, verdict) = each(
    ("0.9", "disputed", "A1: reject"),
    ("0.3", "disputed", "A1: hold"),
    ("0.2", "recorded", "A1: pass"),
  )
  with_server(() => {
    _ = send("lab", release("A1"))
    expect send("lab", good_results("A1") + result("A1/water/1", water))
      == repeated(3, "recorded") + [receipt, verdict]
    expect send("lab", report("A1")) == [verdict]
  })
}

test "a call doesn't say pass when a bad result came while the last good one was being saved" {
  with_server(() => {
    var slow = SlowLab()
    slow.write(release("A1") + good_assays("A1"))
    wait(1s)
    set_disk_fault(:slow(1s))
    slow.write(result("A1/water/1", "0.2"))
    wait(500ms)
    slow.write(result("A1/water/1", "0.9"))
    expect slow.hear_all_but_callbacks()
      == repeated(3, "recorded") + ["disputed", "A1: reject", "nothing"]
  })
}

test "a pass doesn't wait for half a line" {
  with_server(() => {
    _ = send("lab", release("A1"))
    expect send("lab", good_results("A1") + result("A1/water/1", "0.9").trim_end())
      == repeated(3, "recorded") + ["A1: pass"]
  })
}

test "a pass comes before the connection's next request, which may be the same call again" {
  with_server(() => {
    _ = send("lab", release("A1"))
    expect send("lab", good_results("A1") + release("A1"))
      == repeated(3, "recorded") + ["A1: pass", "A1: pass"]
  })
}

test "a client that has closed its sending side still gets the verdict of all that it sent" {
  (water, expected) =
    each(("0.2", "recorded, A1: pass, closed"), ("0.9", "disputed, A1: reject, closed"))
  with_server(() => {
    var slow = SlowLab()
    slow.write(release("A1") + good_results("A1") + result("A1/water/1", water))
    slow.stop_sending()
    expect slow.hear_all_but_callbacks()[3..].join(", ") == expected
  })
}

test "a client that keeps sending doesn't put a pass off, or hold up another call's deadline" {
  with_server(() => {
    var slow = SlowLab()
    set_disk_fault(:slow(100ms))
    again = result("A1/water/1", "0.2").repeat(10)
    slow.write(release("B2", timeout_seconds: 1) + release("A1") + good_results("A1") + again)
    for _ in 0..20 {
      wait(500ms)
      slow.write(again)
    }

    heard = slow.hear_all_but_callbacks()
    expect without_receipts(heard) == ["B2: hold", "A1: pass", "nothing"]
    expect heard.find("A1: pass") is some(at) and at < 100
  })
}

type Number = Int where 1 <= it <= 3

table Spoiler | water: Str {
  bad         | "0.9"
  different   | "0.3"
  garbled     | `"n/a"`
}

type Move =
  | complete(Number)
  | spoil(Number, Spoiler)
  | long_reply  // for no batch, and more than the server reads at first
  | ask
  | notify

type Moves = List<Move> where it.size <= 10

test "whatever comes in one write, a call passes just if the replies that it came with allow" (
  moves: Moves,
) {
  var lines = "", complete = Set<Int>(), spoiled = Set<Int>(), passes = Set<Text>()
  for move in moves + [Move.notify] {
    match move {
      :complete(number) => {
        lines.add(good_results("A{number}"))
        complete.add(number)
      }
      :spoil(number, spoiler) => {
        lines.add(result("A{number}/water/1", spoiler.water))
        spoiled.add(number)
      }
      :long_reply => lines.add(spilled("B2/water/1").pad_start(6_000))
      :ask => lines.add(report("B2"))
      :notify => lines.add(message().put("method", "ping").finish() + "\n")
    }

    if move is (:ask | :notify) {
      for number in complete.difference(spoiled) { passes.add("A{number}: pass") }
    }
  }

  with_server(() => {
    _ = send("lab", release("A1") + release("A2") + release("A3"))
    expect send("lab", lines).filter(line => line.ends_with(": pass")).sorted()
      == passes.keys().sorted()
  })
}

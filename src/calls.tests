import ./samples { product, tablets }
import ./statistics { Reading }

const water = Sample { sheet: 1, index: 0 }

fn assay(index: Size) -> Sample { Sample { sheet: 0, index } }

test "a call asks for each sample once, and widens one test while another is still out" {
  var call = Call()
  expect call.advance(tablets([]), false) == :ask([assay(0), assay(1), water])
  expect call.advance(tablets([97]), false) == :ask([])
  expect call.advance(tablets([97, 98]), false) == :ask([assay(2), assay(3)])
}

test "a rejection cancels what's unanswered, and running out of time doesn't" {
  var call = Call()
  _ = call.advance(tablets([]), false)
  expect call.advance(tablets([100]), true) == :finish([])
  expect call.advance(tablets([90, 90]), each(false, true)) == :finish([water])
}

test "a failed sample ends a call once the rest are in, and the next call asks again" {
  var call = Call(), batch = tablets([100])
  _ = call.advance(batch, false)
  _ = batch.record("water", 0, :failed("spilled"))
  expect call.advance(batch, false) == :ask([])
  _ = batch.record("assay", 1, :measured(:number(100)))
  expect call.advance(batch, false) == :finish([])

  var next_call = Call()
  expect next_call.advance(batch, false) == :ask([water])
  expect next_call.advance(batch, false) == :ask([])
}

// The claim on `run` would also hold if no run ever ended.
test "a run ends with each verdict, even after a reply that's early, repeated or unreadable" {
  (last, verdict) = each(
    (Reply.measured(:number(0.1)), Verdict.pass),
    (:measured(:number(0.9)), :reject),
    (:unreadable(">5"), :hold),
  )
  values: List<Reading> = [97, 98, 99, 100]
  var complete = tablets(values)
  if last is :measured(:number(_)) { _ = complete.record("water", 0, last) }

  var events: List<Event> = [:look, :reply("assay", 3, :measured(:number(100))), :call_again, :look]
  for index, value in values {
    events.append([:reply("assay", index, :measured(:number(value))), :look])
  }

  events.append([:reply("assay", 0, :measured(:number(97))), :look])
  expect run(product("tablets"), events, complete) is none
  expect run(product("tablets"), events + [:reply("water", 0, last), :look], complete) == verdict
}

// The server against a plain model. It knows the example's tablets by heart, and calls none of the
// real code.
import server/scenarios { power_loss, wait }
import ./helpers {
  connect, overturned, reconnect, release, repeated, report, restart_after, result, send,
  send_and_log, with_server, withdraw,
}

with scenarios

type Client = Int where 0 <= it <= 1
type Slot = Int where 0 <= it <= 4
const slot_names: List<Text> = ["assay/1", "assay/2", "assay/3", "assay/4", "water/1"]

table Answer | assay: Str | water: Str {
  good       | "99"       | "0.1"
  borderline | "97"       | "0.5"
  bad        | "90"       | "0.9"
  nothing    | "null"     | "null"
  garbled    | `"n/a"`    | `"n/a"`
}

type Action =
  | call(Client)
  | answer(Client, Slot, Answer)
  | withdraw(Client)
  | hang_up(Client)
  | time_out
  | cut_power

type Actions = List<Action> where it.size <= 16

// One value for each slot that has any.
data Way { results: Map<Int, Answer> }

fn Way.is_widened(self) -> Bool {
  @results.get(0) == :borderline and @results.get(1) == :borderline
}

fn Way.is_bad(self) -> Bool {
  first = [0, 1].filter_map(slot => @results.get(slot))
  second = [2, 3].filter_map(slot => @results.get(slot))
  if @results.get(4) == :bad or (first.size == 2 and first.has(:bad)) { return true }
  @is_widened() and (second.has(:bad) or (second.size == 2 and second.has(:borderline)))
}

// An open call has the slots that it asked for, and whether each has failed since.
data Model {
  is_known: Bool = false,
  results: Map<Int, Answer> = Map(),
  extras: Set<(Int, Answer)> = Set(),
  is_disputed: Bool = false,
  calls: Map<Int, Map<Int, Bool>> = Map(),
}

fn Model.ways(self) -> List<Way> {
  var ways: List<Way> = [Way { results: @results }]
  for (slot, answer) in @extras {
    var results = copy @results
    results[slot] = answer
    ways.push(Way { results })
  }

  ways
}

fn Model.required(self) -> List<Int> {
  if @ways().any(way => way.is_widened()) { [0, 1, 2, 3, 4] } else { [0, 1, 4] }
}

fn Model.missing(self) -> List<Int> { @required().filter(slot => not @results.has(slot)) }

fn Model.verdict(self) -> Str {
  of_water = @extras.count(((slot, _)) => slot == 4)
  is_retested = of_water >= 2 or @extras.size - of_water >= 2
  if is_retested or @ways().any(way => way.is_bad()) { return "reject" }
  if @missing().is_empty() and not @is_disputed { "pass" } else { "hold" }
}

fn Model.receipt(edit self, slot: Int, answer: Answer) -> Text {
  if not @is_known { return "not_requested" }

  if answer is (:nothing | :garbled) {
    for client in @calls.keys() {
      if @calls[client].has(slot) { @calls[client][slot] = true }
    }

    if answer is :nothing { return "recorded" }
    @is_disputed = true
    return "unreadable"
  }

  if @results.get_or_insert(slot, answer) == answer { return "recorded" }
  @extras.add((slot, answer))
  @is_disputed = true
  "disputed"
}

// What the client's open call sends next.
fn Model.news(edit self, client: Int, is_overdue: Bool) -> List<Text> {
  asked = copy @calls.get(client) else return []
  is_rejected = @verdict() == "reject"
  if is_rejected or is_overdue or @missing().all(slot => asked.get(slot) == true) {
    @calls.swap_remove(client)
    canceled =
      asked.keys().filter(slot => is_rejected and not asked[slot] and not @results.has(slot))
    return canceled.map(slot => "cancel A1/{slot_names[slot]}") + ["A1: {@verdict()}"]
  }

  unasked = @missing().filter(slot => not asked.has(slot))
  for slot in unasked { @calls[client][slot] = false }
  unasked.map(slot => "measure A1/{slot_names[slot]}")
}

// What the client hears of its open call when the batch is withdrawn.
fn Model.farewell(self, client: Int) -> List<Text> {
  asked = @calls.get(client) else return []
  unanswered = asked.keys().filter(slot => not asked[slot])
  unanswered.map(slot => "cancel A1/{slot_names[slot]}") + ["error 3"]
}

// Takes the action on both sides, and compares all that each client hears.
fn Model.act(edit self, action: Action) {
  match action {
    :call(client) => {
      heard = send("{client}", release("A1", timeout_seconds: 300))
      if @calls.has(client) {
        expect heard == ["error 5"]
      } else {
        @is_known = true
        @calls[client] = Map()
        expect heard == @news(client, false)
      }
    }
    :answer(client, slot, answer) => {
      value = if slot == 4 { answer.water } else { answer.assay }
      had_passed = @verdict() == "pass"
      receipt = @receipt(slot, answer)
      (heard, logged) = send_and_log("{client}", result("A1/{slot_names[slot]}", value))
      expect heard == [receipt] + @news(client, false)

      now = if @verdict() == "reject" { "rejected" } else { "held" }
      expect overturned(logged) == repeated(
        if had_passed and @verdict() != "pass" { 1 } else { 0 },
        "batch A1 had passed and is now {now}, by the result from lab for A1/{slot_names[slot]}",
      )
    }
    :withdraw(client) => {
      heard = send("{client}", withdraw("A1"))
      if not @is_known {
        expect heard == ["error 3"]
      } else if @is_disputed or not @results.is_empty() {
        expect heard == ["error 9"]
      } else {
        expect heard == ["withdrew A1 of tablets"] + @farewell(client)
        expect send("{1 - client}", "") == @farewell(1 - client)
        self = Model {}
      }
    }
    :hang_up(client) => {
      reconnect("{client}")
      @calls.swap_remove(client)
    }
    :time_out => wait(5m, jumps: 2)
    :cut_power => {
      restart_after(power_loss)
      @calls.clear()
      for client in 0..2 { reconnect("{client}") }
    }
  }

  standing = if @is_known { "A1: {@verdict()}" } else { "error 3" }
  for client in 0..2 {
    expect send("{client}", "") == @news(client, action is :time_out)
    expect send("{client}", report("A1")) == [standing]
  }
}

test "two clients hear just what a plain model says" (opening: Slot, actions: Actions) {
  // Drawn actions would seldom reach the second stage by themselves.
  lead_in: List<Action> = [
    :call(0),
    :answer(1, 0, :borderline),
    :answer(0, 1, :borderline),
    :answer(1, 4, :good),
  ]
  with_server(() => {
    for client in 0..2 { connect("{client}") }
    var model = Model {}
    for action in lead_in.first_items(opening) + actions { model.act(action) }
  })
}

// Drawn actions would seldom withdraw a batch, since any value bars that.
test "two clients hear what a plain model says while the laboratory measures nothing" (
  actions: Actions,
) {
  with_server(() => {
    for client in 0..2 { connect("{client}") }
    var model = Model {}
    for action in actions {
      model.act(if action is :answer(by, slot, _) { :answer(by, slot, :nothing) } else { action })
    }
  })
}

// Drawn actions would seldom get as far as a pass, and then go on.
test "once a batch has passed, two clients and the log still agree with a plain model" (
  actions: Actions,
) {
  lead_in: List<Action> = [
    :call(0),
    :answer(0, 0, :good),
    :answer(1, 1, :good),
    :answer(0, 4, :good),
  ]
  with_server(() => {
    for client in 0..2 { connect("{client}") }
    var model = Model {}
    for action in lead_in + actions { model.act(action) }
  })
}

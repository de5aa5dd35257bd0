// Reply order never changes a batch's standing verdict, whatever the replies are. The proof shows
// that any order leaves the sheets with the same contents, and then that the contents decide the
// verdict. call_order_proofs.stet has the other proof about order, for the verdict that a call ends
// with.
part of batches

pub data Sent { test: Name, index: Size, reply: Reply }

pub proof fn same_replies_same_verdict(start: Batch, one: [Sent], other: [Sent]) {
  require every sent: Sent { one.has(sent) == other.has(sent) }

  // **The same replies.** Neither their order nor their repeats change the standing verdict.
  claim if after(start, one) returns first and after(start, other) returns second {
    first.verdict() == second.verdict()
  }

  if after(start, one) returns first and after(start, other) returns second {
    same_contents_same_verdict(first, second)
  }
}

// ## Any order leaves the same contents

// The batch once it has had these replies. The server never calls this.
pub fn after(start: Batch, replies: [Sent]) -> Batch {
  claim result.holds_just(start, replies)

  var batch = copy start
  for done, sent in replies {
    // What the batch holds depends on which replies are done, and not on their order.
    invariant batch.holds_just(start, replies[..done])

    spec earlier = batch
    receipt = batch.record(sent.test, sent.index, sent.reply)
    proof holds_one_more(start, replies[..done], earlier, batch, sent, receipt)
  }

  batch
}

// Each sample holds what it started with and what was sent for it, and nothing else.
pub spec fn Batch.holds_just(self, start: Batch, replies: [Sent]) -> Bool {
  @sheets.size == start.sheets.size and every position, sheet in @sheets {
    sheet.test == start.sheets[position].test and every index: Int {
      every reply: Reply {
        sheet.holds(index, reply)
          == (start.sheets[position].holds(index, reply)
            or start.was_sent(position, index, reply, replies))
      }
    }
  }
}

spec fn Batch.was_sent(self, position: Int, index: Int, reply: Reply, replies: [Sent]) -> Bool {
  any sent in replies {
    @is_for(sent, position) and sent.index == index and sent.reply == reply
  }
}

spec fn Batch.is_for(self, sent: Sent, position: Int) -> Bool {
  @sheets.find_where(sheet => sheet.test.name == sent.test) == position
    and sent.index < @sheets[position].results.size
}

proof fn holds_one_more(
  start: Batch,
  replies: [Sent],
  earlier: Batch,
  later: Batch,
  sent: Sent,
  receipt: Receipt,
) {
  require earlier.holds_just(start, replies)
  require later.has_filed(earlier, sent.test, sent.index, sent.reply, receipt)

  claim later.holds_just(start, replies + [sent])

  prove earlier.sheets.find_where(sheet => sheet.test.name == sent.test)
    == start.sheets.find_where(sheet => sheet.test.name == sent.test)
  prove every position, sheet in later.sheets {
    if start.is_for(sent, position) {
      sheet.test == earlier.sheets[position].test
        and sheet.holds_just(earlier.sheets[position], sent.index, sent.reply)
    } else {
      identical(sheet, earlier.sheets[position])
    }
  }
}

// ## The contents decide the verdict

spec fn have_same_contents(one: Sheet, other: Sheet) -> Bool {
  one.test == other.test and every index: Int {
    every reply: Reply { one.holds(index, reply) == other.holds(index, reply) }
  }
}

pub proof fn same_contents_same_verdict(one: Batch, other: Batch) {
  require one.sheets.size == other.sheets.size
  require every position, sheet in one.sheets { have_same_contents(sheet, other.sheets[position]) }

  // The verdict depends on what each sample was given, and not on which of its values came first.
  claim one.verdict() == other.verdict()

  prove every position, sheet in one.sheets {
    twin = other.sheets[position]
    (sheet.decision() is :fail) == (twin.decision() is :fail)
      and sheet.disputes.is_empty() == twin.disputes.is_empty()
      and if sheet.disputes.is_empty() { sheet.decision() == twin.decision() }
  } by {
    same_contents_same_standing(sheet, other.sheets[position])
  }
}

pub proof fn same_contents_same_standing(one: Sheet, other: Sheet) {
  require have_same_contents(one, other)

  claim (one.decision() is :fail) == (other.decision() is :fail)
  claim one.disputes.is_empty() == other.disputes.is_empty()
  claim if one.disputes.is_empty() { one.decision() == other.decision() }

  if one.decision() is :fail { sheets.failure_stands(one, other) }
  if other.decision() is :fail { sheets.failure_stands(other, one) }
  if not one.disputes.is_empty() { dispute_stands(one, other) }
  if not other.disputes.is_empty() { dispute_stands(other, one) }
  if one.disputes.is_empty() {
    prove every index, place in one.results { other.results[index] == place }
  }
}

proof fn dispute_stands(one: Sheet, other: Sheet) {
  require have_same_contents(one, other), not one.disputes.is_empty()

  claim not other.disputes.is_empty()

  index = one.disputes.keys()[0]
  match one.disputes[index].key_at(0) {
    :value(value) => {
      prove other.holds(index, :measured(value))
      if one.results[index] is some(first) { prove other.holds(index, :measured(first)) }
    }
    :unreadable(text) => prove other.holds(index, :unreadable(text))
  }
}

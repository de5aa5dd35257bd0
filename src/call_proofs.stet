// Reply order, proved of a whole run: from a new batch to the point where a call on it ends.
part of calls

pub type Event =
  | reply(test: Name, index: Size, reply: Reply)  // from any connection, asked for or not
  | look                                          // the open call wakes up
  | call_again                                    // it's dropped, and a new one takes its place

// `complete` is the batch with every value that the laboratory would ever give. For each sample, a
// reply is that value, or if there's none, a failure or something unreadable. An unreadable one has
// to be for a sample that's needed, since otherwise the call could pass before it came.
spec fn agrees_with(event: Event, complete: Batch) -> Bool {
  if event is :reply(test, index, reply) {
    every sheet in complete.sheets {
      if sheet.test.name == test { is_reply_for(reply, sheet, index) }
    }
  }
}

spec fn is_reply_for(reply: Reply, complete: Sheet, index: Size) -> Bool {
  final = complete.results.get(index) else return true
  match reply {
    :measured(value) => final == some(value)
    :failed(_) => final is none
    :unreadable(_) => batches.is_needed_but_unmeasurable(complete, index)
  }
}

spec fn is_laboratory_for(complete: Batch, product: Product) -> Bool {
  complete.sheets.size == product.tests.size and every position, sheet in complete.sheets {
    sheet.test == product.tests[position] and sheet.disputes.is_empty()
  }
}

// Returns the verdict that the call ends with, or none if it's still open. Its time doesn't run
// out. The server never calls this.
pub fn run(product: Product, events: [Event], complete: Batch) -> Verdict? {
  proved require is_laboratory_for(complete, product)
  proved require every event in events { agrees_with(event, complete) }

  // **Reply order.** The verdict depends on the laboratory's values, and not on the events.
  claim if result is some(verdict) and complete.verdict() returns expected { verdict == expected }

  var batch = Batch(product), call = Call()
  for event in events {
    invariant batch.is_part_of(complete)
    invariant every sample, count in call.asked {
      if complete.place(sample) is some(some(_)) { count == 0 }
    }

    match event {
      :reply(test, index, reply) => {
        spec earlier = batch
        receipt = batch.record(test, index, reply)
        proof stays_part(earlier, batch, complete, test, index, reply, receipt)
      }
      :call_again => call = Call()
      :look => if call.advance(batch, false) is :finish(_) {
        prove every sample: Sample {
          if batch.verdict() is not :reject and batch.lacks(sample) {
            complete.place(sample) is some(none)
          }
        } by {
          prove batch.failures(sample) > (call.asked.get(sample) else 0)
          only_unmeasurable_samples_fail(batch, complete, sample)
        }

        proof batches.order_never_matters(batch, complete)
        return batch.verdict()
      }
    }
  }

  none
}

proof fn stays_part(
  earlier: Batch,
  later: Batch,
  complete: Batch,
  test: Name,
  index: Size,
  reply: Reply,
  receipt: Receipt,
) {
  require earlier.is_part_of(complete), agrees_with(:reply(test, index, reply), complete)
  require later.has_filed(earlier, test, index, reply, receipt)

  claim later.is_part_of(complete)
}

proof fn only_unmeasurable_samples_fail(batch: Batch, complete: Batch, sample: Sample) {
  require batch.is_part_of(complete)

  claim if complete.place(sample) is some(some(_)) { batch.failures(sample) == 0 }
  claim (batch.place(sample) is none) == (complete.place(sample) is none)
}

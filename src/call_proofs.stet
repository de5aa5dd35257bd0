// Reply order, proved of a whole run: from a new batch to the point where a call on it ends.
part of calls

pub type Event =
  | reply(test: Name, index: Size, reply: Reply)  // from any connection, asked for or not
  | look                                          // the open call wakes up
  | call_again                                    // it's dropped, and a new one takes its place

// `answers` is the batch with every value that the laboratory would ever give. For each sample, a
// reply is that value, or if there's none, a failure or something unreadable. An unreadable one has
// to be for a sample that's needed, since otherwise the call could pass before it came.
spec fn agrees_with(event: Event, answers: Batch) -> Bool {
  if event is :reply(test, index, reply) {
    every sheet in answers.sheets {
      if sheet.test.name == test { is_reply_for(reply, sheet, index) }
    }
  }
}

spec fn is_reply_for(reply: Reply, answers: Sheet, index: Size) -> Bool {
  answer = answers.results.get(index) else return true
  match reply {
    :measured(value) => answer == some(value)
    :failed(_) => answer is none
    :unreadable(_) => batches.is_needed_and_unanswered(answers, index)
  }
}

spec fn is_laboratory_for(answers: Batch, product: Product) -> Bool {
  answers.sheets.size == product.tests.size and every position, sheet in answers.sheets {
    sheet.test == product.tests[position] and sheet.disputes.is_empty()
  }
}

// Returns the verdict that the call ends with, or none if it's still open. Its time doesn't run
// out. The server never calls this.
pub fn run(product: Product, events: [Event], answers: Batch) -> Verdict? {
  proved require is_laboratory_for(answers, product)
  proved require every event in events { agrees_with(event, answers) }

  // **Reply order.** The verdict depends on the laboratory's answers, and not on the events.
  claim if result is some(verdict) and answers.verdict() returns expected { verdict == expected }

  var batch = Batch(product), call = Call()
  for event in events {
    invariant batch.is_part_of(answers)
    invariant every sample, count in call.asked {
      if answers.place(sample) is some(some(_)) { count == 0 }
    }

    match event {
      :reply(test, index, reply) => {
        spec earlier = batch
        receipt = batch.record(test, index, reply)
        proof stays_part(earlier, batch, answers, test, index, reply, receipt)
      }
      :call_again => call = Call()
      :look => if call.advance(batch, false) is :finish(_) {
        prove every sample: Sample {
          if batch.verdict() is not :reject and batch.lacks(sample) {
            answers.place(sample) is some(none)
          }
        } by {
          prove batch.failures(sample) > (call.asked.get(sample) else 0)
          failures_have_no_answer(batch, answers, sample)
        }

        proof batches.order_never_matters(batch, answers)
        return batch.verdict()
      }
    }
  }

  none
}

proof fn stays_part(
  earlier: Batch,
  later: Batch,
  answers: Batch,
  test: Name,
  index: Size,
  reply: Reply,
  receipt: Receipt,
) {
  require earlier.is_part_of(answers), agrees_with(:reply(test, index, reply), answers)
  require later.has_filed(earlier, test, index, reply, receipt)

  claim later.is_part_of(answers)
}

proof fn failures_have_no_answer(batch: Batch, answers: Batch, sample: Sample) {
  require batch.is_part_of(answers)

  claim if answers.place(sample) is some(some(_)) { batch.failures(sample) == 0 }
  claim (batch.place(sample) is none) == (answers.place(sample) is none)
}

// Reply order never changes the verdict that a call ends with, from a new batch on.
// batch_order_proofs.stet has the other proof about order, for the standing verdict.
//
// Throughout, `complete` is the batch with every value that the laboratory would ever give for it.
// The proof shows that the real batch is always a part of that one, and that a call ends only on a
// part with the same verdict.
part of calls

pub type Event =
  | reply(test: Name, index: Size, reply: Reply)  // from any connection, asked for or not
  | look                                          // the open call wakes up
  | call_again                                    // it's dropped, and a new one takes its place

// A reply has its sample's value in the complete batch, or if there's none, a failure or something
// unreadable. An unreadable one has to be for a sample that's needed, since otherwise the call
// could pass before it came.
spec fn agrees_with(event: Event, complete: Batch) -> Bool {
  if event is :reply(test, index, reply) {
    every sheet in complete.sheets {
      if sheet.test.name == test { is_reply_for(reply, sheet, index) }
    }
  }
}

spec fn is_reply_for(reply: Reply, complete: Sheet, index: Size) -> Bool {
  final = complete.results.get(index) else return true
  match reply {
    :measured(value) => final == some(value)
    :failed(_) => final is none
    :unreadable(_) => is_needed_but_unmeasurable(complete, index)
  }
}

spec fn is_laboratory_for(complete: Batch, product: Product) -> Bool {
  complete.sheets.size == product.tests.size and every position, sheet in complete.sheets {
    sheet.test == product.tests[position] and sheet.disputes.is_empty()
  }
}

// Returns the verdict that the call ends with, or none if it's still open. Its time doesn't run
// out. The server never calls this.
pub fn run(product: Product, events: [Event], complete: Batch) -> Verdict? {
  proved require is_laboratory_for(complete, product)
  proved require every event in events { agrees_with(event, complete) }

  // **Reply order.** The verdict depends on the laboratory's values, and not on the events.
  claim if result is some(verdict) and complete.verdict() returns expected { verdict == expected }

  var batch = Batch(product), call = Call()
  for event in events {
    invariant is_part_of(batch, complete)
    invariant every sample, count in call.asked {
      if complete.place(sample) is some(some(_)) { count == 0 }
    }

    match event {
      :reply(test, index, reply) => {
        spec earlier = batch
        receipt = batch.record(test, index, reply)
        proof stays_part(earlier, batch, complete, test, index, reply, receipt)
      }
      :call_again => call = Call()
      :look => if call.advance(batch, false) is :finish(_) {
        prove every sample: Sample {
          if batch.verdict() is not :reject and batch.lacks(sample) {
            complete.place(sample) is some(none)
          }
        } by {
          prove batch.failures(sample) > (call.asked.get(sample) else 0)
          only_unmeasurable_samples_fail(batch, complete, sample)
        }

        proof order_never_matters(batch, complete)
        return batch.verdict()
      }
    }
  }

  none
}

// ## The real batch is a part of the complete one

// `seen` has any part of the complete batch's values.
spec fn is_part_of(seen: Batch, complete: Batch) -> Bool {
  seen.sheets.size == complete.sheets.size
    and every position, sheet in seen.sheets { is_sheet_part_of(sheet, complete.sheets[position]) }
}

// Failures and disputes come only from the samples that the laboratory has no value for.
spec fn is_sheet_part_of(seen: Sheet, complete: Sheet) -> Bool {
  seen.test == complete.test
    and stages.extends(complete.results, seen.results)
    and (every index, final in complete.results { final is none or seen.failure_count(index) == 0 })
    and every index, _ in seen.disputes { is_needed_but_unmeasurable(complete, index) }
}

spec fn is_needed_but_unmeasurable(complete: Sheet, index: Int) -> Bool {
  complete.results.get(index) is some(none)
    and if complete.required() returns required { index < required.size }
}

proof fn stays_part(
  earlier: Batch,
  later: Batch,
  complete: Batch,
  test: Name,
  index: Size,
  reply: Reply,
  receipt: Receipt,
) {
  require is_part_of(earlier, complete), agrees_with(:reply(test, index, reply), complete)
  require later.has_filed(earlier, test, index, reply, receipt)

  claim is_part_of(later, complete)
}

proof fn only_unmeasurable_samples_fail(batch: Batch, complete: Batch, sample: Sample) {
  require is_part_of(batch, complete)

  claim if complete.place(sample) is some(some(_)) { batch.failures(sample) == 0 }
  claim (batch.place(sample) is none) == (complete.place(sample) is none)
}

// ## The part that ends a call has the verdict of the whole

pub proof fn order_never_matters(seen: Batch, complete: Batch) {
  require every sheet in complete.sheets { sheet.disputes.is_empty() }
  require is_part_of(seen, complete)
  require seen.verdict() is :reject or every sample: Sample {
    if seen.lacks(sample) { complete.place(sample) is some(none) }
  }

  // Once the laboratory has nothing more that the batch wants, it has the verdict of them all.
  claim seen.verdict() == complete.verdict()

  prove every position, sheet in seen.sheets {
    if sheet.decision() is not :wait or seen.verdict() is not :reject {
      complete.sheets[position].decision() == sheet.decision()
    }
  } by {
    part_has_no_extra(sheet, complete.sheets[position])
    sheets.has_one_way(sheet)
    all_results = complete.sheets[position].results
    if sheet.decision() is :wait {
      prove every index, place in sheet.required() { all_results[index] == place } by {
        prove seen.lacks(Sample { sheet: position, index }) == (place is none)
      }

      stages.waits_for_what_is_required(sheet.test, sheet.results, all_results)
    } else {
      stages.decision_is_final(sheet.test, sheet.results, all_results)
    }
  }

  prove every position, sheet in seen.sheets {
    if not sheet.disputes.is_empty() { complete.sheets[position].decision() is not :pass }
  } by {
    dispute_bars_a_pass(sheet, complete.sheets[position])
  }
}

proof fn part_has_no_extra(seen: Sheet, complete: Sheet) {
  require is_sheet_part_of(seen, complete)

  claim seen.has_no_extra()
}

proof fn dispute_bars_a_pass(seen: Sheet, complete: Sheet) {
  require is_sheet_part_of(seen, complete), not seen.disputes.is_empty()

  claim complete.decision() is not :pass

  index = seen.disputes.keys()[0]
  prove is_needed_but_unmeasurable(complete, index)
  prove complete.judged().get(index) is some(none)
  prove complete.required().get(index) is some(none)
  stages.all_received(complete.required())
}

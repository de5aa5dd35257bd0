// An open release call. The results live in the store, so a call only remembers what it has asked.
must only panic explicitly

part call_order_proofs

import ./batches { Batch, Sample, Verdict }
import ./names { Name }
import ./products { Product }
import ./sheets { Receipt, Reply, Sheet }
import ./stages

// Each sample that was asked for, and how many failures it had by then.
pub type Call { asked: Map<Sample, Int> = Map() }

pub fn Call.new() -> Call {
  claim result.asked.is_empty()

  Call {}
}

pub type Step = ask(List<Sample>) | finish(cancel: List<Sample>)

pub fn Call.advance(edit self, batch: Batch, is_overdue: Bool) -> Step {
  // A call asks only for what the batch wants, and never again for what it has asked.
  claim if result is :ask(samples) {
    every sample in samples {
      batch.lacks(sample) and not (old @asked).has(sample) and @asked.has(sample)
    }
  }

  // **All at once.** It asks for every other missing sample right away.
  claim if result is :ask(samples) {
    every sample: Sample {
      if batch.lacks(sample) and not (old @asked).has(sample) { samples.has(sample) }
    }
  }

  // It remembers just what it has asked for, with the failures that each sample had then.
  claim every sample, count in old @asked { @asked.get(sample) == count }
  claim every sample, count in @asked {
    (old @asked).has(sample)
      or (result is :ask(samples) and samples.has(sample) and count == batch.failures(sample))
  }

  // **Ending.** It ends once the batch has passed or is rejected, or its time has run out.
  claim if is_overdue or batch.verdict() is not :hold { result is :finish(_) }

  // It stays open only while the laboratory owes it an answer to a callback.
  claim if result is :ask(_) {
    any sample, count in @asked { batch.lacks(sample) and batch.failures(sample) <= count }
  }

  // While there's time, it doesn't give up on a sample until the laboratory has.
  claim if result is :finish(_) and not is_overdue and batch.verdict() is not :reject {
    every sample: Sample {
      if batch.lacks(sample) {
        @asked.get(sample) is some(count) and batch.failures(sample) > count
      }
    }
  }

  // Of the verdicts, only a rejection cancels callbacks, and it cancels just those that have had no
  // answer.
  claim if result is :finish(canceled) {
    every sample: Sample {
      canceled.has(sample)
        == (batch.verdict() is :reject
          and batch.place(sample) is some(none)
          and @asked.get(sample) is some(count)
          and batch.failures(sample) <= count)
    }
  }

  if batch.verdict() is :reject { return :finish(@unanswered(batch)) }

  // The callbacks of a call that runs out of time aren't canceled, since a late result still
  // counts.
  wanted = batch.wanted()
  prove every sample in wanted { batch.verdict() is not :pass } by {
    batches.missing_result_never_passes(batch, sample)
  }

  if is_overdue or wanted.all(sample => @has_failed(batch, sample)) { return :finish([]) }

  unasked = wanted.filter(sample => not @asked.has(sample))
  for sample in unasked {
    @asked[sample] = batch.sheet_of(sample).failure_count(sample.index)
  }

  :ask(unasked)
}

// The callbacks to cancel if the batch is rejected or withdrawn.
pub fn Call.unanswered(self, batch: Batch) -> List<Sample> {
  claim every sample: Sample {
    result.has(sample)
      == (batch.place(sample) is some(none)
        and @asked.get(sample) is some(count)
        and batch.failures(sample) <= count)
  }

  @asked.keys().filter(sample => @is_unanswered(batch, sample))
}

// Whether the laboratory has failed to measure the sample since this call asked for it.
fn Call.has_failed(self, batch: Batch, sample: Sample) -> Bool {
  earlier_failures = @asked.get(sample) else return false
  batch.sheet_of(sample).failure_count(sample.index) > earlier_failures
}

fn Call.is_unanswered(self, batch: Batch, sample: Sample) -> Bool {
  batch.sheet_of(sample).results.get(sample.index) is some(none) and not @has_failed(batch, sample)
}

// An open release call. The results live in the store, so a call only remembers what it has asked.
must only panic explicitly

import ./batches { Batch, Sample }

// Each sample that was asked for, and how many failures it had by then.
pub type Call { asked: Map<Sample, Int> = Map() }

pub fn Call.new() -> Call { Call {} }

pub type Step = ask(List<Sample>) | finish(cancel: List<Sample>)

pub fn Call.advance(edit self, batch: Batch, is_overdue: Bool) -> Step {
  // A call asks only for what the batch wants, and never again for what it has asked.
  claim if result is :ask(samples) {
    every sample in samples {
      batch.lacks(sample) and not (old @asked).has(sample) and @asked.has(sample)
    }
  }

  claim every sample, _ in old @asked { @asked.has(sample) }

  // While there's time, it doesn't give up on a sample until the laboratory has.
  claim if result is :finish(_) and not is_overdue and batch.verdict() is not :reject {
    every sample: Sample {
      if batch.lacks(sample) { @has_failed(batch, sample) }
    }
  }

  if batch.verdict() is :reject {
    return :finish(@asked.keys().filter(sample => @is_unanswered(batch, sample)))
  }

  // The callbacks of a call that runs out of time aren't canceled, since a late result still
  // counts.
  wanted = batch.wanted()
  if is_overdue or wanted.all(sample => @has_failed(batch, sample)) { return :finish([]) }

  unasked = wanted.filter(sample => not @asked.has(sample))
  for sample in unasked {
    @asked[sample] = batch.sheet_of(sample).failure_count(sample.index)
  }

  :ask(unasked)
}

// Whether the laboratory has failed to measure the sample since this call asked for it.
fn Call.has_failed(self, batch: Batch, sample: Sample) -> Bool {
  earlier_failures = @asked.get(sample) else return false
  batch.sheet_of(sample).failure_count(sample.index) > earlier_failures
}

fn Call.is_unanswered(self, batch: Batch, sample: Sample) -> Bool {
  batch.sheet_of(sample).results.get(sample.index) is some(none) and not @has_failed(batch, sample)
}

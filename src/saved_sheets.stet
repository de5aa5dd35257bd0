// How a sheet is saved, and how the sheets of earlier versions are read.
part of sheets

pub Sheet is store.Row {
  version = 4

  fn upgrade(take old: SheetV3) -> Sheet {
    results = old.results.map(place => place.map(reading => Value.number(reading)))
    var disputes = Map<Int, Set<Dispute>>()
    for index, disputed in old.disputes {
      invariant every done, kept in disputes {
        not kept.is_empty() and every dispute in kept {
          if dispute is :value(value) { contradicts(value, results, done) }
        }
      }

      disputes[index] = Set.of(disputed.map(dispute => dispute.upgraded()))
    }

    Sheet { test: old.test, results, failures: old.failures, disputes }
  }
}

// What couldn't be read then stays unreadable.
fn DisputeV3.upgraded(self) -> Dispute {
  match self {
    :value(reading) => :value(:number(reading))
    :unreadable(text) => :unreadable(text)
  }
}

type DisputeV3 = value(Reading) | unreadable(Text)

// A sheet as it was saved when every value was a number.
type SheetV3 {
  test: Test,
  results: List<Reading?>,
  failures: Map<Int, Failures> = Map(),
  disputes: Map<Int, Set<DisputeV3>> = Map(),
} where results.size == test.most_samples()
  claim every index, disputed in @disputes {
    not disputed.is_empty() and every dispute in disputed {
      if dispute is :value(value) { contradicts_v3(value, @results, index) }
    }
  }

fn contradicts_v3(value: Reading, results: [Reading?], index: Int) -> Bool {
  results.get(index) is some(some(first)) and value != first
}

pub SheetV3 is store.Row {
  version = 3

  fn upgrade(take old: SheetV2) -> SheetV3 {
    var disputes = Map<Int, Set<DisputeV3>>()
    for index, texts in old.disputes {
      for text in texts {
        disputes.get_or_insert(index, Set()).add(read_dispute(text, old.results, index))
      }
    }

    SheetV3 { test: old.test, results: old.results, failures: old.failures, disputes }
  }
}

// A value was saved in just one spelling. Other text that reads as a number is the start of a
// longer one, which couldn't be read and was cut.
fn read_dispute(text: Str, results: [Reading?], index: Int) -> DisputeV3 {
  if Reading.read(text) is some(value)
      and value.text().without_trailing_zeros() == text
      and contradicts_v3(value, results, index) {
    return :value(value)
  }

  :unreadable(text)
}

// A sheet as it was saved when every dispute was text.
data SheetV2 {
  test: Test,
  results: List<Reading?>,
  failures: Map<Int, Failures> = Map(),
  disputes: Map<Int, Set<Text>> = Map(),
} where results.size == test.most_samples()

pub SheetV2 is store.Row {
  version = 2

  fn upgrade(take old: SheetV1) -> SheetV2 {
    var disputes = Map<Int, Set<Text>>()
    for index, value in old.disputes { disputes[index] = Set.of([value]) }
    SheetV2 { test: old.test, results: old.results, failures: old.failures, disputes }
  }
}

// A sheet as it was saved when a sample had room for one disputed value.
data SheetV1 {
  test: Test,
  results: List<Reading?>,
  failures: Map<Int, Failures> = Map(),
  disputes: Map<Int, Text> = Map(),
} where results.size == test.most_samples()

pub SheetV1 is store.Row

// How a sheet is saved, and how the sheets of earlier versions are read.
part of sheets

pub Sheet is store.Row {
  version = 3

  fn upgrade(take old: SheetV2) -> Sheet {
    var disputes = Map<Int, Set<Dispute>>()
    for index, texts in old.disputes {
      for text in texts {
        disputes.get_or_insert(index, Set()).add(read_dispute(text, old.results, index))
      }
    }

    Sheet { test: old.test, results: old.results, failures: old.failures, disputes }
  }
}

// A value was saved in just one spelling. Other text that reads as a number is the start of a
// longer one, which couldn't be read and was cut.
fn read_dispute(text: Str, results: [Result], index: Int) -> Dispute {
  if Reading.read(text) is some(value)
      and value.text().without_trailing_zeros() == text
      and contradicts(value, results, index) {
    return :value(value)
  }

  :unreadable(text)
}

// A sheet as it was saved when every dispute was text.
data SheetV2 {
  test: Test,
  results: List<Result>,
  failures: Map<Int, Failures> = Map(),
  disputes: Map<Int, Set<Text>> = Map(),
} where results.size == test.most_samples()

pub SheetV2 is store.Row {
  version = 2

  fn upgrade(take old: SheetV1) -> SheetV2 {
    var disputes = Map<Int, Set<Text>>()
    for index, value in old.disputes { disputes[index] = Set.of([value]) }
    SheetV2 { test: old.test, results: old.results, failures: old.failures, disputes }
  }
}

// A sheet as it was saved when a sample had room for one disputed value.
data SheetV1 {
  test: Test,
  results: List<Result>,
  failures: Map<Int, Failures> = Map(),
  disputes: Map<Int, Text> = Map(),
} where results.size == test.most_samples()

pub SheetV1 is store.Row

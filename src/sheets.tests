import ./samples

test "a sheet that an earlier version saved keeps its results, failures and disputes" {
  test = samples.product("tablets").tests[0]
  var saved = SheetV1 { test, results: [90, none, none, none] }
  saved.failures[1] = Failures { count: 1, last_reason: "spilled" }
  saved.disputes[0] = "100"

  var expected = Sheet(test)
  _ = expected.record(0, :measured(:number(90)))
  _ = expected.record(1, :failed("spilled"))
  _ = expected.record(0, :measured(:number(100)))
  expect Sheet.upgrade(SheetV3.upgrade(SheetV2.upgrade(saved))) == expected
}

test "a dispute that was saved as text is read as the reply that it came from" (
  first: Reading,
  second: Reading,
) {
  test = samples.product("tablets").tests[0]
  var saved = SheetV2 { test, results: [first, none, none, none] }, expected = Sheet(test)
  _ = expected.record(0, :measured(:number(first)))

  // The last is what was kept of a number with too many places.
  for text in [`"ND"`, `".5"`, "1e30", "0.5000000001", "0.2".pad_end(200, '0')] {
    saved.disputes.get_or_insert(0, Set()).add(text)
    _ = expected.record(0, :unreadable(text))
  }

  if expected.record(0, :measured(:number(second))) is :disputed {
    saved.disputes[0].add(second.text().without_trailing_zeros())
  }

  expect Sheet.upgrade(SheetV3.upgrade(saved)).disputes == expected.disputes
}

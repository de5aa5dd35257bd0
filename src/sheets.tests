import ./samples

test "a sheet that an earlier version saved keeps its results, failures and disputes" {
  test = samples.product("tablets").tests[0]
  var saved = SheetV1 { test, results: [90, none, none, none] }
  saved.failures[1] = Failures { count: 1, last_reason: "spilled" }
  saved.disputes[0] = "100"

  var expected = Sheet(test)
  _ = expected.record(0, :measured(90))
  _ = expected.record(1, :failed("spilled"))
  _ = expected.record(0, :measured(100))
  expect Sheet.upgrade(saved) == expected
}

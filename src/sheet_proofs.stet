// What holds of a test whose samples may have several values.
part of sheets

spec fn Sheet.has_extra(self, extra: Extra) -> Bool {
  @has_disputed(extra.index, :value(extra.value))
}

spec fn Sheet.are_two_extras(self, one: Extra, other: Extra) -> Bool {
  one != other and @has_extra(one) and @has_extra(other)
}

pub spec fn Sheet.has_two_extras(self) -> Bool {
  any one: Extra {
    any other: Extra { @are_two_extras(one, other) }
  }
}

// A way to judge the test takes one value from each sample that has any.
pub spec fn Sheet.is_way(self, way: [Result]) -> Bool {
  way.size == @results.size and every index, place in way {
    if place is some(value) { @holds(index, :measured(value)) } else { @results[index] is none }
  }
}

pub proof fn every_way_counts(sheet: Sheet, way: [Result]) {
  require sheet.is_way(way)

  // **Both ways.** A test fails if either way fails.
  claim if sheet.test.decide(way) is :fail { sheet.decision() is :fail }

  // Unless it fails, it calls for the samples that either way calls for, and waits if either does.
  claim if sheet.decision() is not :fail {
    sheet.test.required_samples(way) <= sheet.required().size
      and if sheet.test.decide(way) is :wait { sheet.decision() is :wait }
  }

  if not sheet.has_two_extras() {
    is_one_of_two(sheet, way)
    judged = sheet.judged()
    prove if sheet.decision() is not :fail {
      sheet.test.required_samples(way) <= sheet.test.required_samples(judged)
    }

    stages.all_received(way.first_items(sheet.test.required_samples(way)))
    stages.all_received(judged.first_items(sheet.test.required_samples(judged)))
  }
}

proof fn is_one_of_two(sheet: Sheet, way: [Result]) {
  require sheet.is_way(way), not sheet.has_two_extras()

  claim way == sheet.results
    or (sheet.extras() is :one(extra)
      and way == sheet.results.with_item_at(extra.index, some(extra.value)))

  prove every index, place in way {
    place == sheet.results[index]
      or (sheet.extras() is :one(extra) and extra.index == index and place == extra.value)
  } by {
    if place is some(value) and place != sheet.results[index] {
      prove sheet.has_extra(Extra { index, value })
    }
  }
}

pub spec fn Sheet.has_no_extra(self) -> Bool {
  every extra: Extra { not @has_extra(extra) }
}

pub proof fn has_one_way(sheet: Sheet) {
  require sheet.has_no_extra()

  claim not sheet.is_retested() and sheet.judged() == sheet.results
}

// It has the same limits, and every value that the other has, though perhaps in another order.
pub spec fn Sheet.covers(self, other: Sheet) -> Bool {
  @test == other.test and every index: Int {
    every value: Value {
      if other.holds(index, :measured(value)) { @holds(index, :measured(value)) }
    }
  }
}

pub proof fn keeping_covers(earlier: Sheet, later: Sheet) {
  require later.keeps(earlier)

  claim later.covers(earlier)
}

pub proof fn failure_stands(sheet: Sheet, fuller: Sheet) {
  require fuller.covers(sheet), sheet.decision() is :fail

  claim fuller.decision() is :fail

  if sheet.has_two_extras() {
    prove every one: Extra {
      every other: Extra {
        if sheet.are_two_extras(one, other) { fuller.has_two_extras() }
      }
    } by {
      retest_stands(sheet, fuller, one, other)
    }
  } else {
    way = sheet.judged()
    filled = range_list(0, way.size).map(index => {
      if way[index] is none { fuller.results[index] } else { way[index] }
    })

    stages.decision_is_final(sheet.test, way, filled)
    every_way_counts(fuller, filled)
  }
}

proof fn retest_stands(sheet: Sheet, fuller: Sheet, one: Extra, other: Extra) {
  require fuller.covers(sheet), sheet.are_two_extras(one, other)

  claim fuller.has_two_extras()

  prove fuller.has_extra(in_other_order(other, sheet, fuller))
  prove fuller.are_two_extras(
    in_other_order(one, sheet, fuller),
    in_other_order(other, sheet, fuller),
  )
}

// If the extra value came first in the fuller sheet, then this sheet's first is extra there.
spec fn in_other_order(extra: Extra, sheet: Sheet, fuller: Sheet) -> Extra {
  if fuller.results.get(extra.index) == some(some(extra.value))
      and sheet.results.get(extra.index) is some(some(first)) {
    return Extra { index: extra.index, value: first }
  }

  extra
}

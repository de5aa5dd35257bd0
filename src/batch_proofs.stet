// What holds of every batch's verdict.
part of batches

pub proof fn passes_by_the_rule(batch: Batch) {
  // **Passing.** A batch passes exactly when each test has a stage that passes, and no dispute.
  claim (batch.verdict() is :pass) == every sheet in batch.sheets {
    sheet.disputes.is_empty()
      and any index in 0..sheet.test.stages.size { sheet.test.passes_at(index, sheet.results) }
  }

  prove every sheet in batch.sheets {
    if sheet.disputes.is_empty() {
      (sheet.decision() is :pass)
        == any index in 0..sheet.test.stages.size { sheet.test.passes_at(index, sheet.results) }
    }
  } by {
    sheets.has_one_way(sheet)
    stages.passes_by_the_rule(sheet.test, sheet.results)
  }
}

pub proof fn rejects_by_the_rule(batch: Batch) {
  // **Rejecting.** A batch is rejected exactly when one test was retested, or has every stage ruled
  // out on the results that it's judged on, whatever is missing or disputed.
  claim (batch.verdict() is :reject) == any sheet in batch.sheets {
    sheet.has_two_extras() or sheet.test.is_hopeless(sheet.required())
  }

  prove every sheet in batch.sheets {
    (sheet.decision() is :fail)
      == (sheet.has_two_extras() or sheet.test.is_hopeless(sheet.required()))
  } by {
    stages.fails_by_the_rule(sheet.test, sheet.judged(), sheet.required())
  }
}

pub proof fn passes_on_actual_results(reported: Batch, actual: Batch) {
  require actual.sheets.size == reported.sheets.size
  require every position, sheet in reported.sheets {
    twin = actual.sheets[position]
    twin.test == sheet.test
      and twin.disputes.is_empty() == sheet.disputes.is_empty()
      and sheet.test.could_really_be(sheet.results, twin.results)
  }

  // **Reporting limits.** A batch that passes would pass whatever numbers were below them.
  claim if reported.verdict() is :pass { actual.verdict() is :pass }

  prove every position, sheet in reported.sheets {
    if sheet.disputes.is_empty() and sheet.decision() is :pass {
      actual.sheets[position].decision() is :pass
    }
  } by {
    sheets.has_one_way(sheet)
    stages.passes_on_actual_results(sheet.test, sheet.results, actual.sheets[position].results)
  }
}

pub proof fn missing_result_never_passes(batch: Batch, sample: Sample) {
  // **Missing results.** A batch that lacks a result that it called for doesn't pass.
  claim if batch.lacks(sample) { batch.verdict() is not :pass }
}

pub proof fn hold_has_a_cause(batch: Batch) {
  // **Holding.** A batch is held only for a missing result or a dispute.
  claim if batch.verdict() is :hold {
    any sheet in batch.sheets { sheet.required().has(none) or not sheet.disputes.is_empty() }
  }
}

pub proof fn untested_has_nothing_to_lose(batch: Batch) {
  require not batch.is_tested()

  // **No withdrawing away.** A batch that may be withdrawn holds no value or unreadable reply.
  claim every sheet in batch.sheets {
    every index: Int {
      every reply: Reply {
        if sheet.holds(index, reply) { reply is :failed(_) }
      }
    }
  }

  // Nor has it been rejected.
  claim batch.verdict() is not :reject

  prove every sheet in batch.sheets { sheet.decision() is :wait } by {
    stages.waits_for_a_first_result(sheet.test, sheet.results)
  }
}

pub proof fn failures_are_not_tests(batch: Batch) {
  require every sheet in batch.sheets { sheet.disputes.is_empty() }
  require every sample: Sample { batch.place(sample) is not some(some(_)) }

  // A batch with no value or dispute may be withdrawn, however many attempts have failed.
  claim not batch.is_tested()

  prove every position, sheet in batch.sheets {
    every index, place in sheet.results {
      batch.place(Sample { sheet: position, index }) == some(place)
    }
  }
}

pub proof fn rejection_is_final(earlier: Batch, later: Batch) {
  require later.keeps(earlier)

  // **Rejection.** No amount of further testing rescues a rejected batch.
  claim if earlier.verdict() is :reject { later.verdict() is :reject }

  prove every position, sheet in earlier.sheets {
    if sheet.decision() is :fail { later.sheets[position].decision() is :fail }
  } by {
    sheets.keeping_covers(sheet, later.sheets[position])
    sheets.failure_stands(sheet, later.sheets[position])
  }
}

pub proof fn only_a_dispute_undoes_a_pass(
  earlier: Batch,
  later: Batch,
  test: Str,
  index: Size,
  reply: Reply,
) {
  require later.has_filed(earlier, test, index, reply, :recorded)

  // **Overturning.** A reply that gets `recorded` leaves a batch that has passed as a pass.
  claim if earlier.verdict() is :pass { later.verdict() is :pass }

  prove every position, sheet in earlier.sheets {
    if sheet.disputes.is_empty() and sheet.decision() is :pass {
      later.sheets[position].disputes.is_empty() and later.sheets[position].decision() is :pass
    }
  } by {
    after = later.sheets[position]
    prove after.disputes.is_empty()
    sheets.has_one_way(sheet)
    sheets.has_one_way(after)
    stages.decision_is_final(sheet.test, sheet.results, after.results)
  }
}

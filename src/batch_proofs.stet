// What holds of every batch's verdict.
part of batches

pub proof fn passes_by_the_rule(batch: Batch) {
  // **Passing.** A batch passes exactly when each test has a stage that passes, and no dispute.
  claim (batch.verdict() is :pass) == every sheet in batch.sheets {
    sheet.disputes.is_empty()
      and any index in 0..sheet.test.stages.size { sheet.test.passes_at(index, sheet.results) }
  }

  prove every sheet in batch.sheets {
    (sheet.decision() is :pass)
      == any index in 0..sheet.test.stages.size { sheet.test.passes_at(index, sheet.results) }
  } by {
    stages.passes_by_the_rule(sheet.test, sheet.results)
  }
}

pub proof fn missing_result_never_passes(batch: Batch, sample: Sample) {
  // **Missing results.** A batch that lacks a result that it called for doesn't pass.
  claim if batch.lacks(sample) { batch.verdict() is not :pass }

  if batch.lacks(sample) { stages.all_received(batch.sheets[sample.sheet].required()) }
}

pub proof fn hold_has_a_cause(batch: Batch) {
  // **Holding.** A batch is held only for a missing result or a dispute.
  claim if batch.verdict() is :hold {
    any sheet in batch.sheets { sheet.required().has(none) or not sheet.disputes.is_empty() }
  }
}

// `answers` is the batch with every value that the laboratory would ever give for it. `seen` has
// any part of those, at a point when the laboratory has nothing more that the batch wants.
spec fn is_end_of_run(seen: Batch, answers: Batch) -> Bool {
  answers.keeps(seen)
    and (seen.verdict() is :reject or every position, sheet in seen.sheets {
      every index, place in sheet.required() { answers.sheets[position].results[index] == place }
    })
}

pub proof fn order_never_matters(seen: Batch, answers: Batch) {
  require every sheet in answers.sheets { sheet.disputes.is_empty() }
  require is_end_of_run(seen, answers)

  // **Reply order.** Whichever replies came first, a run ends with the verdict of them all.
  claim seen.verdict() == answers.verdict()

  if seen.verdict() is :reject {
    rejection_is_final(seen, answers)
  } else {
    prove every position, sheet in seen.sheets { sheet.disputes.is_empty() }
    prove every position, sheet in seen.sheets {
      answers.sheets[position].decision() == sheet.decision()
    } by {
      all_results = answers.sheets[position].results
      if sheet.decision() is :wait {
        stages.waits_for_what_is_required(sheet.test, sheet.results, all_results)
      } else {
        stages.decision_is_final(sheet.test, sheet.results, all_results)
      }
    }
  }
}

pub proof fn rejection_is_final(earlier: Batch, later: Batch) {
  require later.keeps(earlier)

  // **Rejection.** No amount of further testing rescues a rejected batch.
  claim if earlier.verdict() is :reject { later.verdict() is :reject }

  prove every position, sheet in earlier.sheets {
    if sheet.decision() is :fail { later.sheets[position].decision() is :fail }
  } by {
    stages.decision_is_final(sheet.test, sheet.results, later.sheets[position].results)
  }
}

# Notes

## Open questions
- **What should two different answers for one sample lead to?** SPEC.md says that reply order never
  changes the verdict, and here it does, since the first value stands. With water limited to 0.5,
  0.9 and then 0.1 is a rejection. 0.1 and then 0.9 is a hold, and the call has already said **pass**
  if 0.1 was the last result that it needed. Rejecting on every conflict would give one standing
  verdict in any order, but would reject a batch over 0.1 against 0.2. No rule can stop that early
  pass, short of the laboratory signing a batch off.
- **Should a reply that isn't valid JSON-RPC count against its sample?** `"result": Infinity`, or a
  result beside `"error": null`, closes the connection with an error and saves nothing. If the
  laboratory then measures again, the batch can pass with no trace of it. The alternative is to
  guess the sample from the broken line, and dispute it.
- **Should results be rounded before they're compared?** Pharmacopoeias often round to the limit's
  last place. SPEC.md says "exact decimals", so nothing is rounded: 94.96 misses a minimum of 95.0.
- **Should anyone be able to clear a dispute?** A second, different value for a sample, or one that
  can't be read exactly (such as `">5"` or `0.30000000000000004`), may be a bad result. So it bars
  the batch from passing for good, and people have to decide outside the server.
- **Is an acceptance value needed,** as in tests of content uniformity? SPEC.md names only averages,
  spread and individual results, so no limit combines the mean with the deviation in that way.

## Rules that must always hold
1. **A batch with a missing required result never passes.**
2. **A batch passes only if every test meets all the limits of a stage that it was allowed to reach.**
3. **A bad result can't be tested away.** A later stage counts every earlier measurement, and no
   second reply, second call or restart replaces one.
4. **Limits are compared in exact decimals.** Nothing is rounded on the way to a verdict.
5. **The order of the laboratory's replies never changes the verdict,** if it has one answer for each
   sample. The first open question has the other case.
6. **More samples are asked for only where the team's rules permit it.**

## Other rules
- A batch keeps the product and the limits of its first release call. It's never removed.
- Batches are held in memory. Once that's 75% full, a change that adds data gets error 8.
- A batch's number is unique across products: 1 to 64 capital letters, digits, or any of `- _ . /`.
- A product's or a test's name is 1 to 100 bytes, with no `/`.
- The server won't start on a file with an unknown field, or a limit that its sample is too small to
  break, such as the `sd` of one result. `STET_UNKNOWN_KEYS=warn` lets unknown fields through, so
  that a misspelled limit is left out.
- An `rsd` goes by the size of the mean, and isn't met if the mean is 0.
- A `null` result counts as a sample that couldn't be measured. Only a new call asks for it again.
- A sample keeps its count of failed attempts, the last one's reason and each different disputed
  value, with no limit on how many. Those texts are cut to 200 bytes.
- A dispute that comes after a pass turns later reports to a hold, and is logged. The earlier caller
  isn't told.
- A rejection's report has the results that were in by then. Later ones are still saved.
- A signed-in connection with no open call is closed after an hour's silence.
- A connection is closed if one line takes over 30 seconds to arrive. Its calls go on meanwhile.
- A client's notifications are ignored, and JSON-RPC's arrays of requests are refused.

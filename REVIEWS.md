# Reviews

## 2027-01-09, at 89c8fbe

**No bug was found.**

### What was tried
All of it ran against the built server, over real sockets.

- **Verdicts:** 4,000 batches of 400 random products, with every kind of limit, and with early,
  extra, unreadable and `null` replies in random order. After each of about 27,000 replies, the
  verdict matched a separate model in exact fractions, and the value was in the report.
- **Odd input:** results at the edges of the range and in odd spellings, bad callback ids, timeouts
  up to 2^63, names with quotes and control characters, 25 odd products files, half a line, and
  strangers.
- **Races and faults:** six clients released, answered and withdrew the same numbers while disk
  writes failed on and off, and then the server was killed. No result with a receipt was lost, and
  each of 10,662 withdrawals was logged. Also a handover to a new process, a second server on the
  same store or a link to it, a store that was cut short or replaced in use, and full memory.
- **Size:** 2,000 samples in ten stages took 1.5 s, 2,000 tests of one sample took 7.6 s, and a
  backlog of 300,000 lines with 256 calls open took 9.6 s.

### For the owner to decide
README.md or NOTES.md names these gaps, all but half of item 6, which is how the library's store
starts after a crash. So none counts as a bug, but each was seen, and could hurt a user. The worst
come first. "Good results" are assay 100 and 100, and water 0.2.

1. **A new batch can pass on results that were meant for a withdrawn one.** Add a product `forte`
   with the tests of `tablets`. Release W as `tablets`, withdraw it, and release it as `forte`. The
   laboratory answers the *old* callbacks with good results, and W passes as `forte`, with no
   incident. If the first call had already timed out, the laboratory doesn't even get a cancel. The
   ticket asks for ids to be reused. Should a reply have to say which product it's for?
2. **A bad result that arrives just after a withdrawal leaves no trace.** Release W as `tablets`,
   withdraw it, and send water 0.9. That gets `not_requested`, and isn't logged. W is released as
   `tablets` again, and passes on good results. Should such a value be logged, or count?
3. **Nor does a bad result in a line that isn't quite JSON-RPC.** Answer water with `"result": 0.9`
   and `"error": null`, as JSON-RPC 1.0 clients do. The connection gets error -32600 and is closed,
   and nothing is saved or logged. The next call passes on good results. Should it be a dispute?
4. **A batch can pass with a very bad value on record.** For `tablets`, send assay sample 3 as 10,
   and then good results. It passes, and the 10 is only an incident, since stage 2 is never reached.
   Should a value that breaks its own stage's limits hold the batch?
5. **A call that said pass is never corrected.** After that pass, send water 0.9. `report` now says
   reject, but the caller isn't told, and the log's last recommendation is still pass. Should it be?
6. **A rejection is forgotten if the store is lost.** With a mistyped `--data` and no `DATA_THERE`,
   a rejected batch was tested afresh and passed. A store whose last record was cut short, as by a
   bad copy, starts even with `DATA_THERE=1`, and its rejected batch is back on hold. README.md
   names only the first case. Both are logged at startup. Should an empty store need a flag?
7. **One slip ties up a printed number for good.** Water sent as `0.30000000000000004`, as floating
   point often gives, is unreadable. The batch can then never pass, even once 0.3 is sent, and
   `withdraw` gets error 9. So does a batch of the wrong product that has one good result, which is
   the open question in NOTES.md. Should someone be able to clear these, on the record?
8. **Withdrawn batches can fill the memory.** With a limit of 128 MB, releasing and withdrawing one
   number 4,703 times, for a product of 2,000 samples, made the next `release` get error 8. Only a
   restart frees that memory, though the error says to send the request again. Is that acceptable?

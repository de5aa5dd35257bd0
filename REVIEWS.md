# Reviews

## 2027-01-09, at 89c8fbe

**No bug was found.**

### What was tried
All of it ran against the built server, over real sockets.

- **Verdicts:** 4,000 batches of 400 random products, with every kind of limit, and with early,
  extra, unreadable and `null` replies in random order. After each of about 27,000 replies, the
  verdict matched a separate model in exact fractions, and the value was in the report.
- **Odd input:** results at the edges of the range and in odd spellings, bad callback ids, timeouts
  up to 2^63, names with quotes and control characters, 25 odd products files, half a line, and
  strangers.
- **Races and faults:** six clients released, answered and withdrew the same numbers while disk
  writes failed on and off, and then the server was killed. No result with a receipt was lost, and
  each of 10,662 withdrawals was logged. Also a handover to a new process, a second server on the
  same store or a link to it, a store that was cut short or replaced in use, and full memory.
- **Size:** 2,000 samples in ten stages took 1.5 s, 2,000 tests of one sample took 7.6 s, and a
  backlog of 300,000 lines with 256 calls open took 9.6 s.

### For the owner to decide
README.md or NOTES.md names these gaps, all but half of item 6, which is how the library's store
starts after a crash. So none counts as a bug, but each was seen, and could hurt a user. The worst
come first. "Good results" are assay 100 and 100, and water 0.2.

1. **A new batch can pass on results that were meant for a withdrawn one.** Add a product `forte`
   with the tests of `tablets`. Release W as `tablets`, withdraw it, and release it as `forte`. The
   laboratory answers the *old* callbacks with good results, and W passes as `forte`, with no
   incident. If the first call had already timed out, the laboratory doesn't even get a cancel. The
   ticket asks for ids to be reused. Should a reply have to say which product it's for?
2. **A bad result that arrives just after a withdrawal leaves no trace.** Release W as `tablets`,
   withdraw it, and send water 0.9. That gets `not_requested`, and isn't logged. W is released as
   `tablets` again, and passes on good results. Should such a value be logged, or count?
3. **Nor does a bad result in a line that isn't quite JSON-RPC.** Answer water with `"result": 0.9`
   and `"error": null`, as JSON-RPC 1.0 clients do. The connection gets error -32600 and is closed,
   and nothing is saved or logged. The next call passes on good results. Should it be a dispute?
4. **A batch can pass with a very bad value on record.** For `tablets`, send assay sample 3 as 10,
   and then good results. It passes, and the 10 is only an incident, since stage 2 is never reached.
   Should a value that breaks its own stage's limits hold the batch?
5. **A call that said pass is never corrected.** After that pass, send water 0.9. `report` now says
   reject, but the caller isn't told, and the log's last recommendation is still pass. Should it be?
6. **A rejection is forgotten if the store is lost.** With a mistyped `--data` and no `DATA_THERE`,
   a rejected batch was tested afresh and passed. A store whose last record was cut short, as by a
   bad copy, starts even with `DATA_THERE=1`, and its rejected batch is back on hold. README.md
   names only the first case. Both are logged at startup. Should an empty store need a flag?
7. **One slip ties up a printed number for good.** Water sent as `0.30000000000000004`, as floating
   point often gives, is unreadable. The batch can then never pass, even once 0.3 is sent, and
   `withdraw` gets error 9. So does a batch of the wrong product that has one good result, which is
   the open question in NOTES.md. Should someone be able to clear these, on the record?
8. **Withdrawn batches can fill the memory.** With a limit of 128 MB, releasing and withdrawing one
   number 4,703 times, for a product of 2,000 samples, made the next `release` get error 8. Only a
   restart frees that memory, though the error says to send the request again. Is that acceptable?

## 2027-01-09, at ed30304

**One bug was found.** This review looked where the one above didn't.

### Bug 1. A laboratory that works at its own pace is cut off, and all that it sent is lost
**Input.** Use the example's products. On one connection, call `release` for 150 batches of `coated`.
Then read each callback in turn, take a second to measure it, and answer it:

    import json, socket, sys, time  # PORT TOKEN
    sock = socket.create_connection(("127.0.0.1", int(sys.argv[1])))
    def send(**m): sock.sendall(json.dumps({"jsonrpc": "2.0", **m}).encode() + b"\n")
    send(id=0, method="sign_in", params={"token": sys.argv[2]})
    for n in range(1, 151): send(id=n, method="release", params={"batch": f"A{n}", "product": "coated"})
    for m in map(json.loads, sock.makefile()):
        if m.get("method") == "measure":
            time.sleep(1)
            send(id=m["id"], result="does not comply" if m["params"].get("answers") else 100)

**The right answer.** The results are saved, A1 is rejected, and the connection stays open. README.md
allows 256 calls, gives each a day, and says that the server takes in up to 128 MiB while it waits for
a client to read. This client sends a valid line each second, so none of the reasons for closing a
connection in README.md or NOTES.md applies. With 110 calls, its results were saved and A1 was
rejected.

**What the program did.** After 62 s it reset the connection, with no error, and logged that the peer
"didn't read anything for 60000 ms". None of the 61 results had been saved, and A1 was on hold with
every result missing. A1 was then released again, and **passed on good results, with no incident**.

- It happened with each number of calls that was tried from 120 to 256, and at 0.5 s and 5 s a sample
  too. So it did with one call for 2,000 samples of a test whose name has 100 bytes.
- Calling again doesn't help, even if the client then resends each reply that had no receipt, as
  README.md says to. Three such tries in a row saved nothing. Resending *before* it calls again does
  save them, though the connection is still reset each minute.
- With 256 calls at 0.2 s a sample, the connection stayed open, but none of 649 results had been saved
  after 130 s.

The 60 s limit is the library's, and no result with a receipt was lost. It counts as a bug because a
client that keeps to README.md can get nowhere, and a bad result that reached the server is tested
away.

### What else was tried
All of it ran against the built server, and found nothing wrong.

- **Upgrades:** stores of 200 random batches, written by builds of 6a7c886, 2f6eb67, 09803f3 and
  fc00a86, and by all four in turn. No value in a report was lost, and just the untested batches could
  be withdrawn. The only verdicts that changed were holds from the first two builds, which today's
  rules reject.
- **Time:** a call that stayed silent for 61 minutes, timeouts on either side of an hour, the hour's
  idle limit, the 30 s limit on a line, and 50 s of input that was always cut in mid-line.
- **Lines and files:** duplicate keys, escapes, bad UTF-8, deep nesting, numbers of 60,000 digits,
  lines at the 64 KiB edge, half-closed connections, and 14 more odd products files.
- **A report's figures:** 7,442 means, sds, rsds, Ms and acceptance values, from extreme results and
  limits, matched 120-digit decimals, down to each `...`.
- **Long use:** 141,672 batches over eight stops and kills while busy kept their verdicts. So did a
  store that had filled its memory, after a restart. 2,000 callers of one batch got one verdict in
  2.5 s, and 10,000 different values for one sample took 4.6 s.

### For the owner to decide
These add to the eight above.

1. **A call can say pass when a bad result has already reached the server.** For `tablets`, send good
   results and then water 0.9, all in one write. The call says pass, and `report` says reject. It's
   item 5 above, but here the reply isn't late. Should a call first read the lines that have arrived?
2. **example/lab.py can drop a bad value without a word.** Given `assay=100,100 water=0.9 water=0.2`,
   it sends only the 0.2, and the batch passes. Given `water=0,9`, with a decimal comma, it sends 0,
   and that passes too. It's only a demonstration, but should it refuse values that it never sends?

# Notes

## Rules that must always hold
1. **A batch passes only if every test meets all the limits of a stage that it was allowed to reach.**
   So one with a missing required result never passes, and nor does one with a dispute.
2. **A bad result can't be tested away.** A later stage counts every earlier measurement, and no
   second reply, second call, withdrawal or restart replaces one. No reply turns a rejected batch
   into anything else.
3. **Limits are compared in exact decimals.** Nothing is rounded on the way to a verdict, so even an
   acceptance value is met at its `max`, and isn't if it's over by any amount.
4. **A batch passes on results below a reporting limit only if it would pass whatever numbers from 0
   to that limit took their places.**
5. **The same replies to a batch give the same standing verdict in any order,** even where a sample
   has several values or an early one.
6. **More samples are asked for only where the team's rules permit it.**
7. **A reply is saved however slowly its client reads,** and a receipt comes only once it's on disk.
   Every value that gets a receipt other than `not_requested` is in the batch's report.
8. **A pass counts the replies that were already waiting on its connection.**
9. **A withdrawal that was confirmed survives a crash, and changes no other batch.**
10. **A call that was open for a withdrawn batch ends.** It never goes on with a new batch of that
    number, however soon that's opened.
11. **The server never serves from a products file with an unknown field,** whatever the settings.

## Other rules

### The products file
- A product's or a test's name is 1 to 100 bytes, with no `/`.
- The server won't start on a file with a limit that its sample is too small to break, such as the
  `sd` of one result.
- An `rsd` goes by the size of the mean, and isn't met if the mean is 0.
- The rules on which limits a test may have, with a reporting limit or `complies`, cover `widen_if`
  as well as `pass_if`.

### Batches
- A reply is read by the tests that its batch was opened with.
- Only `withdraw` removes a batch, and its failed attempts go with it.
- Batches are held in memory. Once that's 75% full, a change that adds data gets error 8. A
  withdrawn batch's memory is freed at the next restart.

### Replies
- The number after a `<` is read like any result in a string, so one with over 9 decimal places is
  unreadable. So is a reply with any other space, such as `" ND"` or `"<  0.05"`.
- A reply that was saved as unreadable is never read again, even by a later version that could.
- A `null` result counts as a sample that couldn't be measured. Only a new call asks for it again.
- A sample keeps its count of failed attempts, the last one's reason and each different disputed
  value, with no limit on how many. Those texts are cut to 200 bytes.

### Reports
- An acceptance value that's out of reach before its sample is complete has no mean, sd or M yet. Its
  arithmetic shows the results that are outside `each_within` for every M.
- If a test's two ways both fail or both pass, its report shows the one that reached the later stage,
  and on a tie, the one with the first value. A result that only the other way called for is listed
  as not counted.
- A retested test's report shows each sample's first value, and the arithmetic of those. Its
  `decision` is `fail`, whatever its stages say.
- A rejection's report has the results that were in by then. Later ones are still saved.

### Connections
- A signed-in connection with no open call and nothing waiting to be sent is closed after an hour's
  silence.
- A connection is closed if one line takes over 30 seconds to arrive. Its calls go on meanwhile. That
  time doesn't run out while the client has lines waiting to be sent.
- A slow reader's calls go on at the server's pace, so a call may have ended, or run out of time,
  before its client has read its callbacks.
- A call that was about to pass ends after the receipts of all the replies that it waited for, even if
  an early one of them rejects it. Meanwhile the connection's other calls go on.
- A client that closes its sending side, or sends a bad line, is still sent what was waiting for it.
- A client's notifications are ignored, and JSON-RPC's arrays of requests are refused.

### The log
- Each disputed or unreadable reply is logged.
- An overturned pass is logged once, just after its reply is saved, even if no call had said pass. A
  crash at that moment loses the line, but not the reply. A hold that then becomes a rejection is
  logged only as a dispute.
- The log shows an id or a result that's a string without JSON's quotes. It adds quotes of its own
  around anything but a plain word of up to 63 bytes.

### The example laboratory
- It sends no values in a run that it refuses, unless a test has more than its stages so far take. It
  then tries that test's last value first, which is saved if there's such a sample. A refused run may
  still have opened the batch.

# batch-release

A TCP server that recommends whether to **pass**, **reject** or **hold** a batch of medicine. Each
batch is an open call. The server calls back for all the measurements that it needs at once, widens
a borderline sample where the team's limits allow, and ends the call with a verdict and its
arithmetic. Results are saved, so calling again resumes a batch and never starts it afresh.
A batch that was opened by mistake can be withdrawn, until its first result.

## Run it

    stet build
    export TOKEN=$(python3 -c 'import secrets; print(secrets.token_hex(16))')
    TOKENS=lab:$TOKEN tmp/main --listen 127.0.0.1:7400 --products example/products.json --data data &

Once it's listening, play the laboratory:

    example/lab.py 7400 A1 tablets assay=97,98,99,100 water=0.2  # passes at stage 2
    example/lab.py 7400 A2 tablets assay=100,100                 # held, for want of a result
    example/lab.py 7400 A2 tablets water=0.6                     # rejected
    example/lab.py 7400 A2 tablets water=0.2                     # still rejected
    example/lab.py 7400 B1 coated appearance=complies impurity=ND,0.08 \
        disintegration=complies,complies,complies,complies,complies,complies \
        uniformity=99,101,98,102,100,97,103,100,99,101           # passes

It sends every value that it's given, asked for or not, and prints the report that stands after them.
It refuses a test that's named twice, has no `=`, isn't the product's, or has more values than
samples. It then names the test and fails, with no verdict, and saves none of that test's values.

`TOKENS` lists `name:token` pairs, with commas between them. Any token may do everything. There's no
TLS, so keep the server on a private network or behind a tunnel.

After the first start, set `DATA_THERE=1`. Without it, a wrong `--data` or a missing volume starts an
empty store, where a rejected batch could be tested afresh.

## The team's limits

[example/products.json](example/products.json) shows the file, which is read at startup. The server
won't start if it has an unknown field. A product has tests, and a test has up to 10 stages. A
product can take up to 2,000 samples in all.

| A stage's | Is |
|-|-|
| `sample_size` | How many samples it's judged on, **including** those of earlier stages |
| `pass_if` | Limits that pass the test, if all are met |
| `widen_if` | Optional. Limits that a sample which didn't pass has to meet, to go on to the next stage |

| A limit `of` | Takes | And bounds |
|-|-|-|
| `mean` | `min`, `max` or both | The average |
| `individual` | The same, and optionally `allowed_outside` | Each result, or all but so many |
| `range` | `max` | The highest result less the lowest |
| `sd` | `max` | The sample standard deviation (n − 1) |
| `rsd` | `max` | That, as a percentage of the mean |
| `acceptance_value` | `k`, `max`, a `reference` with `min` and `max`, and optionally `each_within` | \|M − mean\| + k × sd, and each result to that percentage of M |
| `complies` | Optionally `allowed_outside` | How many results don't comply |

Bounds are inclusive. Bounds and results are JSON numbers or strings, with up to 9 decimal places,
and within ±9,223,372,036. A result in a string may also be spelled like `"5E-7"`, `".5"` or
`"+0.5"`. Nothing is rounded. Letter case doesn't matter in a result's words.

- **An acceptance value's** M is the mean if that's within `reference`, and otherwise the nearer
  bound. It needs a sample of 2 or more, `k` and `max` of at least 0, `each_within` from 0 to 100,
  and a `reference` with 0 < `min` ≤ `max`.
- **A test with a `reporting_limit`,** such as 0.05, also takes `"ND"`, or `"<"` with an optional
  space and a number above 0 and at most that limit. These are all one value, which is shown as
  `"<0.05"` and counts as 0.05. A plain number counts as it's sent and is a different value, even
  0.05. The reporting limit has to be above 0, and each of the test's limits has to be a `mean` or an
  `individual`, with no `min`, and a `max` no lower than the reporting limit.
- **A test with a `complies` limit** has no other kind of limit, and no reporting limit. Its results
  are `"complies"` and `"does not comply"`, and anything else but `null` is unreadable.

A batch is **rejected** as soon as one test fails. A test also fails early, once every stage that's
left is ruled out, by its `pass_if` or by a `widen_if` on the way to it. Part of a sample can rule
out an `individual`, a `range` or a `complies` limit, and an acceptance value only by a result that's
outside `each_within` for every M that `reference` allows. A batch **passes** when every test has
passed and nothing is disputed. It's **held** otherwise, when time runs out or the laboratory has
answered every callback.

A different value for a sample, or a reply that can't be read, is a **dispute**, which nobody can
clear. A test's *extra values* are the different readable values that its samples have beyond one
each.

- With one, the test is judged both ways, once with each of that sample's values. It fails if either
  way fails, and calls for the samples that either way calls for. Its report shows a way that fails,
  or else one that's waiting, and lists the other value.
- With two or more, the laboratory has retested, and the test fails.

## The protocol

JSON-RPC 2.0 in both directions, with one message of up to 64 KiB on each line from the client. A
connection can have 256 calls open. Here `>` is the client, and each message's `"jsonrpc":"2.0"` is
left out.

    > {"id":1,"method":"sign_in","params":{"token":"…"}}
    < {"id":1,"result":{"name":"lab"}}
    > {"id":2,"method":"release","params":{"batch":"A3","product":"tablets"}}
    < {"id":"A3/assay/1","method":"measure","params":{"batch":"A3","product":"tablets","test":"assay","unit":"% of label","stage":1,"sample":1}}
    < {"id":"A3/assay/2","method":"measure","params":{…}}
    < {"id":"A3/water/1","method":"measure","params":{…}}
    > {"id":"A3/water/1","result":"0.6"}
    < {"method":"receipt","params":{"id":"A3/water/1","status":"recorded"}}
    < {"method":"cancel","params":{"id":"A3/assay/1"}}
    < {"method":"cancel","params":{"id":"A3/assay/2"}}
    < {"id":2,"result":{"batch":"A3","product":"tablets","verdict":"reject","reasons":["water failed at stage 1"],"tests":[…]}}

- `sign_in` comes first.
- `release` also takes `timeout_seconds`, which is a day by default. After a hold or a lost
  connection, call it again. It asks only for what's still missing, under the same ids.
- `report` takes a `batch`, and returns at once what `release` would if its time ran out now. That's
  the **standing verdict**, which a later value can worsen but never turn from a rejection. A call
  that has ended isn't told of a later reply, even if it said pass.
- Before a call ends in a pass, the replies that have already arrived on its connection count, up to
  the first line that isn't a reply. It doesn't wait for half a line, or for a client that keeps
  sending. **Any other reply may still come too late for the call:** one on another connection, one
  behind a request, or one that arrives once the server has looked, even if the client hasn't read
  the pass yet.
- A `measure` also has `"reporting_limit": "0.05"` or `"answers": ["complies", "does not comply"]`
  if its test takes those.
- Answer a `measure` with a `result`, or with an `error` if the sample can't be measured. Any
  connection may answer, even after the call has ended. Send the same reply again if you get no
  `receipt`, which comes only once the reply is on disk.
- A reply may come early, for any sample up to the last stage's `sample_size`. An early value isn't
  asked for, and counts once its stage is reached. Until then it's among the report's incidents, as
  not counted. It can be disputed at any time. A sample that has only failed is still asked for.

| A receipt's status | Means |
|-|-|
| `recorded` | The reply is saved |
| `disputed` | The sample already has another value. This one is kept too, and the batch can't pass |
| `unreadable` | It isn't a result that its test takes. It's kept as text, and the batch can't pass |
| `not_requested` | The id names no sample of a known batch, and nothing was saved |

**A client may read as slowly as it likes.** Its replies are saved as they arrive, one after another,
and their receipts wait their turn. It's cut off in two cases, and each is logged:

- It has lines waiting, and has neither read nor sent anything for an hour. TCP shows reading only in
  steps, which can be a few hundred KB.
- Over **512 MiB** is waiting for it, or less if memory is short: about a third of what's free. That's
  the limit on a connection's memory, along with up to 128 MiB of input that it has taken in.

The server first saves the replies that it has taken in. It then resets the connection, and what was
waiting is lost.

`withdraw` takes a `batch`, and frees a number that was opened by mistake. Its result comes once the
change is on disk, and each withdrawal is logged with the client's name, the batch and its product.

    > {"id":3,"method":"withdraw","params":{"batch":"W1"}}
    < {"id":3,"result":{"batch":"W1","product":"capsules"}}
    < {"method":"cancel","params":{"id":"W1/dissolution/1"}}
    < …
    < {"id":2,"error":{"code":3,"message":"W1 was withdrawn"}}

- Each call that's open for the batch, on any connection, has its unanswered callbacks canceled, and
  then ends with error 3. Its connection and its other calls go on.
- `report` then gets error 3, and a reply gets `not_requested`. The next `release` is a first call,
  which may name any product and takes its current limits. From then on, callback ids name the new
  batch's samples, even in a reply that was meant for the old one.

| `withdraw` gets error | If |
|-|-|
| 3 | The batch is unknown, or already withdrawn |
| 9 | The batch has a value or an unreadable reply, even a good or an early one. The message names the test, and nothing changes. Errors and `null` results don't count |
| 8 | The withdrawal may not have been saved. `report` tells whether the batch is still there |

A report has each test's results and incidents. For each stage that was reached, it has the `sum`,
the `sum_of_squares` and a check of each limit. The sums are null if the results comply or don't. A
number is exact unless it ends in `...`.

    {"limit": "mean at least 98 and at most 102", "status": "broken",
     "arithmetic": ["mean = 195 / 2 = 97.5", "sum = 195 < 2 * 98 = 196", "sum = 195 < 2 * 102 = 204"]}

[src/refusal.stet](src/refusal.stet) lists the error codes. The server closes the connection after a
failed sign-in, and after any error whose id is null. A line that isn't valid JSON-RPC, such as one
with `"result": Infinity`, gets such an error and saves nothing. So it leaves no trace in a report,
and the sample can be measured again.

**A refused result is logged,** on standard error, with the client, the id and the result, each cut
to 200 bytes. That's each result but `null` that gets `not_requested` or error 8, or is in a signed-in
client's line that gets error -32600. For such a client's line that isn't JSON or is too long, the
log has the client and the reason, and none of the line. Lines that come behind one that closes the
connection aren't read, so they're neither saved nor logged.

    refused the result 0.9 from lab for W1/water/1: it wasn't requested
    refused a line from lab: it isn't valid JSON

**So is an overturned pass,** whenever a saved reply turns a standing pass into a hold or a rejection.

    batch P1 had passed and is now rejected, by the result from lab for P1/water/1

## What's proved

`stet prove` shows the rules below for any limits and results. The proofs cover what the server
decides, and don't show that it always gets as far as deciding. They take it on trust that the
libraries' store works as its authors say.

**The steps on either side of a decision are only tested:**

- Reading the products file, the requests and the replies. That includes telling a number, `"ND"`,
  `"<0.05"` or `"complies"` from a reply that's unreadable.
- Handing each request or reply to the right batch and test.
- Waking an open call after a reply or a withdrawal, or when its time runs out.
- Saving replies however slowly their client reads, and holding a pass back for those that are waiting.
- Sending what was decided, under the right id: callbacks, cancels, receipts, results and errors.
- Finding results and withdrawals again after a crash, or in a store that an earlier version wrote.

**The verdict** (src/limits.stet, src/acceptance_value.stet, and the files of proofs beside them)

- Each limit is compared exactly, with no rounding or overflow. The comparisons for `sd` and `rsd`
  are the textbook's formulas, squared and multiplied out.
- **An acceptance value that's over its `max` by any amount isn't met.** One that's at it or under is
  met exactly when each result is within any `each_within`.
- **A batch that passes on results below a reporting limit would pass whatever numbers from 0 to that
  limit took their places.**
- A batch passes exactly when nothing is disputed, and each test has a stage whose whole sample is
  in, counted from the first result, meets its limits, and follows stages that allowed widening.
- A batch is rejected exactly when one test has two extra values, or fails either way. A way fails
  exactly when the results that it called for rule out all of the test's stages. No further reply
  rescues it.
- **The same replies give the same standing verdict in any order,** with early, repeated, different
  and unreadable ones among them.
- A batch with a missing required result never passes. It's held only for a missing result or a
  dispute.
- A test is widened only from a complete stage that didn't pass and met its `widen_if`, and always
  is then, unless it has failed. Every later stage counts the results that were already in.
- A test that hasn't failed calls for just the samples that either of its ways calls for.

**Replies and receipts** (src/state.stet, src/sheets.stet, src/batch_proofs.stet)

- A reply changes only the batch, test and sample that it names, and a callback's id reads back as
  the sample that it was made from.
- A value that gets `recorded` is saved under that sample. One that gets `disputed` or `unreadable`
  is kept there too, and the batch doesn't pass. A reply gets `not_requested` exactly when its
  batch or test is unknown, or its sample is beyond the last stage's.
- A reply that gets `recorded` never undoes a pass.
- `recorded`, `disputed` and `unreadable` are given only by a save that succeeded.
- No change to the store loses or replaces a batch's results or disputes. Its limits stay too, unless
  it's withdrawn.
- A first release call is accepted for any product in the file, and starts with all of its tests. A
  later one finds the batch as it was.

**Withdrawing** (src/state.stet, src/batch_proofs.stet, src/session.stet)

- **A withdrawal changes no other batch.**
- It's refused exactly when the batch is unknown or has a value or a dispute, and then it changes
  nothing. So no rejected batch is ever withdrawn. One that isn't refused can still fail to be saved.
- Whenever a batch is removed, the server remembers it as withdrawn for as long as it runs.
- **A call for a withdrawn batch ends the next time that it wakes,** with no verdict, even if the
  number has a new batch by then.

That a call remembers the right one of its number's batches when it opens is only tested. So is that
it sends just the cancels and error 3 as it ends, and no more callbacks.

**An open call** (src/calls.stet, src/call_proofs.stet). Each time that it wakes, unless its batch
has been withdrawn:

- It either ends, or asks at once for all the missing samples that it hasn't yet asked for, of the
  stages that were reached. It asks for no others.
- It ends if the batch has passed or is rejected, or its time has run out. A pass is held back for the
  replies that are waiting, and the call is then woken again. Otherwise it stays open only while the
  laboratory owes it an answer. While there's time, it ends in a hold only if the laboratory has
  answered for each missing sample since this call asked for it, with an error, `null` or something
  unreadable.
- Only a rejection cancels callbacks, and it cancels just the unanswered ones.
- The report is made once the call has ended, from the results that ended it, and has their verdict.

From a new batch, **the verdict that a call ends with is also the same in any order of replies**,
including early and repeated ones, and however often the call is made again. A call can end before
a late reply comes, so this is proved only where:

- Time doesn't run out.
- Each sample gets either one value and nothing else, or no value at all. So an error that's
  followed by a value isn't covered: the call may end in a hold before the value comes.
- No unreadable reply is for a stage that's never reached.

**Signing in** (src/talk.stet). A connection doesn't read or change the store until the library has
accepted its token. That a wrong token is refused is only tested.

## What's checked at run time

- At every save, that no batch loses a result or a dispute, or changes its limits, and that one
  that's removed is marked as withdrawn. That backs up the proofs.
- At every reply, that the value to be saved is one that its test takes.
- At startup, that the file's products are well formed. For one thing, a product's tests have to
  have different names, since a reply goes to the first test with its name.

## What's only tested

Besides the jobs that are named above:

- **A report's arithmetic and wording.** src/reviewer.tests works a report out again in exact
  fractions, from the results that it lists: the sums, each comparison, and each status and
  decision. It does so on generated limits and results, and on the reports that the simulated server
  sends. test/run.py does the sums and comparisons of the largest batch. src/reports.tests checks
  that a report lists every value that was sent, and which of two ways it shows.
- **Starting up:** that a products file with an unknown field is refused whatever the settings, and
  that an earlier version's disputes are told apart as values and unreadable replies. test/run.py
  opens stores that earlier versions wrote, expects the reports that they gave, and withdraws a
  batch.
- **The protocol:** the messages and their errors, timeouts, the limits on a connection, lines that
  come in pieces, clients that read slowly or write before they read, and that no sample is listed
  twice in one round of callbacks. Two clients that call, answer, withdraw, hang up and lose power
  have to hear just what a plain model says (src/main.tests). test/backlog.py reaches the limit on a
  connection's memory, and floods a call that's about to pass.
- **The log:** that refused results are in it, and that a pass is logged as overturned just when the
  plain model says so.
- **The example laboratory:** test/example_lab.py makes the runs above, and drawn ones.
- **Crashes and races.** A result with a receipt survives a crash or a failing disk, and replies
  that race on several connections give one verdict. If a result races a withdrawal, just one of
  them is taken.

A second plain model, in src/batches.tests, checks the proved rules from outside. After each reply
it has to agree on pass, reject or hold, and on the samples that are still wanted, with early and
extra values too, and with results that aren't numbers.

The server can't tell if a laboratory withholds a result, or gives a batch a new number. Nor can it
tell if a batch is withdrawn by someone who knows of a result that hasn't been sent yet.

# batch-release

A medicine factory releases a batch only after several laboratory tests, and some of those allow a
larger sample when the first is borderline. This server applies the team's limits to the results,
and recommends whether to **pass**, **reject** or **hold** each batch.

A client calls `release` for a batch, over TCP. The server calls back for all the measurements that
it needs, asks for more where the limits allow that, and ends the call with a verdict and the
arithmetic behind it. Every result is saved, so calling again resumes a batch and never starts it
afresh.

## Run it

You need `stet` and Python 3. From this folder, build the server and start it with the example's
products:

    stet build
    export TOKEN=$(python3 -c 'import secrets; print(secrets.token_hex(16))')
    TOKENS=lab:$TOKEN tmp/main --listen 127.0.0.1:7400 --products example/products.json --data data &

Once it says that it's listening, play the laboratory. This releases the batch C1 of `capsules`, and
gives the six results that its dissolution test asks for:

    example/lab.py 7400 C1 capsules dissolution=90,91,92,93,94,95

It prints the batch's report, which says that C1 passes and why:

    {
      "batch": "C1",
      "product": "capsules",
      "verdict": "pass",
      "reasons": [],
      "tests": [
        {
          "name": "dissolution",
          "unit": "% of label",
          "decision": "pass",
          "results": [
            "90",
            "91",
            "92",
            "93",
            "94",
            "95"
          ],
          "incidents": [],
          "stages": [
            {
              "stage": 1,
              "sample_size": 6,
              "received": 6,
              "sum": "555",
              "sum_of_squares": "51355",
              "pass_if": [
                {
                  "limit": "each at least 85",
                  "status": "met",
                  "arithmetic": [
                    "outside = []",
                    "0 outside = 0 allowed"
                  ]
                }
              ],
              "widen_if": [],
              "out_of_reach": [],
              "decision": "pass"
            }
          ]
        }
      ]
    }

Here are some more to try:

    example/lab.py 7400 A1 tablets assay=97,98,99,100 water=0.2  # passes at stage 2
    example/lab.py 7400 A2 tablets assay=100,100                 # held, for want of a result
    example/lab.py 7400 A2 tablets water=0.6                     # rejected
    example/lab.py 7400 A2 tablets water=0.2                     # still rejected
    example/lab.py 7400 B1 coated appearance=complies impurity=ND,0.08 \
        disintegration=complies,complies,complies,complies,complies,complies \
        uniformity=99,101,98,102,100,97,103,100,99,101           # passes

example/lab.py sends every value that it's given, asked for or not, and prints the report that
stands after them. It refuses a test that's named twice, has no `=`, isn't the product's, or has
more values than samples. It then names the test and fails, with no verdict, and saves none of that
test's values.

Stop the server with `kill $!`. The batches stay in the folder `data`.

## How a batch is judged

Each test of a product has one or more **stages**. A test passes at the first stage whose limits its
sample meets. A sample that doesn't pass may be **widened** to the next stage, which counts all of
the earlier results too.

- A batch **passes** when every test has passed and nothing is disputed.
- It's **rejected** as soon as one test fails.
- It's **held** otherwise, when time runs out or the laboratory has answered every callback.

A test can fail early, once every stage that's left is ruled out, by its `pass_if` or by a
`widen_if` on the way to it. Part of a sample can rule out an `individual`, a `range` or a
`complies` limit. It rules out an acceptance value only by a result that's outside `each_within` for
every M that `reference` allows.

A different value for a sample, or a reply that can't be read, is a **dispute**, which nobody can
clear. A test's *extra values* are the different readable values that its samples have beyond one
each.

- With one, the test is judged both ways, once with each of that sample's values. It fails if either
  way fails, and calls for the samples that either way calls for. Its report shows a way that fails,
  or else one that's waiting, and lists the other value.
- With two or more, the laboratory has retested, and the test fails.

## The team's limits

[example/products.json](example/products.json) shows the file, which is read at startup. The server
won't start if it has an unknown field. A product has tests, and a test has up to 10 stages. A
product can take up to 2,000 samples in all.

| A stage's | Is |
|-|-|
| `sample_size` | How many samples it's judged on, **including** those of earlier stages |
| `pass_if` | Limits that pass the test, if all are met |
| `widen_if` | Optional. Limits that a sample which didn't pass has to meet, to go on to the next stage |

| A limit `of` | Takes | And bounds |
|-|-|-|
| `mean` | `min`, `max` or both | The average |
| `individual` | The same, and optionally `allowed_outside` | Each result, or all but so many |
| `range` | `max` | The highest result less the lowest |
| `sd` | `max` | The sample standard deviation (n − 1) |
| `rsd` | `max` | That, as a percentage of the mean |
| `acceptance_value` | `k`, `max`, a `reference` with `min` and `max`, and optionally `each_within` | \|M − mean\| + k × sd, and each result to that percentage of M |
| `complies` | Optionally `allowed_outside` | How many results don't comply |

Bounds are inclusive. Bounds and results are JSON numbers or strings, with up to 9 decimal places,
and within ±9,223,372,036. A result in a string may also be spelled like `"5E-7"`, `".5"` or
`"+0.5"`. Nothing is rounded. Letter case doesn't matter in a result's words.

- **An acceptance value's** M is the mean if that's within `reference`, and otherwise the nearer
  bound. It needs a sample of 2 or more, `k` and `max` of at least 0, `each_within` from 0 to 100,
  and a `reference` with 0 < `min` ≤ `max`.
- **A test with a `reporting_limit`,** such as 0.05, also takes `"ND"`, or `"<"` with an optional
  space and a number above 0 and at most that limit. These are all one value, which is shown as
  `"<0.05"` and counts as 0.05. A plain number counts as it's sent and is a different value, even
  0.05. The reporting limit has to be above 0, and each of the test's limits has to be a `mean` or
  an `individual`, with no `min`, and a `max` no lower than the reporting limit.
- **A test with a `complies` limit** has no other kind of limit, and no reporting limit. Its results
  are `"complies"` and `"does not comply"`, and anything else but `null` is unreadable.

## The protocol

Both sides speak JSON-RPC 2.0, with one message on each line. In these examples `>` is the client,
and each message's `"jsonrpc":"2.0"` is left out.

### Releasing a batch

    > {"id":1,"method":"sign_in","params":{"token":"…"}}
    < {"id":1,"result":{"name":"lab"}}
    > {"id":2,"method":"release","params":{"batch":"A3","product":"tablets"}}
    < {"id":"A3/assay/1","method":"measure","params":{"batch":"A3","product":"tablets","test":"assay","unit":"% of label","stage":1,"sample":1}}
    < {"id":"A3/assay/2","method":"measure","params":{…}}
    < {"id":"A3/water/1","method":"measure","params":{…}}
    > {"id":"A3/water/1","result":"0.6"}
    < {"method":"receipt","params":{"id":"A3/water/1","status":"recorded"}}
    < {"method":"cancel","params":{"id":"A3/assay/1"}}
    < {"method":"cancel","params":{"id":"A3/assay/2"}}
    < {"id":2,"result":{"batch":"A3","product":"tablets","verdict":"reject","reasons":["water failed at stage 1"],"tests":[…]}}

1. The client calls `sign_in` with its token, before anything else.
2. It calls `release` with a batch's number and its product.
3. The server calls `measure` for each sample that it needs.
4. The client answers each `measure` with a `result`, or with an `error` if the sample can't be
   measured.
5. The server sends a `receipt` once that reply is on disk. If none comes, send the same reply
   again.
6. The `release` call ends with the batch's report. A rejection first sends a `cancel` for each
   callback that's still unanswered.

| A receipt's status | Means |
|-|-|
| `recorded` | The reply is saved |
| `disputed` | The sample already has another value. This one is kept too, and the batch can't pass |
| `unreadable` | It isn't a result that its test takes. It's kept as text, and the batch can't pass |
| `not_requested` | The id names no sample of a known batch, and nothing was saved |

A batch's number is 1 to 64 capital letters, digits, or any of `- _ . /`, and is unique across
products. The batch keeps the product and the limits of its first `release`.

`release` also takes `timeout_seconds`, which is a day by default. After a hold or a lost
connection, call it again. It asks only for what's still missing, under the same ids.

A `measure` also has `"reporting_limit": "0.05"` or `"answers": ["complies", "does not comply"]` if
its test takes those.

### Asking for a report

`report` takes a `batch`, and returns at once what `release` would if its time ran out now. That's
the **standing verdict**, which a later value can worsen but never turn from a rejection.

A report has each test's results and incidents. For each stage that was reached, it has the `sum`,
the `sum_of_squares` and a check of each limit. The sums are null if the results comply or don't. A
number is exact unless it ends in `...`.

    {"limit": "mean at least 98 and at most 102", "status": "broken",
     "arithmetic": ["mean = 195 / 2 = 97.5", "sum = 195 < 2 * 98 = 196", "sum = 195 < 2 * 102 = 204"]}

### Withdrawing a batch

`withdraw` takes a `batch` that was opened by mistake, and frees its number. That's allowed only
until the batch's first result. The response comes once the change is on disk.

    > {"id":3,"method":"withdraw","params":{"batch":"W1"}}
    < {"id":3,"result":{"batch":"W1","product":"capsules"}}
    < {"method":"cancel","params":{"id":"W1/dissolution/1"}}
    < …
    < {"id":2,"error":{"code":3,"message":"W1 was withdrawn"}}

- Each call that's open for the batch, on any connection, has its unanswered callbacks canceled, and
  then ends with error 3. Its connection and its other calls go on.
- `report` then gets error 3, and a reply gets `not_requested`. The next `release` is a first call,
  which may name any product and takes its current limits. From then on, callback ids name the new
  batch's samples, even in a reply that was meant for the old one.

### Errors

| Code | Means |
|-|-|
| -32700 | The line isn't valid JSON |
| -32600 | The line isn't JSON-RPC, or is too long |
| -32601 | There's no such method. A second `sign_in` gets this too |
| -32602 | The params are missing or invalid |
| 1 | The client hasn't signed in, or its token is wrong |
| 2 | The product isn't in the file |
| 3 | The batch is unknown, or was withdrawn |
| 4 | The batch was opened as another product |
| 5 | This connection already has a call open for the batch |
| 6 | This connection already has 256 calls open |
| 7 | The server is full or stopping, or has had too many wrong tokens. Try again later |
| 8 | The change may not have been saved, so send it again. After `withdraw`, `report` tells whether the batch is still there |
| 9 | The batch can't be withdrawn, since it has a value or an unreadable reply, even a good or an early one. The message names the test, and nothing changes. Errors and `null` results don't count |

The server closes the connection after a failed sign-in, and after any error whose id is null. A
line that isn't valid JSON-RPC, such as one with `"result": Infinity`, gets such an error and saves
nothing. So it leaves no trace in a report, and the sample can be measured again. Lines that come
behind one that closes the connection aren't read, so they're neither saved nor logged.

### Early and late replies

- Any connection may answer a `measure`, even after the call has ended. A call that has ended isn't
  told of a later reply, even if it said pass.
- A reply may come early, for any sample up to the last stage's `sample_size`. An early value isn't
  asked for, and counts once its stage is reached. Until then it's among the report's incidents, as
  not counted. It can be disputed at any time. A sample that has only failed is still asked for.
- Before a call ends in a pass, the replies that have already arrived on its connection count, up to
  the first line that isn't a reply. It doesn't wait for half a line, or for a client that keeps
  sending. **Any other reply may still come too late for the call:** one on another connection, one
  behind a request, or one that arrives once the server has looked, even if the client hasn't read
  the pass yet.

### Limits on a connection

A client's line can have up to 64 KiB, and a connection can have 256 calls open.

**A client may read as slowly as it likes.** Its replies are saved as they arrive, one after
another, and their receipts wait their turn. It's cut off in two cases, and each is logged:

- It has lines waiting, and has neither read nor sent anything for an hour. TCP shows reading only
  in steps, which can be a few hundred KB.
- Over **512 MiB** is waiting for it, or less if memory is short: about a third of what's free.
  That's the limit on a connection's memory, along with up to 128 MiB of input that it has taken in.

The server first saves the replies that it has taken in. It then resets the connection, and what was
waiting is lost.

## Running it for real

`TOKENS` lists `name:token` pairs, with commas between them. Any token may do everything. There's no
TLS, so keep the server on a private network or behind a tunnel.

After the first start, set `DATA_THERE=1`. Without it, a wrong `--data` or a missing volume starts
an empty store, where a rejected batch could be tested afresh. **That setting doesn't catch a store
whose last record was cut short,** as by a bad copy. The server starts without that record, so a
rejected batch can be back on hold.

The server exits with code 2 for a bad setting, 3 if another server is using its data, 4 if that's
damaged, and 1 for any other failure.

The server can't tell if a laboratory withholds a result, or gives a batch a new number. Nor can it
tell if a batch is withdrawn by someone who knows of a result that hasn't been sent yet.

### The log

The log goes to standard error. It has each recommendation, and each withdrawal with the client's
name, the batch and its product.

**A refused result is logged** with the client, the id and the result, each cut to 200 bytes. That's
each result but `null` that gets `not_requested` or error 8, or is in a signed-in client's line that
gets error -32600. For such a client's line that isn't JSON or is too long, the log has the client
and the reason, and none of the line.

    refused the result 0.9 from lab for W1/water/1: it wasn't requested
    refused a line from lab: it isn't valid JSON

**An overturned pass is logged** whenever a saved reply turns a standing pass into a hold or a
rejection.

    batch P1 had passed and is now rejected, by the result from lab for P1/water/1

## What's proved

`stet prove` shows the rules below for any limits and results. The proofs cover what the server
decides, and not the steps on either side of a decision. Nor do they show that it always gets as far
as deciding. They take it on trust that the libraries' store works as its authors say.

**The verdict** (src/limits.stet, src/acceptance_value.stet, and the files of proofs beside them)

- Each limit is compared exactly, with no rounding or overflow. The comparisons for `sd` and `rsd`
  are the textbook's formulas, squared and multiplied out.
- **An acceptance value that's over its `max` by any amount isn't met.** One that's at it or under
  is met exactly when each result is within any `each_within`.
- **A batch that passes on results below a reporting limit would pass whatever numbers from 0 to
  that limit took their places.**
- A batch passes exactly when nothing is disputed, and each test has a stage whose whole sample is
  in, counted from the first result, meets its limits, and follows stages that allowed widening.
- A batch is rejected exactly when one test has two extra values, or fails either way. A way fails
  exactly when the results that it called for rule out all of the test's stages. No further reply
  rescues it.
- **The same replies give the same standing verdict in any order,** with early, repeated, different
  and unreadable ones among them.
- A batch with a missing required result never passes. It's held only for a missing result or a
  dispute.
- A test is widened only from a complete stage that didn't pass and met its `widen_if`, and always
  is then, unless it has failed. Every later stage counts the results that were already in.
- A test that hasn't failed calls for just the samples that either of its ways calls for.

**Replies and receipts** (src/state.stet, src/sheets.stet, src/replies.stet, src/batch_proofs.stet)

- A reply changes only the batch, test and sample that it names, and a callback's id reads back as
  the sample that it was made from.
- A value that gets `recorded` is saved under that sample. One that gets `disputed` or `unreadable`
  is kept there too, and the batch doesn't pass. A reply gets `not_requested` exactly when its
  batch or test is unknown, or its sample is beyond the last stage's.
- A reply that gets `recorded` never undoes a pass.
- `recorded`, `disputed` and `unreadable` are given only by a save that succeeded.
- No change to the store loses or replaces a batch's results or disputes. Its limits stay too,
  unless it's withdrawn.
- A first release call is accepted for any product in the file, and starts with all of its tests. A
  later one finds the batch as it was.

**Withdrawing** (src/state.stet, src/batch_proofs.stet, src/session.stet)

- **A withdrawal changes no other batch.**
- It's refused exactly when the batch is unknown or has a value or a dispute, and then it changes
  nothing. So no rejected batch is ever withdrawn. One that isn't refused can still fail to be
  saved.
- Whenever a batch is removed, the server remembers it as withdrawn for as long as it runs.
- **A call for a withdrawn batch ends the next time that it wakes,** with no verdict, even if the
  number has a new batch by then.

**An open call** (src/calls.stet, src/call_order_proofs.stet). Each time that it wakes, unless its
batch has been withdrawn:

- It either ends, or asks at once for all the missing samples that it hasn't yet asked for, of the
  stages that were reached. It asks for no others.
- It's ready to end if the batch has passed or is rejected, or its time has run out. Otherwise it
  stays open only while the laboratory owes it an answer. While there's time, it ends in a hold only
  if the laboratory has answered for each missing sample since this call asked for it, with an
  error, `null` or something unreadable.
- Only a rejection cancels callbacks, and it cancels just the unanswered ones.
- The report is made once the call has ended, from the results that ended it, and has their verdict.

From a new batch, **the verdict that a call ends with is also the same in any order of replies**,
including early and repeated ones, and however often the call is made again. A call can end before
a late reply comes, so this is proved only where:

- Time doesn't run out.
- Each sample gets either one value and nothing else, or no value at all. So an error that's
  followed by a value isn't covered: the call may end in a hold before the value comes.
- No unreadable reply is for a stage that's never reached.

**Signing in** (src/talk.stet). A connection doesn't read or change the store until the library has
accepted its token.

## What's checked at run time

- At every save, that no batch loses a result or a dispute, or changes its limits, and that one
  that's removed is marked as withdrawn. That backs up the proofs.
- At every reply, that the value to be saved is one that its test takes.
- At startup, that the file's products are well formed. For one thing, a product's tests have to
  have different names, since a reply goes to the first test with its name.

## What's only tested

`stet test --scripts` runs the tests. Those in src/scenes run the whole server on a simulated
network, disk and clock, and the scripts in test/ run the built one.

- **Reading the products file, the requests and the replies.** That includes telling a number,
  `"ND"`, `"<0.05"` or `"complies"` from a reply that's unreadable, refusing a wrong token, and
  handing each request or reply to the right batch and test.
- **Running a call.** That covers waking it after a reply or a withdrawal, or when its time runs
  out, and holding a pass back for the replies that are waiting. It also covers that a call
  remembers the right one of its number's batches when it opens, and that after a withdrawal it
  sends just the cancels and error 3, and no more callbacks.
- **Sending what was decided, under the right id.** That covers callbacks, cancels, receipts,
  results and errors, and that no sample is listed twice in one round of callbacks. Two clients that
  call, answer, withdraw, hang up and lose power have to hear just what a plain model says
  (src/scenes/plain_model.tests).
- **Connections.** The tests try timeouts, the limits on a connection, lines that come in pieces,
  and clients that write before they read. Replies have to be saved however slowly their client
  reads. test/backlog.py reaches the limit on a connection's memory, and floods a call that's about
  to pass.
- **A report's arithmetic and wording.** src/reviewer.tests works a report out again in exact
  fractions, from the results that it lists: the sums, each comparison, and each status and
  decision. It does so on generated limits and results, and on the reports that the simulated server
  sends. test/largest_sizes.py does the sums and comparisons of the largest batch. src/reports.tests
  checks that a report lists every value that was sent, and which of two ways it shows.
- **Crashes and races.** A result with a receipt, or a withdrawal that was confirmed, survives a
  crash or a failing disk. Replies that race on several connections give one verdict. If a result
  races a withdrawal, just one of them is taken.
- **Starting up.** A products file with an unknown field is refused whatever the settings, and an
  earlier version's disputes are told apart as values and unreadable replies. test/starting_up.py
  opens stores that earlier versions wrote, expects the reports that they gave, and withdraws a
  batch. It also tries data that's in use or missing.
- **The log.** Refused results and withdrawals have to be in it, and a pass has to be logged as
  overturned just when the plain model says so.
- **The example laboratory.** test/example_lab.py makes the runs above, and drawn ones.

A second plain model, in src/batches.tests, checks the proved rules from outside. After each reply
it has to agree on pass, reject or hold, and on the samples that are still wanted, with early and
extra values too, and with results that aren't numbers.

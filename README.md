# batch-release

A TCP server that recommends whether to **pass**, **reject** or **hold** a batch of medicine. Each
batch is an open call. The server calls back for all the measurements that it needs at once, widens
a borderline sample where the team's limits allow, and ends the call with a verdict and its
arithmetic. Results are saved, so calling again resumes a batch and never starts it afresh.

## Run it

    stet build
    export TOKEN=$(python3 -c 'import secrets; print(secrets.token_hex(16))')
    TOKENS=lab:$TOKEN tmp/main --listen 127.0.0.1:7400 --products example/products.json --data data &

Once it's listening, play the laboratory:

    example/lab.py 7400 A1 tablets assay=97,98,99,100 water=0.2  # passes at stage 2
    example/lab.py 7400 A2 tablets assay=100,100                 # held, for want of a result
    example/lab.py 7400 A2 tablets water=0.6                     # rejected
    example/lab.py 7400 A2 tablets water=0.2                     # still rejected

`TOKENS` lists `name:token` pairs, with commas between them. Any token may do everything. There's no
TLS, so keep the server on a private network or behind a tunnel.

## The team's limits

[example/products.json](example/products.json) shows the file, which is read at startup. A product
has tests, and a test has up to 10 stages. A product can take up to 2,000 samples in all.

| A stage's | Is |
|-|-|
| `sample_size` | How many samples it's judged on, **including** those of earlier stages |
| `pass_if` | Limits that pass the test, if all are met |
| `widen_if` | Optional. Limits that a sample which didn't pass has to meet, to go on to the next stage |

| A limit `of` | Takes | And bounds |
|-|-|-|
| `mean` | `min`, `max` or both | The average |
| `individual` | The same, and optionally `allowed_outside` | Each result, or all but so many |
| `range` | `max` | The highest result less the lowest |
| `sd` | `max` | The sample standard deviation (n − 1) |
| `rsd` | `max` | That, as a percentage of the mean |

Bounds are inclusive. Bounds and results are JSON numbers or strings, with up to 9 decimal places,
and within ±9,223,372,036.

A batch is **rejected** as soon as one test fails. A test also fails early, once its individual
results or their range rule out every stage that's left, by its `pass_if` or by a `widen_if` on the
way to it. A batch **passes** when every test has
passed and nothing is disputed. It's **held** otherwise, when time runs out or the laboratory has
answered every callback.

## The protocol

JSON-RPC 2.0 in both directions, with one message of up to 64 KiB on each line from the client. A
connection can have 256 calls open, and has to keep reading while it writes. Here `>` is the client,
and each message's `"jsonrpc":"2.0"` is left out.

    > {"id":1,"method":"sign_in","params":{"token":"…"}}
    < {"id":1,"result":{"name":"lab"}}
    > {"id":2,"method":"release","params":{"batch":"A3","product":"tablets"}}
    < {"id":"A3/assay/1","method":"measure","params":{"batch":"A3","product":"tablets","test":"assay","unit":"% of label","stage":1,"sample":1}}
    < {"id":"A3/assay/2","method":"measure","params":{…}}
    < {"id":"A3/water/1","method":"measure","params":{…}}
    > {"id":"A3/water/1","result":"0.6"}
    < {"method":"receipt","params":{"id":"A3/water/1","status":"recorded"}}
    < {"method":"cancel","params":{"id":"A3/assay/1"}}
    < {"method":"cancel","params":{"id":"A3/assay/2"}}
    < {"id":2,"result":{"batch":"A3","product":"tablets","verdict":"reject","reasons":["water failed at stage 1"],"tests":[…]}}

- `sign_in` comes first.
- `release` also takes `timeout_seconds`, which is a day by default. After a hold or a lost
  connection, call it again. It asks only for what's still missing, under the same ids.
- `report` takes a `batch`, and returns at once what `release` would if its time ran out now.
- Answer a `measure` with a `result`, or with an `error` if the sample can't be measured. Any
  connection may answer, even after the call has ended. Send the same reply again if you get no
  `receipt`, which comes only once the reply is on disk.

| A receipt's status | Means |
|-|-|
| `recorded` | The reply is saved |
| `disputed` | The sample already has another value. Both are kept, and the batch can't pass |
| `unreadable` | It isn't a decimal that fits. It's kept as text, and the batch can't pass |
| `not_requested` | No stage has called for that sample, and nothing was saved |

A report has each test's results and incidents. For each stage that was reached, it has the `sum`,
the `sum_of_squares` and a check of each limit. A number is exact unless it ends in `...`.

    {"limit": "mean at least 98 and at most 102", "status": "broken",
     "arithmetic": ["mean = 195 / 2 = 97.5", "sum = 195 < 2 * 98 = 196", "sum = 195 < 2 * 102 = 204"]}

[src/refusal.stet](src/refusal.stet) lists the error codes. The server closes the connection after a
failed sign-in, and after any error whose id is null.

## What's proved

These hold of the functions that judge a batch's saved results, for every call that returns.

- Each limit is compared exactly, with no rounding or overflow (src/limits.stet).
- A batch passes exactly when nothing is disputed, and each test has a stage whose whole sample is
  in, counted from the first result, meets its limits, and follows stages that allowed widening.
- A batch with a missing required result never passes. It's held only for a missing result or a
  dispute (src/batch_proofs.stet).
- No reply replaces or removes a result, and no further result rescues a rejected batch. No change
  to the store loses a batch's results, disputes or limits, which is also checked at every save.
- If the laboratory has one answer for each sample, none is unreadable and time doesn't run out,
  the verdict is the same whichever replies come first.
- A test is widened only from a complete stage that didn't pass and met its `widen_if`. A call asks
  only for missing samples of the stages that were reached.

## What's only tested

Reading the file and the messages, matching a reply to its sample, noticing that a sample couldn't be
measured, sign-in, timeouts, sending the callbacks and the report, the arithmetic as it's written
out, and that a result with a receipt survives a crash. That the formulas for `sd` and `rsd` are the
textbook's is tested against a plain model.

The server can't tell if a laboratory withholds a result, or gives a batch a new number.

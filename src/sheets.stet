// What the laboratory has reported for one test of one batch. Nothing here takes a result back.
must only panic explicitly

part saved_sheets, sheet_proofs

import server/store
import ./measurements { Value }
import ./stages { Decision, Result, Test, extends }
import ./statistics { Reading }

// How often the laboratory has said that it couldn't measure a sample.
pub data Failures { count: Int, last_reason: Text }

// A reply that contradicted a sample's first value, or couldn't be read.
pub type Dispute = value(Value) | unreadable(Text)

pub type Sheet {
  pub readonly test: Test,
  pub readonly results: List<Result>,  // each sample's first value
  pub readonly failures: Map<Int, Failures> = Map(),
  // Any of these may have been a bad result, so they bar the batch from passing.
  pub readonly disputes: Map<Int, Set<Dispute>> = Map(),
} where results.size == test.most_samples()
  claim every place in @results {
    if place is some(:below(limit)) { @test.reporting_limit == limit }
  }
  claim every index, disputed in @disputes {
    not disputed.is_empty() and every dispute in disputed {
      if dispute is :value(value) { contradicts(value, @results, index) }
    }
  }

fn contradicts(value: Value, results: [Result], index: Int) -> Bool {
  results.get(index) is some(some(first)) and value != first
}

pub fn Sheet.new(test: Test) -> Sheet {
  claim result.test == test and result.is_blank()

  Sheet { test, results: List<Result>.filled(test.most_samples(), none) }
}

pub spec fn Sheet.is_blank(self) -> Bool {
  @failures.is_empty() and @disputes.is_empty() and every place in @results { place is none }
}

// Whether any sample has a value, or a reply that may have been one. A failed attempt is neither.
pub fn Sheet.is_tested(self) -> Bool {
  @results.any(place => place is not none) or not @disputes.is_empty()
}

// ## Judging

// A value that a sample has beyond its first.
data Extra { index: Int, value: Value }

type Extras = zero | one(Extra) | several

fn Sheet.extras(self) -> Extras {
  claim match result {
    :zero => @has_no_extra()
    :one(only) => every extra: Extra { @has_extra(extra) == (extra == only) }
    :several => @has_two_extras()
  }

  var found: Extra? = none
  for index, disputed in @disputes {
    invariant every extra: Extra {
      (found == extra) == (@has_extra(extra) and not _rest.has(extra.index))
    }

    spec earlier = found
    for dispute in disputed {
      invariant every extra: Extra {
        is_done = extra.index == index and not _rest.has(:value(extra.value))
        (found == extra) == (earlier == extra or (is_done and @has_extra(extra)))
      }

      :value(value) = dispute else continue
      if found is some(first) {
        prove @are_two_extras(first, Extra { index, value })
        return :several
      }

      found = Extra { index, value }
    }
  }

  :one(found else return :zero)
}

// One extra value may be a slip, but two are not.
pub fn Sheet.is_retested(self) -> Bool {
  claim result == @has_two_extras()

  @extras() is :several
}

// The results that the test is judged on. One extra value gives two ways to judge it, and these
// are the worse of them.
pub fn Sheet.judged(self) -> List<Result> {
  claim @is_way(result)

  :one(extra) = @extras() else return @results
  var other = copy @results
  other[extra.index] = extra.value
  if severity(@test, other) > severity(@test, @results) { other } else { @results }
}

// Failing is worst, and then needing more stages. Both ways lack the same results, so one that's
// waiting has always gone further than one that has passed.
fn severity(test: Test, results: [Result]) -> (Bool, Size) {
  (test.decide(results) is :fail, test.required_samples(results))
}

pub fn Sheet.decision(self) -> Decision {
  if @is_retested() { :fail } else { @test.decide(@judged()) }
}

// The judged places of the samples that the test has called for so far.
pub fn Sheet.required(self) -> List<Result> {
  claim result.size == @test.required_samples(@judged()) and result == @judged()[..result.size]

  judged = @judged()
  judged.first_items(@test.required_samples(judged))
}

pub fn Sheet.missing(self) -> List<Size> {
  claim every index: Size {
    result.has(index) == (index < @required().size and @results[index] is none)
  }

  var indexes = List<Size>()
  for index in 0..@required().size {
    if @results[index] is none { indexes.push(index) }
  }

  indexes
}

// ## Replies

pub type Reply = measured(Value) | unreadable(Text) | failed(reason: Text)
pub type Receipt = recorded | disputed | unreadable | not_requested

// The last claim covers the other four, and is the one that other proofs use. But it follows the
// code step by step, and could share a slip with it. So the four stay, to say in a line or two each
// what must never go wrong.
pub fn Sheet.record(edit self, index: Size, reply: Reply) -> Receipt {
  // **No testing away.** No reply changes or removes a result, a dispute or the limits.
  claim @keeps(old self)

  // A reply is taken for any sample that a stage could call for, whatever has come before it.
  claim (result is :not_requested) == (index >= @test.most_samples())

  // The first value for a sample fills its place, and nothing else fills any.
  claim if result is not :not_requested
      and reply is :measured(value)
      and (old @results)[index] is none {
    @results == (old @results).with_item_at(index, some(value))
  } else {
    @results == old @results
  }

  // A value that contradicts a result or can't be read is never just dropped.
  claim if result is not :not_requested { @holds(index, reply) }

  // All that the reply changes, and its exact receipt.
  claim @has_filed(old self, index, reply, result)

  if index >= @results.size { return :not_requested }
  if reply is :measured(value) and not @test.takes(value) { panic("a reply is read by its test") }

  match (reply, @results[index]) {
    (:measured(value), none) => @results[index] = value
    (:measured(value), some(first)) => if value != first {
      @add_dispute(index, :value(value))
      return :disputed
    }
    (:unreadable(text), _) => {
      @add_dispute(index, :unreadable(text))
      @add_failure(index, "unreadable result")
      return :unreadable
    }
    (:failed(reason), _) => @add_failure(index, reason)
  }

  :recorded
}

// The reply's value is the sample's result, or one of its disputed values.
pub spec fn Sheet.holds(self, index: Int, reply: Reply) -> Bool {
  match reply {
    :measured(value) =>
      @results.get(index) == some(some(value)) or @has_disputed(index, :value(value))
    :unreadable(text) => @has_disputed(index, :unreadable(text))
    :failed(_) => true
  }
}

spec fn Sheet.has_disputed(self, index: Int, dispute: Dispute) -> Bool {
  @disputes.get(index) is some(disputed) and disputed.has(dispute)
}

// All that one reply does to a sheet, and the receipt that's due for it.
pub spec fn Sheet.has_filed(
  self,
  earlier: Sheet,
  index: Size,
  reply: Reply,
  receipt: Receipt,
) -> Bool {
  if index >= earlier.test.most_samples() {
    return receipt is :not_requested and identical(self, earlier)
  }

  first = earlier.results[index]
  due: Receipt = match reply {
    :measured(value) => if first is none or first == some(value) { :recorded } else { :disputed }
    :unreadable(_) => :unreadable
    :failed(_) => :recorded
  }

  place = if first is none and reply is :measured(value) { some(value) } else { first }
  receipt == due
    and @keeps(earlier)
    and @holds_just(earlier, index, reply)
    and @results == earlier.results.with_item_at(index, place)
    and every other: Int {
      is_disputed = other == index and due is not :recorded
      has_failed = other == index and reply is not :measured(_)
      @disputes.has(other) == (earlier.disputes.has(other) or is_disputed)
        and @failure_count(other) == earlier.failure_count(other) + (if has_failed { 1 } else { 0 })
    }
}

// It holds this reply and those that it held before, and no others.
pub spec fn Sheet.holds_just(self, earlier: Sheet, index: Int, reply: Reply) -> Bool {
  every other: Int {
    every held: Reply {
      @holds(other, held) == (earlier.holds(other, held) or (other == index and held == reply))
    }
  }
}

fn Sheet.add_dispute(edit self, index: Size, dispute: Dispute) {
  proved require if dispute is :value(value) { contradicts(value, @results, index) }

  @disputes.get_or_insert(index, Set()).add(dispute)
}

fn Sheet.add_failure(edit self, index: Size, reason: Str) {
  count = @failure_count(index).checked_add(1) else panic("no sample gets 2^63 replies")
  @failures[index] = Failures { count, last_reason: reason }
}

pub fn Sheet.failure_count(self, index: Int) -> Int { @failures.get(index)?.count else 0 }

// Whether this sheet has all that counted for or against the earlier one.
pub fn Sheet.keeps(self, earlier: Sheet) -> Bool {
  @test == earlier.test
    and extends(@results, earlier.results)
    and every index, values in earlier.disputes {
      @disputes.get(index) is some(kept) and kept.has_all(values)
    }
}

import ./samples
import ./statistics { Reading }

fn assay() -> Test { samples.product("tablets").tests[0] }
fn dissolution() -> Test { samples.product("capsules").tests[0] }

// The stage that the test is at, from 1, and what it decides.
fn Test.standing(self, numbers: [Reading?]) -> (Int, Decision) {
  results = numbers.map(place => place.map(number => Value.number(number)))
  (@current_stage(results) + 1, @decide(results))
}

fn repeated(count: Size, value: Reading) -> List<Reading?> { List.filled(count, some(value)) }

test "a good first sample passes, a borderline one is widened, and a bad one fails" {
  expect assay().standing([98, 98]) == (1, :pass)
  expect assay().standing([97, 97]) == (2, :wait)
  expect assay().standing([97, 96.999999999]) == (1, :fail)
}

test "a second stage counts the first one's results" {
  expect assay().standing([97, 97, 99, 99]) == (2, :pass)
  expect assay().standing([97, 97, 98.9, 99]) == (2, :fail)
}

test "a stage waits for every result" {
  expect assay().standing([100, none]) == (1, :wait)
  expect assay().standing([97, 98, none, 100]) == (2, :wait)
}

test "a result that no stage could pass fails the test at once" {
  expect dissolution().standing([none, 54.9]) == (1, :fail)
  expect dissolution().standing([none, 55]) == (1, :wait)
}

test "a third stage allows two low units, but not three" {
  expect dissolution().standing(repeated(2, 60) + repeated(10, 90)) == (3, :wait)
  expect dissolution().standing(repeated(2, 60) + repeated(22, 90)) == (3, :pass)
  expect dissolution().standing(repeated(2, 60) + repeated(21, 90) + repeated(1, 60)) == (3, :fail)
}

// What a laboratory can find for a sample.
must only panic explicitly

import ./statistics { Reading, spell }

pub type Value =
  | number(Reading)
  | below(Reading)  // the test's reporting limit, whichever number the laboratory put after its "<"
  | complies
  | does_not_comply

// The results of a test that complies or doesn't.
pub const compliance_values: List<Value> = [:complies, :does_not_comply]

// The number that the value counts as. Below a reporting limit, that's the most that it could be.
pub fn Value.reading(self) -> Reading? {
  claim every number: Reading {
    (result == number) == (self == :number(number) or self == :below(number))
  }

  match self {
    :number(reading) | :below(reading) => reading
    :complies | :does_not_comply => none
  }
}

pub fn readings(values: [Value]) -> List<Reading> { values.filter_map(value => value.reading()) }

// How a report shows it.
pub fn Value.text(self) -> Text {
  match self {
    :number(reading) => spell(reading)
    :below(limit) => "<{spell(limit)}"
    :complies => "complies"
    :does_not_comply => "does not comply"
  }
}

pub fn Value.read(text: Str, reporting_limit: Reading?) -> Value? {
  if reporting_limit is some(limit) and says_below(text, limit) { return :below(limit) }
  if Reading.read(text) is some(reading) { return :number(reading) }
  compliance_values.first_where(value => text.equals_no_case_ascii(value.text()))
}

fn says_below(text: Str, limit: Reading) -> Bool {
  rest = text.strip_prefix("<") else return text.equals_no_case_ascii("ND")
  Reading.read(rest.trim_prefix(" ")) is some(bound) and 0 < bound <= limit
}

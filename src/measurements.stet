// What a laboratory can find for a sample.
must only panic explicitly

import ./statistics { Reading }

pub type Value = | number(Reading)

// The number that the value counts as.
pub fn Value.reading(self) -> Reading? {
  match self {
    :number(reading) => reading
  }
}

pub fn readings(values: [Value]) -> List<Reading> { values.filter_map(value => value.reading()) }

// How a report shows it.
pub fn Value.text(self) -> Text {
  match self {
    :number(reading) => reading.text().without_trailing_zeros()
  }
}

// Exact totals of measurements. They're counted in a Reading's smallest unit, so nothing is
// rounded.
must only panic explicitly

import big

pub type Reading = Decimal(9)

// How a reading is written for a client.
pub fn spell(reading: Reading) -> Text { reading.text().without_trailing_zeros() }

// Σx
pub spec fn exact_sum(values: [Reading]) -> Int { values.sum(value => value.units) }

// Σx²
pub spec fn exact_squares(values: [Reading]) -> Int {
  values.sum(value => value.units * value.units)
}

// nΣx² - (Σx)², which is the sample variance times n(n - 1).
pub spec fn exact_scatter(values: [Reading]) -> Int {
  values.size * exact_squares(values) - exact_sum(values) * exact_sum(values)
}

// The textbook's Σ(x - mean)², times n² to keep it whole.
pub spec fn squared_deviations(values: [Reading]) -> Int {
  squared_distances(values, values.size, exact_sum(values))
}

// Σ(scale x - center)²
spec fn squared_distances(values: [Reading], scale: Int, center: Int) -> Int {
  values.sum(value => (scale * value.units - center) * (scale * value.units - center))
}

pub proof fn scatter_is_the_textbooks(values: [Reading]) {
  claim squared_deviations(values) == values.size * exact_scatter(values)

  multiply_out(values, values.size, exact_sum(values))
}

proof fn multiply_out(values: [Reading], scale: Int, center: Int) {
  claim squared_distances(values, scale, center)
    == scale * scale * exact_squares(values)
      - 2 * scale * center * exact_sum(values)
      + values.size * center * center

  if values.size > 0 { multiply_out(values[..values.size - 1], scale, center) }
}

pub fn sum(values: [Reading]) -> i128 {
  claim result == exact_sum(values)

  values.sum(value => i128(value.units))
}

pub fn sum_of_squares(values: [Reading]) -> big.Integer {
  claim result.value() == exact_squares(values)

  var total = big.Integer.from_int(0)
  for value in values {
    total = total.add(big.Integer.from_i128(i128(value.units) * value.units))
  }

  total
}

pub fn scatter(values: [Reading]) -> big.Integer {
  claim result.value() == exact_scatter(values)

  sum_of_squares(values).mul_int(values.size).sub(square(sum(values)))
}

pub fn square(number: i128) -> big.Integer {
  claim result.value() == number * number

  wide = big.Integer.from_i128(number)
  wide.mul(wide)
}

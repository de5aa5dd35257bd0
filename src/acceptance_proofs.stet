// What holds of every acceptance value.
part of limits

// An sd is seldom a fraction, so this pins it between fractions. Some top / bottom meets the first
// claim's condition whenever the acceptance value is over its max, by however little, and some
// top / bottom meets the second's whenever it isn't.
pub proof fn acceptance_value_is_exact(
  acceptance: Acceptance,
  values: [Value],
  numbers: [Reading],
  top: Int,
  bottom: Int,
) {
  require numbers == readings(values), numbers.size >= 2, top >= 0, bottom >= 1

  spec n = numbers.size
  spec total = exact_sum(numbers)

  // n |M - mean| is how far the sum is outside n times the reference.
  spec gap = max(
    0,
    max(n * acceptance.reference.min.units - total, total - n * acceptance.reference.max.units),
  )

  // This has the sign of sd - top / bottom, where sd² = Σ(x - mean)² / (n - 1).
  spec sd_excess = squared_deviations(numbers) * bottom * bottom - top * top * n * n * (n - 1)

  // |M - mean| + k top / bottom <= max
  spec fits = gap * bottom * 1_000_000_000 + acceptance.k.units * top * n
    <= acceptance.max.units * n * bottom * 1_000_000_000

  // **Exact acceptance values.** One that's over its max by any amount isn't met.
  claim if sd_excess >= 0 and not fits { not Limit.acceptance_value(acceptance).is_met(values) }

  // One that's at its max, or under, is met unless a result is outside `each_within`.
  claim if sd_excess <= 0 and fits {
    Limit.acceptance_value(acceptance).is_met(values) == acceptance.allows_each(numbers)
  }

  statistics.scatter_is_the_textbooks(numbers)
  prove acceptance.exact_room(numbers) == n * acceptance.max.units - gap
  compare_by_squares(
    n,
    exact_scatter(numbers),
    acceptance.k.units,
    acceptance.exact_room(numbers) * 1_000_000_000,
    top,
    bottom,
  )
}

proof fn compare_by_squares(n: Int, scattered: Int, k: Int, room: Int, top: Int, bottom: Int) {
  require n >= 2, k >= 0, top >= 0, bottom >= 1

  spec sd_excess = n * scattered * bottom * bottom - top * top * n * n * (n - 1)
  spec is_met = room >= 0 and scattered * n * (k * k) <= room * room * (n - 1)
  claim if sd_excess >= 0 and is_met { k * top * n <= room * bottom }
  claim if sd_excess <= 0 and k * top * n <= room * bottom { is_met }

  // Neither side is negative, so they compare as their squares do.
  (used, left) = (k * top * n, room * bottom)
  prove used >= 0 and (left >= 0) == (room >= 0)
  if sd_excess >= 0 and is_met {
    mul_nonnegative(sd_excess, k * k)
    squares_keep_order(used, left, n - 1)
  }

  if sd_excess <= 0 and used <= left { squares_keep_order(used, left, n - 1) }
}

proof fn squares_keep_order(one: Int, other: Int, factor: Int) {
  require one >= 0, other >= 0, factor >= 1

  claim (one <= other) == (one * one * factor <= other * other * factor)
}

pub proof fn only_hopeless_results_rule_out(acceptance: Acceptance, value: Reading) {
  spec nearest =
    max(acceptance.reference.min.units, min(value.units, acceptance.reference.max.units))

  // **Failing early.** A result doesn't put the limit out of reach if the nearest M would allow it.
  claim acceptance.rules_out(value)
    == (acceptance.each_within is some(percent) and not is_within(value.units, percent, nearest))
}

// Whatever M a sample turns out to have, a result that ruled the limit out is too far from it.
proof fn stays_outside(acceptance: Acceptance, values: [Reading]) {
  claim every value in values {
    if acceptance.rules_out(value) { not acceptance.allows_each(values) }
  }
}

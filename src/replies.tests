import ./samples

fn reply_to(spelling: Str, test_name: Str = "uniformity") -> Reply {
  test = samples.product("coated").tests.first_where(each => each.name == test_name)
  read_reply(:value(json.decode<RawJson>(spelling)), test else panic("there's no such test"))
}

type Exponent = Int where -30 <= it <= 15

test "however a number is written, it's read exactly or not at all" (
  digits: Int,
  exponent: Exponent,
) {
  // The number is digits * 10^exponent, and a Reading counts billionths.
  var scale: i128 = 1
  for _ in 0..(exponent + 9).abs() { scale *= 10 }
  units = if exponent >= -9 {
    i128(digits).checked_mul(scale)
  } else if digits % scale == 0 {
    some(digits / scale)
  } else {
    none
  }

  sign = if digits < 0 { "-" } else { "" }
  padded = "{i128(digits).abs()}".pad_start(31, '0') + "0".repeat(16)
  (whole, fraction) = (padded[..31 + exponent].trim_start_chars("0"), padded[31 + exponent..])
  plain = "{sign}{if whole.is_empty() { "0" } else { whole }}.{fraction}"

  numbers: List<Text> = ["{digits}e{exponent}", "{digits}E{exponent}", plain]
  only_in_strings = [
    "{sign}{whole}.{fraction}",
    "{if digits < 0 { "-" } else { "+" }}0{whole}.{fraction}",
  ]
  for spelling in numbers + (numbers + only_in_strings).map(text => json.quote(text)) {
    if units is some(wide) and Int.of(wide) is some(exact) {
      expect reply_to(spelling) == :measured(:number(Reading.units(exact)))
    } else {
      expect reply_to(spelling) == :unreadable(spelling)
    }
  }
}

test "only null is taken for no result, and anything else that isn't a decimal is kept" {
  expect reply_to("null") == :failed("no result")
  spelling = each(`"null"`, `""`, `"0,9"`, `"0.9 mg"`, "false", "[0.9]", "\{}", "1e-400", "1e400")
  expect reply_to(spelling) == :unreadable(spelling)
}

test "a string that only looks like a decimal isn't read as one" {
  spelling =
    json.quote(each(".", "-", "+-1", "1e", "E5", "1.2.3", " 1", "1 ", "1_0", "0x1", "NaN", "inf"))
  expect reply_to(spelling) == :unreadable(spelling)
}

test "every way to say that a result is below the reporting limit is one value" {
  spelling =
    each(`"ND"`, `"nd"`, `"Nd"`, `"<0.05"`, `"< 0.050"`, `"<.02"`, `"<1E-9"`, `"\u003c0.05"`)
  expect reply_to(spelling, "impurity") == :measured(:below(0.05))
  expect reply_to(spelling) == :unreadable(spelling)
}

test "a plain number is itself, even at or below the reporting limit" {
  number: Reading = each(0.05, 0.000000001, 0, -1)
  expect reply_to(number.text(), "impurity") == :measured(:number(number))
}

test "a result that may be above the reporting limit, or is spelled another way, is unreadable" {
  text = each("<0.050000001", "<0.1", "<0", "<-1", "<", "<  0.05", "<=0.05", "<0.05 ", "<1E-10")
  for spelling in [text, " ND", "N.D.", "<ND", ">0.05"].map(each => json.quote(each)) {
    expect reply_to(spelling, "impurity") == :unreadable(spelling)
  }
}

test "a test that complies or doesn't takes its two results, in any letter case" {
  (spelling, value) = each(
    (`"complies"`, Value.complies),
    (`"COMPLIES"`, :complies),
    (`"Does Not Comply"`, :does_not_comply),
  )
  expect reply_to(spelling, "appearance") == :measured(value)
  expect reply_to(spelling, each("impurity", "uniformity")) == :unreadable(spelling)
}

test "a test that complies or doesn't takes nothing else, though null is still no result" {
  expect reply_to("null", "appearance") == :failed("no result")
  spelling = each("1", `"1"`, "true", `"ND"`, `"<0.05"`, `"complies "`, `"does_not_comply"`)
  expect reply_to(spelling, "appearance") == :unreadable(spelling)
}

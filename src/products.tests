import ./samples

// Returns what's wrong with the example, once `from` in it has been changed to `to`.
fn complaint(from: Str, to: Str) -> Text {
  changed = samples.catalog_json.replace(from, to)
  _ = json.decode_strict<Catalog>(changed) catch e { return "{e}" }
  "nothing"
}

test "specifications that couldn't mean what they say are refused" {
  water_limit = `{"of": "individual", "max": 0.5}`
  expect complaint(`"capsules"`, `"tablets"`).contains("two products have the same name")
  expect complaint(`"water"`, `"assay"`).contains("two tests have the same name")
  expect complaint(`"sample_size": 12`, `"sample_size": 6`).contains("larger sample_size")
  expect complaint(`"sample_size": 24`, `"sample_size": 2001`).contains("at most 2,000")
  expect complaint(`"sample_size": 1,`, `"sample_size": 0,`).contains("too small")
  expect complaint(water_limit, `{"of": "sd", "max": 0.5}`).contains("too small")
  expect complaint(`"allowed_outside": 2`, `"allowed_outside": 24`).contains("too small")
  expect complaint(water_limit, "").contains("pass_if needs a limit")
  expect complaint(water_limit, water_limit + `], "widen_if": [` + water_limit)
    .contains("last stage")
  expect complaint("widen_if", "widen_when").contains("Did you mean widen_if?")
}

test "a test with a reporting limit takes only limits that a lower result can't break" {
  mean = `{"of": "mean", "max": 0.1}`
  expect complaint(mean, `{"of": "mean", "min": 0, "max": 0.1}`).contains("with no min")
  expect complaint(mean, `{"of": "individual", "min": 0}`).contains("with no min")
  expect complaint(mean, `{"of": "range", "max": 0.1}`).contains("a mean or an individual")
  expect complaint(mean, `{"of": "mean", "max": 0.049999999}`).contains("can't be lower")
  expect complaint(mean, `{"of": "mean", "max": 0.05}`) == "nothing"
  expect complaint("0.05", "-0.05").contains("above 0")

  widened = `]}, {"sample_size": 3, "pass_if": [` + mean
  last = `{"of": "individual", "max": 0.2}`
  expect complaint(last, last + `], "widen_if": [` + mean + widened) == "nothing"
  expect complaint(last, last + `], "widen_if": [{"of": "sd", "max": 1}` + widened)
    .contains("a mean or an individual")
}

test "a test that complies or doesn't has no other kind of limit, and no reporting limit" {
  (first, mean) = (`6, "pass_if": [{"of": "complies"}`, `{"of": "mean", "max": 1}`)
  expect complaint(first, "{first}, {mean}").contains("no other kind")
  expect complaint(first, first + `], "widen_if": [` + mean).contains("no other kind")
  expect complaint(first, first + `], "widen_if": [{"of": "complies", "allowed_outside": 1}`)
    == "nothing"
  expect complaint(`"unit": "",`, `"unit": "", "reporting_limit": 1,`)
    .contains("can't have a reporting_limit")
}

test "a product can't be without tests, or a test without stages" {
  tests = each(`[]`, `[{"name":"assay","unit":"%","stages":[]}]`)
  expect json.decode_strict<Catalog>(
    `{"products":[{"name":"air","tests":` + tests + "}]}"
  ) fails json.Error { .. }
}

test "a test can have ten stages, and no more" {
  count = each(10, 11)
  stages = List.filled_by(
    count,
    index => `{"pass_if":[{"of":"mean","min":1}],"sample_size":` + "{index + 1}}",
  )
  text = `{"products":[{"name":"air","tests":[{"name":"assay","unit":"%","stages":[`
    + stages.join(",")
    + "]}]}]}"
  expect (json.try_decode<Catalog>(text) is not none) == (count == 10)
}

test "a sample's name reads back, even if its batch has a slash" {
  name = SampleName { batch: "2027/A-1", test: "loss on drying", index: 11 }
  expect name.text() == "2027/A-1/loss on drying/12"
  expect SampleName.read(name.text()) == name
}

test "other text isn't a sample's name" {
  text =
    each("", "A1/1", "A1/assay/0", "A1/assay/-1", "a1/assay/1", "A1/assay/99999999999999999999")
  expect SampleName.read(text) is none
}

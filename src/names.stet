// A batch has one spelling, so that "a17" can't be tested afresh after "A17" was rejected.
pub type BatchId = Text
  where is_batch_id(it), "must be 1 to 64 capital letters, digits, or any of - _ . /"

fn is_batch_id(text: Str) -> Bool {
  1 <= text.size <= 64
    and text.bytes.all(byte => byte is 'A'..='Z' | '0'..='9' | '-' | '_' | '.' | '/')
}

// The name of a product or a test.
pub type Name = Text
  where 1 <= it.size <= 100 and not it.contains("/"), "must be 1 to 100 bytes, with no /"

// A sample's name, such as "A17/assay/1", is also the id of its callback. So a reply says what it's
// for, even on a later connection, and a laboratory can tell when it's asked for the same sample.
pub data SampleName { batch: BatchId, test: Name, index: Size }

pub fn SampleName.number(self) -> Int { @index + 1 }

pub fn SampleName.text(self) -> Text { "{@batch}/{@test}/{@number()}" }

pub proof fn name_reads_back(name: SampleName) {
  require name.index < Size.max_items()

  // A reply under a callback's id goes to the sample that was asked for.
  claim SampleName.read(name.text()) == name
}

pub fn SampleName.read(text: Str) -> SampleName? {
  (rest, digits) = text.cut_last('/')
  (batch, test) = rest.cut_last('/')
  number = try Size.of(try digits?.parse_digits(10))
  SampleName {
    batch: try BatchId.of(batch),
    test: try Name.of(try test),
    index: try Size.of(number - 1),
  }
}

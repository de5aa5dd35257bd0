// A batch has one spelling, so that "a17" can't be tested afresh after "A17" was rejected.
pub type BatchId = Text
  where is_batch_id(it), "must be 1 to 64 capital letters, digits, or any of - _ . /"

fn is_batch_id(text: Str) -> Bool {
  1 <= text.size <= 64
    and text.bytes.all(byte => byte is 'A'..='Z' | '0'..='9' | '-' | '_' | '.' | '/')
}

// The name of a product or a test.
pub type Name = Text
  where 1 <= it.size <= 100 and not it.contains("/"), "must be 1 to 100 bytes, with no /"

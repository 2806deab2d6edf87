// The mutation log has a line for each entry: `set KEY VALUE` or `delete KEY`.
import ./forms
import ./hashes
import ./keys { Key }
import ./tree { Mutation }

// A line's first few bytes are enough to tell whose share it's in.
pub const head_size = "delete 00".size

// Returns the first byte of the key, given at least the head of a line.
pub fn leading_byte(head: [u8]) -> u8? {
  claim result == forms.leading_byte_in(head)

  [high, low, ..] =
    try (head.strip_prefix("set ") else head.strip_prefix("delete ")) else return none
  u8((try high.to_digit(16)) * 16 + (try low.to_digit(16)))
}

pub type Flaw = not_a_mutation | zero_in_value

// What's wrong with a line that's whole, and isn't a mutation.
pub spec fn flaw_in(text: [u8]) -> Flaw {
  if forms.has_zero_in_value(text) { :zero_in_value } else { :not_a_mutation }
}

// A line is accepted if it has one of the two forms and never otherwise, and means what they say.
pub fn parse(text: [u8]) -> Mutation {
  claim succeeds == (forms.mutation_in(text) is not none)
  claim if succeeds { forms.mutation_in(text) == result }
  claim if fails flaw { flaw == flaw_in(text) }

  if text.strip_prefix("delete ") is some(key_digits) {
    key = hashes.from_hex(key_digits) else fail Flaw.not_a_mutation
    return Mutation { key, leaf: hashes.empty }
  }

  (key, value) = split_set(text) else fail Flaw.not_a_mutation

  // A gap in a download is a run of zeros. Hashing one would make an honest root look false.
  if value.has(0) { fail Flaw.zero_in_value }
  Mutation { key, leaf: hashes.leaf(key, value) }
}

// What's wrong with any line that begins with `start`, which has a zero byte. If that's a `set`
// with a whole key, the zero can only be in its value.
pub fn flaw_before_gap(start: [u8]) -> Flaw {
  proved require start.has(0)

  claim result == flaw_in(start)

  if split_set(start) is none { :not_a_mutation } else { :zero_in_value }
}

// Returns the key and the value of `set KEY VALUE`, whatever bytes the value has.
fn split_set(text: [u8]) -> (Key, [u8])? {
  (key_digits, value) = (try text.strip_prefix("set ")).cut(' ')
  (try hashes.from_hex(key_digits), try value)
}

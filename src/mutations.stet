// The mutation log has a line for each entry: `set KEY VALUE` or `delete KEY`.
import ./forms
import ./hashes
import ./keys { Key }
import ./tree { Mutation }

// A line's first few bytes are enough to tell whose share it's in.
pub const head_size = "delete 00".size

// Returns the first byte of the key, given at least the head of a line.
pub fn leading_byte(head: [u8]) -> u8? {
  claim result == forms.leading_byte_in(head)

  [high, low, ..] =
    try (head.strip_prefix("set ") else head.strip_prefix("delete ")) else return none
  u8((try high.to_digit(16)) * 16 + (try low.to_digit(16)))
}

pub type Flaw = not_a_mutation | zero_in_value

// What's wrong with a line that's whole, and isn't a mutation.
pub spec fn flaw_in(text: [u8]) -> Flaw {
  if forms.has_zero_in_value(text) { :zero_in_value } else { :not_a_mutation }
}

// A line is accepted if it has one of the two forms and never otherwise, and means what they say.
pub fn parse(text: [u8]) -> Mutation {
  claim succeeds == (forms.mutation_in(text) is not none)
  claim if succeeds { forms.mutation_in(text) == result }
  claim if fails flaw { flaw == flaw_in(text) }

  if text.strip_prefix("delete ") is some(key_digits) {
    return Mutation { key: parse_key(key_digits), leaf: hashes.empty }
  }

  fields = text.strip_prefix("set ") else fail Flaw.not_a_mutation
  (key_digits, some(value)) = fields.cut(' ') else fail Flaw.not_a_mutation
  key = parse_key(key_digits)

  // A gap in a download is a run of zeros. Hashing one would make an honest root look false.
  if value.has(0) { fail Flaw.zero_in_value }
  Mutation { key, leaf: hashes.leaf(key, value) }
}

// What's wrong with any line that begins with `start`, which has a zero byte.
pub fn flaw_before_gap(start: [u8]) -> Flaw {
  claim result == flaw_in(start)

  _ = parse(start) catch flaw { return flaw }
  panic("no mutation has a zero byte")
}

fn parse_key(digits: [u8]) -> Key { hashes.from_hex(digits) else fail Flaw.not_a_mutation }

// The mutation log has a line for each entry: `set KEY VALUE` or `delete KEY`.
import ./forms
import ./hashes
import ./tree { Mutation }

// A line's first few bytes are enough to tell whose share it's in.
pub const head_size = "delete 00".size

// Returns the first byte of the key, given at least the head of a line.
pub fn leading_byte(head: [u8]) -> u8? {
  claim result == forms.leading_byte_in(head)

  [high, low, ..] =
    try (head.strip_prefix("set ") else head.strip_prefix("delete ")) else return none
  u8((try high.to_digit(16)) * 16 + (try low.to_digit(16)))
}

// A line is accepted if it has one of the two forms and never otherwise, and means what they say.
pub fn parse(text: [u8]) -> Mutation? {
  claim result == forms.mutation_in(text)

  if text.strip_prefix("delete ") is some(key_digits) {
    return Mutation { key: try hashes.from_hex(key_digits), leaf: hashes.empty }
  }

  (key_digits, value) = (try text.strip_prefix("set ")).cut(' ')
  key = try hashes.from_hex(key_digits)
  Mutation { key, leaf: hashes.leaf(key, try value) }
}

// The mutation log has a line for each entry: `set KEY VALUE` or `delete KEY`.
import ./forms
import ./hashes
import ./tree { Mutation }

// A line that's been cut into its fields. Its key isn't decoded yet, nor its value hashed, since
// every worker reads every line and only one of them needs that.
pub type Entry { key_digits: [u8], value: [u8]? }

pub fn split(line: [u8]) -> Entry? {
  if line.strip_prefix("delete ") is some(key_digits) { return Entry { key_digits, value: none } }
  (key_digits, value) = (try line.strip_prefix("set ")).cut(' ')
  Entry { key_digits, value: try value }
}

// Returns the key's first byte, which is enough to tell whose share it's in.
pub fn Entry.leading_byte(self) -> u8? {
  [high, low, ..] = @key_digits else return none
  u8((try high.to_digit(16)) * 16 + (try low.to_digit(16)))
}

pub fn Entry.mutation(self) -> Mutation? {
  claim if result is some(mutation) { @leading_byte() == mutation.key[0] }

  key = try hashes.from_hex(@key_digits)
  Mutation { key, leaf: if @value is some(value) { hashes.leaf(key, value) } else { hashes.empty } }
}

// A line is accepted if it has one of the two forms and never otherwise, and means what they say.
pub proof fn reads_just_the_forms(line: [u8]) {
  claim split(line)?.mutation() == forms.mutation_in(line)
}

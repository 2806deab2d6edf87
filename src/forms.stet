// The forms that README.md gives for the two files, as definitions for claims to use. They share no
// code with the parsers, and none of them is ever run.
import ./hashes { Hash }
import ./tree { Mutation }

// What a line says before its LF or CR LF, or none if it has no ending.
pub spec fn text_of(line: [u8]) -> [u8]? {
  size = line.size
  if size == 0 or line[size - 1] != '\n' { return none }
  if size >= 2 and line[size - 2] == '\r' { line[..size - 2] } else { line[..size - 1] }
}

// The key or hash that 64 hex digits spell.
pub spec fn hash_of(digits: [u8]) -> Hash? {
  opaque

  claim (result is not none)
    == (digits.size == 64 and every digit in digits { digit_of(digit) < 16 })
  claim if result is some(hash) {
    every at in 0..32 {
      hash[at] == 16 * digit_of(digits[2 * at]) + digit_of(digits[2 * at + 1])
    }
  }

  if digits.size != 64 or (any digit in digits { digit_of(digit) >= 16 }) { return none }
  var hash = hashes.empty
  for at in 0..32 {
    hash[at] = u8(16 * digit_of(digits[2 * at]) + digit_of(digits[2 * at + 1]))
  }

  hash
}

// What `set KEY VALUE` or `delete KEY` does.
pub spec fn mutation_in(text: [u8]) -> Mutation? {
  if text.size == 71 and text[..7] == "delete " and hash_of(text[7..]) is some(key) {
    return Mutation { key, leaf: hashes.empty }
  }

  if text.size >= 69
      and text[..4] == "set "
      and text[68] == ' '
      and hash_of(text[4..68]) is some(key) {
    return Mutation { key, leaf: hashes.leaf(key, text[69..]) }
  }

  none
}

// What a line of the log does, or none if it's a bad line.
pub spec fn entry_in(line: [u8]) -> Mutation? {
  opaque

  if text_of(line) is some(text) { mutation_in(text) } else { none }
}

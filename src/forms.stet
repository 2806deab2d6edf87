// The forms that README.md gives for the two files, as definitions for claims to use. They share no
// code with the parsers, and none of them is ever run.
part proofs/forms

import sha256 { sha256_of }
import ./checkpoints { Checkpoint, Roots }
import ./hashes { Hash }
import ./tree { Mutation }

// A file's lines, with their endings. The last may have none.
pub spec fn lines_of(file: [u8]) -> [[u8]] {
  decreases file.size

  if file.size == 0 { return [] }
  end = file.find('\n') else return [file]
  [file[..=end]] + lines_of(file[end + 1..])
}

// What a line says before its LF or CR LF, or none if it has no ending.
pub spec fn text_of(line: [u8]) -> [u8]? {
  size = line.size
  if size == 0 or line[size - 1] != '\n' { return none }
  if size >= 2 and line[size - 2] == '\r' { line[..size - 2] } else { line[..size - 1] }
}

// The key or hash that 64 hex digits spell.
pub spec fn hash_of(digits: [u8]) -> Hash? {
  opaque

  claim (result is not none)
    == (digits.size == 64 and every digit in digits { digit_of(digit) < 16 })
  claim if result is some(hash) {
    every at in 0..32 {
      hash[at] == 16 * digit_of(digits[2 * at]) + digit_of(digits[2 * at + 1])
    }
  }

  if digits.size != 64 or (any digit in digits { digit_of(digit) >= 16 }) { return none }
  var hash = hashes.empty
  for at in 0..32 {
    hash[at] = u8(16 * digit_of(digits[2 * at]) + digit_of(digits[2 * at + 1]))
  }

  hash
}

// H(0x00, key, H(value)), for a value of any size.
pub spec fn leaf_of(key: [u8; 32], value: [u8]) -> Hash {
  opaque

  claim result[..] == sha256_of([0] + key[..] + sha256_of(value))

  digest = sha256_of([0] + key[..] + sha256_of(value))
  var hash = hashes.empty
  for at in 0..32 { hash[at] = digest[at] }
  hash
}

// The key and the value of `set KEY VALUE`, whatever bytes the value has.
spec fn set_in(text: [u8]) -> ([u8; 32], [u8])? {
  if text.size < 69 or text[..4] != "set " or text[68] != ' ' { return none }
  (try hash_of(text[4..68]), text[69..])
}

pub spec fn has_zero_in_value(text: [u8]) -> Bool {
  set_in(text) is some((_, value)) and value.has(0)
}

// What `set KEY VALUE` or `delete KEY` does. A value may not have a zero byte.
pub spec fn mutation_in(text: [u8]) -> Mutation? {
  if text.size == 71 and text[..7] == "delete " and hash_of(text[7..]) is some(key) {
    return Mutation { key, leaf: hashes.empty }
  }

  if set_in(text) is some((key, value)) and not value.has(0) {
    return Mutation { key, leaf: leaf_of(key, value) }
  }

  none
}

// What a line of the log does, or none if it's a bad line. It needn't have an ending.
pub spec fn entry_in(line: [u8]) -> Mutation? {
  opaque

  mutation_in(text_of(line) else line)
}

// The key of a `set` that has no ending, and so may have lost part of its value.
pub spec fn unended_set_in(line: [u8]) -> [u8; 32]? {
  if line.ends_with("\n") or not line.starts_with("set ") { none } else { entry_in(line)?.key }
}

// The byte that the first two digits of a line's key spell, whatever follows them.
pub spec fn leading_byte_in(line: [u8]) -> u8? {
  at = if line.starts_with("set ") {
    4
  } else if line.starts_with("delete ") {
    7
  } else {
    return none
  }

  if line.size < at + 2 or digit_of(line[at]) >= 16 or digit_of(line[at + 1]) >= 16 { return none }
  u8(16 * digit_of(line[at]) + digit_of(line[at + 1]))
}

pub spec fn are_entries(lines: [[u8]]) -> Bool {
  every line in lines { entry_in(line) is not none }
}

pub spec fn mutations_in(lines: [[u8]]) -> [Mutation] { lines.filter_map(line => entry_in(line)) }

// The fields of a line of the roots. It has none if it has no ending.
pub spec fn fields_of(line: [u8]) -> [[u8]] {
  if text_of(line) is some(text) { text.parts(' ') } else { [] }
}

// The number of entries that a line of the roots begins with.
pub spec fn entries_in(line: [u8]) -> Int? {
  if fields_of(line).first() is some(digits) { digits.parse_digits(10) } else { none }
}

// Whether a line is `ENTRIES ROOT`, and then none or 2, 4, 8 or more subtree roots.
pub spec fn is_checkpoint(line: [u8]) -> Bool {
  fields = fields_of(line)
  entries_in(line) is some(entries)
    and entries <= Size.largest()
    and (fields.size == 2 or any depth in 1..=56 { fields.size == 2 + (1 << depth) })
    and every at in 1..fields.size { hash_of(fields[at]) is not none }
}

// Whether the roots have a line at this index, and it isn't a bad one.
pub spec fn is_sound(lines: [[u8]], at: Int) -> Bool {
  0 <= at < lines.size
    and is_checkpoint(lines[at])
    and (at == 0 or (entries_in(lines[at - 1]) else 0) <= (entries_in(lines[at]) else 0))
}

// Whether the checkpoint has the line's number and all its roots, in their order.
pub spec fn spells(line: [u8], checkpoint: Checkpoint) -> Bool {
  fields = fields_of(line)
  fields.size == 2 + checkpoint.subtrees.size
    and entries_in(line) == checkpoint.entries
    and hash_of(fields[1]) == checkpoint.root
    and every at, subtree in checkpoint.subtrees { hash_of(fields[2 + at]) == subtree }
}

// Whether the first lines are sound, and spell these checkpoints.
pub spec fn begins_with(lines: [[u8]], checkpoints: [Checkpoint]) -> Bool {
  checkpoints.size <= lines.size and every at, checkpoint in checkpoints {
    is_sound(lines, at) and spells(lines[at], checkpoint)
  }
}

// Whether `roots` has the checkpoint of each line before the first bad one, has damage just if
// there is a bad one, and counts all the file's lines.
pub spec fn lists(file: [u8], roots: Roots) -> Bool {
  (lines, sound) = (lines_of(file), roots.checkpoints.size)
  begins_with(lines, roots.checkpoints)
    and not is_sound(lines, sound)
    and (roots.damage is none) == (sound == lines.size)
    and roots.line_count() == lines.size
}

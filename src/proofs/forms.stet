// What the start of a line shows about the whole of it, which the readers rely on.
part of forms

pub proof fn an_entry_shows_its_leading_byte(line: [u8]) {
  claim if entry_in(line) is some(mutation) { leading_byte_in(line) == mutation.key[0] }
}

// A file's first nine bytes, or more, show the same leading byte as its first line.
pub proof fn a_head_shows_the_leading_byte(file: [u8], head: [u8]) {
  require file.size > 0, head.is_prefix_of(file), head.size >= min(9, file.size)

  claim leading_byte_in(head) == leading_byte_in(lines_of(file)[0])
}

// Whether `line` is what a reader that had buffered `head` may go on to find.
pub spec fn begins_as(line: [u8], head: [u8]) -> Bool {
  head.is_prefix_of(line) or (line.is_prefix_of(head) and line.ends_with("\n"))
}

pub proof fn a_leading_byte_stays(line: [u8], head: [u8]) {
  require begins_as(line, head)

  claim if leading_byte_in(head) is some(byte) { leading_byte_in(line) == byte }
}

pub proof fn an_entry_has_no_zero(line: [u8]) {
  claim if entry_in(line) is not none { not line.has(0) }
}

// Whatever follows a line's first zero byte, it isn't an entry, and for the same reason.
pub proof fn a_gap_decides(line: [u8], start: [u8]) {
  require start.is_prefix_of(line), start.has(0), not start.has('\n')

  claim entry_in(line) is none
  claim if text_of(line) is some(text) { has_zero_in_value(text) == has_zero_in_value(start) }
}

pub proof fn a_checkpoint_has_no_zero(line: [u8]) {
  claim if is_checkpoint(line) { not line.has(0) }

  if is_checkpoint(line) and text_of(line) is some(text) { a_zero_is_in_some_field(text) }
}

proof fn a_zero_is_in_some_field(text: [u8]) {
  decreases text.size

  claim if text.has(0) {
    any field in text.parts(' ') { field.has(0) }
  }

  if text.find(' ') is some(at) { a_zero_is_in_some_field(text[at + 1..]) }
}

// The lines of both files end with LF or CR LF, though the log's last needn't.
import io
import system
import ./forms

pub fn without_ending(line: [u8]) -> [u8] {
  claim result == (forms.text_of(line) else line)

  line.strip_suffix("\r\n") else line.strip_suffix("\n") else line
}

// How much of the input's next line is buffered.
pub type Filled =
  | whole(Size)  // All of it, which has this size with its ending. That's 0 if there are no more.
  | to_gap       // A start that has a zero byte and no ending.
  | to_limit     // A start that has no ending, and is as long as was allowed.

// Buffers the input's next line, but never a long gap. Neither file may have a zero byte, and a gap
// of them can be of any length.
// std has line readers, but a proof knows nothing of how their lines relate to the file.
pub fn fill_line(edit input: io.Reader, max_bytes: Size = system.no_limit) -> Filled {
  claim input.name == old input.name, input.end == old input.end
  claim input.position() == (old input).position()
  claim if succeeds and result is :whole(size) {
    size <= input.buffered().size
      and forms.begins_as(input.buffered()[..size], (old input).buffered())
  }

  claim if succeeds and result is not :whole(_) {
    (old input).buffered().is_prefix_of(input.buffered()) and not input.buffered().has('\n')
  }

  claim if succeeds and result is :to_gap { input.buffered().has(0) }
  claim if succeeds and result is :to_limit { input.buffered().size >= max_bytes }

  claim every file: List<u8> {
    if succeeds
        and result is :whole(size)
        and input.end == system.no_limit
        and io.holds(input.name, file)
        and input.position() <= file.size {
      input.position() + size <= file.size
        and forms.lines_of(file[input.position()..])
          == if size == 0 {
            []
          } else {
            [input.buffered()[..size]] + forms.lines_of(file[input.position() + size..])
          }
    }
  }

  var searched: Size = 0
  while input.fill(searched + 1) > searched {
    invariant (old input).buffered().is_prefix_of(input.buffered())
    invariant searched <= input.buffered().size
      and every at in 0..searched { input.buffered()[at] != '\n' }

    fresh = input.buffered()[searched..]
    if fresh.find('\n') is some(at) { return :whole(searched + at + 1) }
    searched = input.buffered().size
    if fresh.has(0) { return :to_gap }
    if searched >= max_bytes { return :to_limit }
  }

  :whole(searched)
}

// A line that was read and not kept.
pub data Skipped { has_ending: Bool, line: ProofOnly<List<u8>> }

// When to stop short of a line's end, since the rest may take long to read.
pub data Stops { at_gap: Bool = false, after_bytes: Size = system.no_limit }

// Why the end of a line wasn't reached. The input may be left anywhere in that line.
pub type Stop = gap | long_line

// Gets past the input's next line, a chunk at a time. It only notices a gap that a chunk ends in.
pub fn skip_line(edit input: io.Reader, stops: Stops) -> Skipped {
  claim input.name == old input.name, input.end == old input.end
  claim if succeeds {
    result.has_ending == result.line.ends_with("\n")
      and forms.begins_as(result.line, (old input).buffered())
  }

  spec start = (old input).position()
  claim every file: List<u8> {
    if succeeds
        and input.end == system.no_limit
        and io.holds(input.name, file)
        and start < file.size {
      input.position() <= file.size
        and forms.lines_of(file[start..])
          == [result.line] + forms.lines_of(file[input.position()..])
    }
  }

  var line: ProofOnly<List<u8>> = proof_only([]), size = 0
  while input.fill(1) > 0 {
    invariant input.name == old input.name and input.end == old input.end
    invariant (old input).buffered().is_prefix_of(line)
      or (line.size == 0 and (old input).buffered().is_prefix_of(input.buffered()))
    invariant input.position() == start + line.size and every byte in line { byte != '\n' }
    invariant every file: List<u8> {
      if input.end == system.no_limit and io.holds(input.name, file) and start < file.size {
        input.position() <= file.size and line == file[start..input.position()]
      }
    }

    if input.buffered().find('\n') is some(at) {
      line = proof_only(line + input.buffered()[..=at])
      input.skip(at + 1)
      return Skipped { has_ending: true, line }
    }

    line = proof_only(line + input.buffered())
    size += input.buffered().size
    is_in_gap = input.buffered().last() == 0
    input.skip(input.buffered().size)
    if stops.at_gap and is_in_gap { fail Stop.gap }
    if size >= stops.after_bytes { fail Stop.long_line }
  }

  Skipped { has_ending: false, line }
}

// Counts the lines that the input has left. A last line counts even if it has no ending.
pub fn count_rest(edit input: io.Reader) -> Size {
  claim input.name == old input.name
  spec start = (old input).position()
  claim every file: List<u8> {
    if succeeds
        and old input.end == system.no_limit
        and io.holds(input.name, file)
        and start <= file.size {
      result == forms.lines_of(file[start..]).size
    }
  }

  var count: Size = 0
  while input.fill(1) > 0 {
    invariant every file: List<u8> {
      if input.end == system.no_limit and io.holds(input.name, file) and start <= file.size {
        input.position() <= file.size
          and count + forms.lines_of(file[input.position()..]).size
            == forms.lines_of(file[start..]).size
      }
    }

    _ = skip_whole_line(edit input)
    count += 1
  }

  count
}

pub fn skip_whole_line(edit input: io.Reader) -> Skipped {
  skip_line(edit input, Stops {}) catch Stop(_) { panic("it wasn't asked to stop") }
}

// Whether the input has read these lines of the file, and will go on to read all the others.
pub spec fn has_read(input: io.Reader, file: [u8], done: [[u8]]) -> Bool {
  input.end == system.no_limit
    and input.position() <= file.size
    and forms.lines_of(file) == done + forms.lines_of(file[input.position()..])
}

// The lines of both files end with LF or CR LF.
import io
import system
import ./forms

pub fn without_ending(line: [u8]) -> [u8] {
  claim if forms.text_of(line) is some(text) { result == text }

  line.strip_suffix("\r\n") else line.strip_suffix("\n") else line
}

// Buffers the input's next line, and returns its size with its ending, or 0 if there are no more.
// std has line readers, but a proof knows nothing of how their lines relate to the file.
pub fn fill_line(edit input: io.Reader) -> Size {
  claim input.name == old input.name, input.end == old input.end
  claim input.position() == (old input).position()
  claim if succeeds { result <= input.buffered().size }
  claim every file: List<u8> {
    if succeeds
        and input.end == system.no_limit
        and io.holds(input.name, file)
        and input.position() <= file.size {
      input.position() + result <= file.size
        and forms.lines_of(file[input.position()..])
          == if result == 0 {
            []
          } else {
            [input.buffered()[..result]] + forms.lines_of(file[input.position() + result..])
          }
    }
  }

  var searched: Size = 0
  while input.fill(searched + 1) > searched {
    invariant searched <= input.buffered().size
      and every at in 0..searched { input.buffered()[at] != '\n' }

    if input.buffered()[searched..].find('\n') is some(at) { return searched + at + 1 }
    searched = input.buffered().size
  }

  searched
}

// Whether the input has read these lines of the file, and will go on to read all the others.
pub spec fn has_read(input: io.Reader, file: [u8], done: [[u8]]) -> Bool {
  input.end == system.no_limit
    and input.position() <= file.size
    and forms.lines_of(file) == done + forms.lines_of(file[input.position()..])
}

pub proof fn split_inclusive_gives_lines(file: [u8]) {
  decreases file.size

  claim file.split_inclusive('\n') == forms.lines_of(file)
  claim (every line in forms.lines_of(file) { line.ends_with("\n") })
    == (file.size == 0 or file.ends_with("\n"))

  if file.find('\n') is some(end) { split_inclusive_gives_lines(file[end + 1..]) }
}

// The lines of both files end with LF or CR LF.
import ./forms

pub fn without_ending(line: [u8]) -> [u8] {
  claim if forms.text_of(line) is some(text) { result == text }

  line.strip_suffix("\r\n") else line.strip_suffix("\n") else line
}

pub proof fn split_inclusive_gives_lines(file: [u8]) {
  decreases file.size

  claim file.split_inclusive('\n') == forms.lines_of(file)
  claim (every line in forms.lines_of(file) { line.ends_with("\n") })
    == (file.size == 0 or file.ends_with("\n"))

  if file.find('\n') is some(end) { split_inclusive_gives_lines(file[end + 1..]) }
}

// The lines of both files end with LF or CR LF.
import ./forms

pub fn without_ending(line: [u8]) -> [u8] {
  claim if forms.text_of(line) is some(text) { result == text }

  line.strip_suffix("\r\n") else line.strip_suffix("\n") else line
}

// The lines of both files end with LF or CR LF.

pub fn without_ending(line: [u8]) -> [u8] {
  line.strip_suffix("\r\n") else line.strip_suffix("\n") else line
}

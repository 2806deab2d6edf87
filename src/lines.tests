import system { FakeDisk }

with Fs, Disk, FileInfo, FileControl = FakeDisk.new()

// A reader's first chunk has 4 KB, and its largest 64 KB.
test "a line is read whole, wherever the chunks end" {
  long = "x".repeat(each(0, 4094, 4095, 4096, 200_000))
  expected: List<Text> = ["{long}\r\n", "\n", "{long}\n", "cut {long}"]
  io.save("log", expected.join(""))
  var input = io.reader("log")
  for line in expected {
    expect fill_line(edit input) == line.size and input.buffered().starts_with(line)
    input.skip(line.size)
  }

  expect fill_line(edit input) == 0
}

import system { FakeDisk }

with Fs, Disk, FileInfo, FileControl = FakeDisk.new()

// A reader's first chunk has 4 KB, and its largest 64 KB.
test "a line is read whole, wherever the chunks end" {
  long = "x".repeat(each(0, 4094, 4095, 4096, 200_000))
  expected: List<Text> = ["{long}\r\n", "\n", "{long}\n", "cut {long}"]
  io.save("log", expected.join(""))
  var input = io.reader("log")
  for line in expected {
    expect fill_line(edit input) == :whole(line.size) and input.buffered().starts_with(line)
    input.skip(line.size)
  }

  expect fill_line(edit input) == :whole(0)
}

test "a line is skipped to its end, wherever the chunks end" {
  long = "x".repeat(each(0, 4094, 4095, 4096, 200_000))
  io.save("log", "{long}\r\ncut {long}")
  var input = io.reader("log")
  expect skip_whole_line(edit input).has_ending and input.position() == long.size + 2
  expect not skip_whole_line(edit input).has_ending and input.fill(1) == 0
}

test "a line is given up on soon after its first zero byte" {
  before = "x".repeat(each(0, 4095, 4096, 200_000))
  io.save("log", before + "\0".repeat(200_000) + "\n")
  var input = io.reader("log")
  expect fill_line(edit input) == :to_gap and input.buffered().has(0)
  expect input.buffered().size <= before.size + 65_536
}

test "a long line is told from one with a gap" {
  io.save("log", "x".repeat(200_000) + "\n")
  var input = io.reader("log")
  expect fill_line(edit input, 5_000) == :to_limit and input.buffered().size <= 5_000 + 65_536
}

fn skips(line: Str, stops: Stops) -> Bool {
  io.save("log", line)
  var input = io.reader("log")
  skip_line(edit input, stops).has_ending and input.position() == line.size
}

test "a skip stops at a gap or a long line only if it's asked to stop at that" {
  (gap, long) = ("\0".repeat(200_000) + "\n", "x".repeat(200_000) + "\n")
  expect skips(gap, Stops { at_gap: true }) fails Stop.gap
  expect skips(long, Stops { after_bytes: 5_000 }) fails Stop.long_line
  expect skips(gap, Stops { after_bytes: 300_000 }) and skips(long, Stops { at_gap: true })
}

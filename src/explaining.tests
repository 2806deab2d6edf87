import system { FakeDisk, FakeLog }
import ./audit { five_epochs, publish }

with Fs, Disk, FileInfo, FileControl = FakeDisk.new(), Log = FakeLog.new()

test "when reads fail while explaining, there are all the findings or none" {
  published = publish(five_epochs(2))
  log = io.open("log")
  at_start = log.stat()
  outcome = audit.run(log, at_start, published, 2)
  found = simulate(() => explain(log, at_start, published, outcome, 2))
  has_given_up = Log.lines.any(line => line.starts_with("error: checkpoint can't be explained"))
  undisturbed = explain(log, at_start, published, outcome, 2)
  expect undisturbed.size == 1
  expect found == if has_given_up { [] } else { undisturbed }
}

test "findings are given up if there's no telling whether the log has changed" {
  published = publish(five_epochs(0))
  log = io.open("log")
  at_start = log.stat()
  outcome = audit.run(log, at_start, published, 2)

  // The first look is the reader's, which does without.
  for _ in 0..2 { Disk.stat_file.answer_next(:failed(:denied)) }
  expect explain(log, at_start, published, outcome, 2) == []
  expect Log.lines.last() == `error: checkpoint can't be explained reason="log": access is denied`
}

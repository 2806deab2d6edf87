import sim
import system { FakeDisk, FakeLog }
import ./checkpoints { Checkpoint }
import ./model { Entry }
import ./operator { Epoch, Epochs, SmallDepth, log_text }
import ./replay { Obstacle }

pub type MaxParts = Int where 1 <= it <= 5

with Fs, Disk, FileInfo, FileControl = FakeDisk.new(), Log = FakeLog.new()

// Saves the epochs' log, and returns their checkpoints.
pub fn publish(epochs: [Epoch]) -> Roots {
  var log = List<Entry>(), published = List<Checkpoint>()
  for epoch in epochs {
    log.extend(epoch.added)
    roots = epoch.published(log)
    published.push(Checkpoint { entries: log.size, root: roots[0], subtrees: roots[1..] })
  }

  io.save("log", log_text(log))
  Roots { checkpoints: published }
}

pub fn audit(log: io.File, published: Roots, workers: Workers, pace: Pace = Pace {}) -> Outcome {
  run(log, log.stat(), published, workers, pace)
}

// Five checkpoints, each after a change to both halves of the map.
pub fn five_epochs(false_from: Int) -> List<Epoch> {
  List.filled_by(5, index => Epoch {
    added: [
      Entry { name: model.Name.all[index], value: :red },
      Entry { name: :highest, value: model.Value.all.get(index % 4) },
    ],
    depth: index % 3,
    lie: if index >= false_from { :in_root } else { none },
  })
}

test "any number of workers finds the first false root" (
  epochs: Epochs,
  depth: SmallDepth,
  max_held_parts: MaxParts,
  max_held_bytes: u8,
  max_line_bytes: u8,
) {
  published = publish(epochs)
  pace = Pace { max_held_parts, max_held_bytes, max_line_bytes }
  outcome = audit(io.open("log"), published, 1 << depth, pace)
  if epochs.find_where(epoch => epoch.lie is not none) is some(first) {
    expect outcome.agreed == first and outcome.verdict is :disagrees(_)
  } else {
    expect outcome == Outcome { agreed: epochs.size, verdict: :all_agree(false) }
  }
}

test "when reads fail, the verdict is the right one or says that the log is unreadable" {
  false_from = each(2, 5)
  published = publish(five_epochs(false_from))
  log = io.open("log")
  max_held_parts = each(1, 3)
  outcome = simulate(() => audit(log, published, 4, Pace { max_held_parts })) catch e {
    // Without the file's size and time, there's no telling whether it has changed or goes on.
    expect e is io.Error(_)
    expect Disk.stat_file.calls.any(call => call.result is :failed(_))
      or Disk.size.calls.first()?.result is some(:failed(_))
    return
  }

  match outcome.verdict {
    :all_agree(log_goes_on) => expect outcome.agreed == 5 and false_from == 5 and not log_goes_on
    :bad_roots(_) => panic("the roots have no bad line")
    :disagrees(_) => expect outcome.agreed == false_from
    :unverified(obstacle) =>
      expect obstacle.cause is :unreadable(_) and outcome.agreed <= false_from
  }
}

test "a log that loses more than its last ending leaves its checkpoint unverified" {
  run_as_written()  // Shorter tests in scenes/ are rerun with a damaged log.

  published = publish(five_epochs(5)[..2])
  whole = io.read("log")
  cut = whole[..each(0..whole.size)]
  io.save("log", cut)
  outcome = audit(io.open("log"), published, 2)
  if cut.size == whole.size - 1 {
    expect outcome == Outcome { agreed: 2, verdict: :all_agree(false) }
    return
  }

  // What's left of a line counts if it's an entry, unless it spoils the root of a checkpoint.
  ended_lines = cut.count(byte => byte == '\n')
  rest = cut.split('\n').last() else []
  counts = model.read_entry(rest) is not none and (whole[cut.size] == '\n' or ended_lines % 2 == 0)
  whole_lines = ended_lines + Int(counts)
  cause: replay.Cause = if counts or rest.is_empty() { :log_ends } else { :unfinished_line }
  expect outcome == Outcome {
    agreed: whole_lines / 2,
    verdict: :unverified(Obstacle { line_number: whole_lines + 1, cause }),
  }
}

// Whether what's been logged about checkpoints so far is the start of `expected`.
fn has_announced_only(expected: [Text]) -> Bool {
  announced = Log.lines.filter(line => line.contains(" checkpoint="))
  announced.size <= expected.size
    and announced.size.all_below(index => announced[index].starts_with(expected[index]))
}

test "at no step has a later checkpoint been reported first" {
  false_from = each(0, 2, 4)
  published = publish(five_epochs(false_from))
  log = io.open("log")
  var expected =
    List.filled_by(false_from, index => "debug: checkpoint agrees checkpoint={index + 1} ")
  expected.push("warn: checkpoint disagrees")

  max_held_parts = each(1, 3)
  outcome = always(
    () => has_announced_only(expected),
    () => simulate(only: [], () => audit(log, published, 4, Pace { max_held_parts })),
  )
  expect outcome.agreed == false_from
  expect Log.lines.count(line => line.contains("disagrees")) == 1
  expect Log.lines.any(
    line => line.contains("disagrees") and line.contains("checkpoint={false_from + 1} ")
  )
}

// How many bytes an audit of the saved log asks the heap for.
fn memory_for(published: Roots, workers: Workers) -> Int {
  log = io.open("log")
  sim.bytes_allocated(() => { _ = audit(log, published, workers) })
}

test "no worker holds the blank end of an unfinished download" {
  run_as_written()  // Damage to so large a log takes long, and shows nothing new.

  published = publish(five_epochs(5))
  start = copy io.read("log")[..100]
  memory = [1, 1_000_000, 4_000_000].map(size => {
    io.save("log", start + List.filled(size, u8(0)))
    memory_for(published, 16)
  })

  // The readers' buffers grow to about 128 KB each, however long the gap is.
  expect memory[1] < memory[0] + 16 * 150_000
  expect memory[2] < memory[1] + 10_000
}

test "what follows the last checkpoint isn't read to its end" {
  run_as_written()  // Shorter tests in scenes/ are rerun with a damaged log.

  published = publish(five_epochs(5))
  io.save("log", io.read("log") + List.filled(2_000_000, u8(each(0, 10))))
  expect audit(io.open("log"), published, 2) == Outcome { agreed: 5, verdict: :all_agree(true) }

  // Each worker's first chunk has all the entries.
  expect Disk.read_at_yielding.calls.size == 2
}

// What a long line begins with: some or all of an entry, or none of one.
pub data LongLine { entry: Entry, kept_bytes: u8, padding: u8, has_ending: Bool }

// The start of an entry's line, and then one byte over and over.
pub fn LongLine.bytes(self, size: Size) -> List<u8> {
  start = @entry.line().trim_suffix("\n").first_bytes(@kept_bytes)
  concat([start, List.filled(size, if @padding == '\n' { 0 } else { @padding })])
}

test "whatever a long line has in it, no more than one worker holds it" (
  long: LongLine,
  before: Epoch,
  depth: SmallDepth,
) {
  published = publish([before, Epoch { added: [long.entry] }])
  start = log_text(before.added)
  size = 2_000_000
  io.save("log", concat([start, long.bytes(size), if long.has_ending { "\n" } else { "" }]))

  // A buffer may grow to twice what's in it, and each worker has a small one of its own.
  workers = 1 << depth
  expect memory_for(published, workers) < 2 * size + workers * 400_000
}

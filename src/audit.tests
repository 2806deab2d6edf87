import codec
import sim
import system { FakeDisk, FakeLog }
import ./handoffs { Receipt }
import ./model { Entry }
import ./operator { Epoch, Epochs, SmallDepth, log_text }

type MaxParts = Int where 1 <= it <= 5

with Fs, Disk, FileInfo, FileControl = FakeDisk.new(), Log = FakeLog.new()

// Saves the epochs' log, and returns their checkpoints.
pub fn publish(epochs: [Epoch]) -> Roots {
  var log = List<Entry>(), published = List<Checkpoint>()
  for epoch in epochs {
    log.extend(epoch.added)
    roots = epoch.published(log)
    published.push(Checkpoint { entries: log.size, root: roots[0], subtrees: roots[1..] })
  }

  io.save("log", log_text(log))
  Roots { checkpoints: published }
}

fn audit(log: io.File, published: Roots, workers: Workers, pace: Pace = Pace {}) -> Outcome {
  run(log, log.stat(), published, workers, pace)
}

// Five checkpoints, each after a change to both halves of the map.
pub fn five_epochs(false_from: Int) -> List<Epoch> {
  List.filled_by(5, index => Epoch {
    added: [
      Entry { name: model.Name.all[index], value: :red },
      Entry { name: :highest, value: model.Value.all.get(index % 4) },
    ],
    depth: index % 3,
    lie: if index >= false_from { :in_root } else { none },
  })
}

test "any number of workers finds the first false root" (
  epochs: Epochs,
  depth: SmallDepth,
  max_parts: MaxParts,
  max_bytes: u8,
) {
  published = publish(epochs)
  outcome = audit(io.open("log"), published, 1 << depth, Pace { max_parts, max_bytes })
  if epochs.find_where(epoch => epoch.lie is not none) is some(first) {
    expect outcome.agreed == first and outcome.verdict is :disagrees(_)
  } else {
    expect outcome == Outcome { agreed: epochs.size, verdict: :all_agree(false) }
  }
}

test "workers that are held up all get going again, in whatever order they run" (
  epochs: Epochs,
  depth: SmallDepth,
  max_parts: MaxParts,
  max_waiting: u8,
) {
  published = publish(epochs.map(epoch => Epoch { ..epoch, lie: none }))
  log = io.open("log")
  pace = Pace { max_parts, max_waiting: max_waiting % 16 }
  expect simulate(only: [], () => audit(log, published, 1 << depth, pace))
    == Outcome { agreed: epochs.size, verdict: :all_agree(false) }
}

test "when reads fail, the verdict is the right one or says that the log is unreadable" {
  false_from = each(2, 5)
  published = publish(five_epochs(false_from))
  log = io.open("log")
  max_parts = each(1, 3)
  outcome = simulate(() => audit(log, published, 4, Pace { max_parts })) catch e {
    // Without the file's size and time, there's no telling whether it has changed or goes on.
    expect e is io.Error(_)
    expect Disk.stat_file.calls.any(call => call.result is :failed(_))
      or Disk.size.calls.first()?.result is some(:failed(_))
    return
  }

  match outcome.verdict {
    :all_agree(log_goes_on) => expect outcome.agreed == 5 and false_from == 5 and not log_goes_on
    :bad_roots(_) => panic("the roots have no bad line")
    :disagrees(_) => expect outcome.agreed == false_from
    :unverified(obstacle) =>
      expect obstacle.cause is :unreadable(_) and outcome.agreed <= false_from
  }
}

test "a log that loses more than its last ending leaves its checkpoint unverified" {
  run_as_written()  // main.tests has shorter tests that are rerun with a damaged log.

  published = publish(five_epochs(5)[..2])
  whole = io.read("log")
  cut = whole[..each(0..whole.size)]
  io.save("log", cut)
  outcome = audit(io.open("log"), published, 2)
  if cut.size == whole.size - 1 {
    expect outcome == Outcome { agreed: 2, verdict: :all_agree(false) }
    return
  }

  // What's left of a line counts if it's an entry, unless it spoils the root of a checkpoint.
  ended_lines = cut.count(byte => byte == '\n')
  rest = cut.split('\n').last() else []
  counts = model.read_entry(rest) is not none and (whole[cut.size] == '\n' or ended_lines % 2 == 0)
  whole_lines = ended_lines + Int(counts)
  cause: replay.Cause = if counts or rest.is_empty() { :log_ends } else { :unfinished_line }
  expect outcome == Outcome {
    agreed: whole_lines / 2,
    verdict: :unverified(Obstacle { line_number: whole_lines + 1, cause }),
  }
}

// Whether what's been logged about checkpoints so far is the start of `expected`.
fn has_announced_only(expected: [Text]) -> Bool {
  announced = Log.lines.filter(line => line.contains(" checkpoint="))
  announced.size <= expected.size
    and announced.size.all_below(index => announced[index].starts_with(expected[index]))
}

test "at no step has a later checkpoint been reported first" {
  false_from = each(0, 2, 4)
  published = publish(five_epochs(false_from))
  log = io.open("log")
  var expected =
    List.filled_by(false_from, index => "debug: checkpoint agrees checkpoint={index + 1} ")
  expected.push("warn: checkpoint disagrees")

  max_parts = each(1, 3)
  outcome = always(
    () => has_announced_only(expected),
    () => simulate(only: [], () => audit(log, published, 4, Pace { max_parts })),
  )
  expect outcome.agreed == false_from
  expect Log.lines.count(line => line.contains("disagrees")) == 1
  expect Log.lines.any(
    line => line.contains("disagrees") and line.contains("checkpoint={false_from + 1} ")
  )
}

test "a verdict stops the workers that are still replaying" {
  entry = Entry { name: :lowest, value: none }
  io.save("log", entry.line().repeat(4 * lines_per_batch))
  checkpoints = [0, 4 * lines_per_batch].map(entries => Checkpoint { entries, root: [1; 32] })
  expect audit(io.open("log"), Roots { checkpoints }, 2).agreed == 0
  finished = Log.lines.filter(line => line.contains("worker finished"))
  expect finished.size == 2
    and not finished.any(line => line.contains(" read={4 * lines_per_batch} "))
}

// How many bytes an audit of the saved log asks the heap for.
fn memory_for(published: Roots, workers: Workers) -> Int {
  log = io.open("log")
  sim.bytes_allocated(() => { _ = audit(log, published, workers) })
}

test "no worker holds the blank end of an unfinished download" {
  run_as_written()  // Damage to so large a log takes long, and shows nothing new.

  published = publish(five_epochs(5))
  start = copy io.read("log")[..100]
  memory = [1, 1_000_000, 4_000_000].map(size => {
    io.save("log", start + List.filled(size, u8(0)))
    memory_for(published, 16)
  })

  // The readers' buffers grow to about 128 KB each, however long the gap is.
  expect memory[1] < memory[0] + 16 * 150_000
  expect memory[2] < memory[1] + 10_000
}

test "what follows the last checkpoint isn't read to its end" {
  run_as_written()  // main.tests has shorter tests that are rerun with a damaged log.

  published = publish(five_epochs(5))
  io.save("log", io.read("log") + List.filled(2_000_000, u8(each(0, 10))))
  expect audit(io.open("log"), published, 2) == Outcome { agreed: 5, verdict: :all_agree(true) }

  // Each worker's first chunk has all the entries.
  expect Disk.read_at_yielding.calls.size == 2
}

// What a long line begins with: some or all of an entry, or none of one.
data LongLine { entry: Entry, kept_bytes: u8, padding: u8, has_ending: Bool }

// The start of an entry's line, and then one byte over and over.
fn LongLine.bytes(self, size: Size) -> List<u8> {
  start = @entry.line().trim_suffix("\n").first_bytes(@kept_bytes)
  concat([start, List.filled(size, if @padding == '\n' { 0 } else { @padding })])
}

test "whatever a long line has in it, no more than one worker holds it" (
  long: LongLine,
  before: Epoch,
  depth: SmallDepth,
) {
  published = publish([before, Epoch { added: [long.entry] }])
  start = log_text(before.added)
  size = 2_000_000
  io.save("log", concat([start, long.bytes(size), if long.has_ending { "\n" } else { "" }]))

  // A buffer may grow to twice what's in it, and each worker has a small one of its own.
  workers = 1 << depth
  expect memory_for(published, workers) < 2 * size + workers * 400_000
}

// Where in the log the furthest read so far began, if there's been one.
fn furthest_read() -> Int? {
  Disk.read_at_yielding.calls.map(call => Int(call.args.at)).max()
}

// What a handoff had in it, and how far its worker had read by then.
data Received { stored: Size, furthest_read: Int? }

// Runs one worker on the saved log, against a stand-in for the combiner that never holds it up.
fn handoffs_from(share: Share, checkpoints: [Checkpoint], pace: Pace = Pace {}) -> List<Received> {
  log = io.open("log")
  var received = List<Received>()
  with Handoffs = mailbox.new() {
    _ = tasks.race(
      () => mailbox.serve(Handoffs, handoff => {
        received.push(Received { stored: handoff.parts.stored(), furthest_read: furthest_read() })
        Receipt {}
      }),
      () => work(log, log.size(), checkpoints, share, pace),
    )
  }

  received
}

// Some checkpoints, each of which has `spacing` more entries than the one before.
data Stretch { count: u8, spacing: Spacing }
type Stretches = List<Stretch> where it.size <= 3

table Spacing | entries: Size {
  no_entries  | 0
  one_entry   | 1
  a_few       | 40
}

test "however close the checkpoints are, a worker seldom waits for the combiner" (
  stretches: Stretches,
) {
  var published: List<Checkpoint> = [Checkpoint { entries: 0, root: model.root([]) }]
  var entries: Size = 0
  for stretch in stretches {
    for _ in 0..Int(stretch.count) {
      entries += stretch.spacing.entries
      published.push(Checkpoint { entries, root: model.root([]) })
    }
  }

  io.save("log", Entry { name: :lowest, value: none }.line().repeat(entries))
  waits = handoffs_from(Share { worker: 1, depth: 1 }, published).size
  expect 1 <= waits <= 1 + published.size / 100 + entries / 5_000
}

test "a worker hands in a new part only where its share may have changed" (
  entries: List<Entry>,
  checkpoints_after_each: MaxParts,
  depth: SmallDepth,
  worker: u8,
) {
  io.save("log", log_text(entries))
  published = List.filled_by((entries.size + 1) * checkpoints_after_each, at => Checkpoint {
    entries: at / checkpoints_after_each,
    root: [1; 32],
  })

  share = Share { worker: Int(worker) % (1 << depth), depth }
  stored = handoffs_from(share, published).sum(handoff => handoff.stored)

  // There's also the first part, and the first to say that the log doesn't go on.
  expect 1 <= stored <= 2 + entries.count(entry => share.has(entry.name.first_byte))
}

// Adds a checkpoint of `more` entries after the last, whose root is beside the point.
fn with_later_checkpoint(published: Roots, more: Size) -> Roots {
  entries = published.checkpoints[published.checkpoints.size - 1].entries + more
  Roots { checkpoints: published.checkpoints + [Checkpoint { entries, root: [1; 32] }] }
}

const short_pace = Pace { max_bytes: 5_000 }

test "whichever worker is fastest, none goes far into a long line after a false checkpoint" (
  epochs: Epochs,
  long: LongLine,
  more_entries: u16,
  depth: SmallDepth,
) {
  lie = Epoch { added: [long.entry], lie: :in_root }
  published = with_later_checkpoint(publish(epochs + [lie]), more_entries)
  sound = io.read("log")
  io.save("log", concat([sound, long.bytes(100_000), if long.has_ending { "\n" } else { "" }]))
  log = io.open("log")
  outcome = simulate(only: [], () => audit(log, published, 1 << depth, short_pace))
  expect outcome.verdict is :disagrees(_)
  expect outcome.agreed == (epochs.find_where(epoch => epoch.lie is not none) else epochs.size)
  expect furthest_read() is some(at) and at <= sound.size + 20_000
}

test "whichever worker is fastest, none goes from gap to gap after a false checkpoint" (
  entry: Entry,
  kept_bytes: u8,
  depth: SmallDepth,
) {
  published = with_later_checkpoint(publish(five_epochs(each(0, 4))), 3)
  sound = io.read("log")

  // Each gap is longer than a reader's chunk, and far shorter than a long line.
  line = LongLine { entry, kept_bytes, padding: 0, has_ending: true }.bytes(70_000) + ['\n']
  io.save("log", sound + line + line + line)
  log = io.open("log")
  expect simulate(only: [], () => audit(log, published, 1 << depth)).verdict is :disagrees(_)
  expect furthest_read() is some(at) and at < sound.size + line.size
}

test "whatever lines follow a checkpoint, a worker hands in its part before it has read many" (
  epochs: Epochs,
  long: LongLine,
  line_size: u16,
  worker: SmallDepth,
) {
  count = 100_000 / (Int(line_size) + 100)
  published = with_later_checkpoint(publish(epochs), count)
  sound = io.read("log")
  io.save("log", sound + List.filled(count, long.bytes(line_size) + ['\n']).flatten())
  first = handoffs_from(Share { worker, depth: 2 }, published.checkpoints, short_pace)[0]
  expect first.furthest_read is some(at) and at <= sound.size + 20_000
}

// Honest checkpoints after each of some values that are longer than a reader's first chunks.
test "a long line only makes a worker wait, in whatever order they reach it" {
  var log = "", published = List<Checkpoint>(), halves = [hashes.empty; 2]
  for at, name in [model.Name.lowest, :highest, :highest, :lowest] {
    value = "x".repeat(30_000 + at)
    log.add("set {codec.hex(name.key())} {value}\n")
    halves[Int(name == :highest)] = hashes.leaf(name.key(), value)
    published.push(Checkpoint { entries: at + 1, root: hashes.join(halves[0], halves[1]) })
  }

  io.save("log", log)
  (file, workers) = (io.open("log"), each(1, 4))
  expect simulate(
    only: [],
    () => audit(file, Roots { checkpoints: published }, workers, short_pace),
  ) == Outcome { agreed: 4, verdict: :all_agree(false) }
}

// Runs the combiner and one worker, on a log that has this entry `count` times, with a checkpoint
// after each. The other workers never get started. Returns how many of the entries it applied.
fn applied_while_others_stall(entry: Entry, count: Size, depth: Int, pace: Pace) -> Int {
  io.save("log", entry.line().repeat(count))
  log = io.open("log")
  root = model.root([entry])
  published = Roots {
    checkpoints: List.filled_by(count, at => Checkpoint { entries: at + 1, root }),
  }

  share = Share { worker: Int(entry.name.first_byte) >> (8 - depth), depth }
  with Handoffs = mailbox.new() {
    _ = tasks.race(
      () => tasks.sleep(1m),
      () => judging.combine(published, 1 << depth, pace),
      () => work(log, log.size(), published.checkpoints, share, pace),
    )
  }

  (_, some(rest)) = Log.lines[Log.lines.size - 1].cut_text(" applied=") else panic("no count")
  rest.cut(' ').0.to_int() else panic("no count")
}

test "one of many workers doesn't pile up parts without end, while the others are slow" {
  run_as_written()  // Damage to so large a log takes long, and shows nothing new.

  expect applied_while_others_stall(Entry { name: :half, value: :red }, 8_000, 7, Pace {}) < 7_000
}

type AnyDepth = Int where 1 <= it <= 7

test "however many workers are slow, another gets no further ahead than its allowance" (
  entry: Entry,
  depth: AnyDepth,
  max_parts: MaxParts,
  max_waiting: u8,
) {
  allowance = Int(max_waiting) >> depth
  applied = applied_while_others_stall(entry, 200, depth, Pace { max_parts, max_waiting })
  expect allowance < applied <= allowance + max_parts
}

// When a worker hands in its parts, and when it waits or stops.
import codec
import system { FakeDisk, FakeLog }
import ./audit { LongLine, MaxParts, Outcome, audit, five_epochs, publish }
import ./checkpoints { Roots }
import ./handoffs { Receipt }
import ./hashes
import ./judging
import ./model { Entry }
import ./operator { Epoch, Epochs, SmallDepth, log_text }

with Fs, Disk, FileInfo, FileControl = FakeDisk.new(), Log = FakeLog.new()

// Where in the log the furthest read so far began, if there's been one.
fn furthest_read() -> Int? {
  Disk.read_at_yielding.calls.map(call => Int(call.args.at)).max()
}

// What a handoff had in it, and how far its worker had read by then.
data Received { stored: Size, furthest_read: Int? }

// Runs one worker on the saved log, against a stand-in for the combiner that never holds it up.
fn handoffs_from(share: Share, checkpoints: [Checkpoint], pace: Pace = Pace {}) -> List<Received> {
  log = io.open("log")
  var received = List<Received>()
  with Handoffs = mailbox.new() {
    _ = tasks.race(
      () => mailbox.serve(Handoffs, handoff => {
        received.push(Received { stored: handoff.parts.stored(), furthest_read: furthest_read() })
        Receipt {}
      }),
      () => work(log, log.size(), checkpoints, share, pace),
    )
  }

  received
}

// Some checkpoints, each of which has `spacing` more entries than the one before.
data Stretch { count: u8, spacing: Spacing }
type Stretches = List<Stretch> where it.size <= 3

table Spacing | entries: Size {
  no_entries  | 0
  one_entry   | 1
  a_few       | 40
}

test "however close the checkpoints are, a worker seldom waits for the combiner" (
  stretches: Stretches,
) {
  var published: List<Checkpoint> = [Checkpoint { entries: 0, root: model.root([]) }]
  var entries: Size = 0
  for stretch in stretches {
    for _ in 0..Int(stretch.count) {
      entries += stretch.spacing.entries
      published.push(Checkpoint { entries, root: model.root([]) })
    }
  }

  io.save("log", Entry { name: :lowest, value: none }.line().repeat(entries))
  waits = handoffs_from(Share { worker: 1, depth: 1 }, published).size
  expect 1 <= waits <= 1 + published.size / 100 + entries / 5_000
}

test "a worker hands in a new part only where its share may have changed" (
  entries: List<Entry>,
  checkpoints_after_each: MaxParts,
  depth: SmallDepth,
  worker: u8,
) {
  io.save("log", log_text(entries))
  published = List.filled_by((entries.size + 1) * checkpoints_after_each, at => Checkpoint {
    entries: at / checkpoints_after_each,
    root: [1; 32],
  })

  share = Share { worker: Int(worker) % (1 << depth), depth }
  stored = handoffs_from(share, published).sum(handoff => handoff.stored)

  // There's also the first part, and the first to say that the log doesn't go on.
  expect 1 <= stored <= 2 + entries.count(entry => share.has(entry.name.first_byte))
}

// Adds a checkpoint of `more` entries after the last, whose root is beside the point.
fn with_later_checkpoint(published: Roots, more: Size) -> Roots {
  entries = published.checkpoints[published.checkpoints.size - 1].entries + more
  Roots { checkpoints: published.checkpoints + [Checkpoint { entries, root: [1; 32] }] }
}

const short_pace = Pace { max_held_bytes: 5_000, max_line_bytes: 5_000 }

test "whatever lines follow a checkpoint, a worker hands in its part before it has read many" (
  epochs: Epochs,
  long: LongLine,
  line_size: u16,
  worker: SmallDepth,
) {
  count = 100_000 / (Int(line_size) + 100)
  published = with_later_checkpoint(publish(epochs), count)
  sound = io.read("log")
  io.save("log", sound + List.filled(count, long.bytes(line_size) + ['\n']).flatten())
  first = handoffs_from(Share { worker, depth: 2 }, published.checkpoints, short_pace)[0]
  expect first.furthest_read is some(at) and at <= sound.size + 20_000
}

test "whichever worker is fastest, none goes far into a long line after a false checkpoint" (
  epochs: Epochs,
  long: LongLine,
  more_entries: u16,
  depth: SmallDepth,
) {
  lie = Epoch { added: [long.entry], lie: :in_root }
  published = with_later_checkpoint(publish(epochs + [lie]), more_entries)
  sound = io.read("log")
  io.save("log", concat([sound, long.bytes(100_000), if long.has_ending { "\n" } else { "" }]))
  log = io.open("log")
  outcome = simulate(only: [], () => audit(log, published, 1 << depth, short_pace))
  expect outcome.verdict is :disagrees(_)
  expect outcome.agreed == (epochs.find_where(epoch => epoch.lie is not none) else epochs.size)
  expect furthest_read() is some(at) and at <= sound.size + 20_000
}

test "whichever worker is fastest, none goes from gap to gap after a false checkpoint" (
  entry: Entry,
  kept_bytes: u8,
  depth: SmallDepth,
) {
  published = with_later_checkpoint(publish(five_epochs(each(0, 4))), 3)
  sound = io.read("log")

  // Each gap is longer than a reader's chunk, and far shorter than a long line.
  line = LongLine { entry, kept_bytes, padding: 0, has_ending: true }.bytes(70_000) + ['\n']
  io.save("log", sound + line + line + line)
  log = io.open("log")
  expect simulate(only: [], () => audit(log, published, 1 << depth)).verdict is :disagrees(_)
  expect furthest_read() is some(at) and at < sound.size + line.size
}

// Honest checkpoints after each of some values that are longer than a reader's first chunks.
test "a long line only makes a worker wait, in whatever order they reach it" {
  var log = "", published = List<Checkpoint>(), halves = [hashes.empty; 2]
  for at, name in [model.Name.lowest, :highest, :highest, :lowest] {
    value = "x".repeat(30_000 + at)
    log.add("set {codec.hex(name.key())} {value}\n")
    halves[Int(name == :highest)] = hashes.leaf(name.key(), value)
    published.push(Checkpoint { entries: at + 1, root: hashes.join(halves[0], halves[1]) })
  }

  io.save("log", log)
  (file, workers) = (io.open("log"), each(1, 4))
  expect simulate(
    only: [],
    () => audit(file, Roots { checkpoints: published }, workers, short_pace),
  ) == Outcome { agreed: 4, verdict: :all_agree(false) }
}

// Runs the combiner and one worker, on a log that has this entry `count` times, with a checkpoint
// after each. The other workers never get started. Returns how many of the entries it applied.
fn applied_while_others_stall(entry: Entry, count: Size, depth: Int, pace: Pace) -> Int {
  io.save("log", entry.line().repeat(count))
  log = io.open("log")
  root = model.root([entry])
  published = Roots {
    checkpoints: List.filled_by(count, at => Checkpoint { entries: at + 1, root }),
  }

  share = Share { worker: Int(entry.name.first_byte) >> (8 - depth), depth }
  with Handoffs = mailbox.new() {
    _ = tasks.race(
      () => tasks.sleep(1m),
      () => judging.combine(published, 1 << depth, pace),
      () => work(log, log.size(), published.checkpoints, share, pace),
    )
  }

  (_, some(rest)) = Log.lines[Log.lines.size - 1].cut_text(" applied=") else panic("no count")
  rest.cut(' ').0.to_int() else panic("no count")
}

test "one of many workers doesn't pile up parts without end, while the others are slow" {
  run_as_written()  // Damage to so large a log takes long, and shows nothing new.

  expect applied_while_others_stall(Entry { name: :half, value: :red }, 8_000, 7, Pace {}) < 7_000
}

type AnyDepth = Int where 1 <= it <= 7

test "however many workers are slow, another gets no further ahead than its allowance" (
  entry: Entry,
  depth: AnyDepth,
  max_held_parts: MaxParts,
  max_waiting_parts: u8,
) {
  allowance = Int(max_waiting_parts) >> depth
  applied =
    applied_while_others_stall(entry, 200, depth, Pace { max_held_parts, max_waiting_parts })
  expect allowance < applied <= allowance + max_held_parts
}

test "workers that are held up all get going again, in whatever order they run" (
  epochs: Epochs,
  depth: SmallDepth,
  max_held_parts: MaxParts,
  max_waiting_parts: u8,
) {
  published = publish(epochs.map(epoch => Epoch { ..epoch, lie: none }))
  log = io.open("log")
  pace = Pace { max_held_parts, max_waiting_parts: max_waiting_parts % 16 }
  expect simulate(only: [], () => audit(log, published, 1 << depth, pace))
    == Outcome { agreed: epochs.size, verdict: :all_agree(false) }
}

test "a verdict stops the workers that are still replaying" {
  entry = Entry { name: :lowest, value: none }
  io.save("log", entry.line().repeat(4 * lines_between_looks))
  checkpoints = [0, 4 * lines_between_looks].map(entries => Checkpoint { entries, root: [1; 32] })
  expect audit(io.open("log"), Roots { checkpoints }, 2).agreed == 0
  finished = Log.lines.filter(line => line.contains("worker finished"))
  expect finished.size == 2
    and not finished.any(line => line.contains(" read={4 * lines_between_looks} "))
}

// One worker's thread. It replays its share of the log, and hands in a part for each checkpoint.
import io
import system
import tasks
import server/mailbox
import ./audit { Stopped }
import ./checkpoints { Checkpoint, are_in_order }
import ./combiner { Part }
import ./forms { lines_of }
import ./handoffs { Handoff, Handoffs, has_sent_only_truth, has_told_of_no_failed_read }
import ./hashes { Hash }
import ./keys { Depth, Key }
import ./lines { Stop, Stops, has_read }
import ./progress { AuditProgress }
import ./rebuild
import ./replay { Obstacle, Replay }
import ./shares { Share }

// How many lines a worker reads between looks at the clock, and at whether it should stop.
const lines_per_batch = 16_384

// When a worker turns to the combiner. Only tests use other limits than these.
pub data Pace {
  // A handoff takes far longer than an entry does, so close checkpoints share one. Here and
  // below, a part that only repeats the one before doesn't count.
  max_parts: Size = 1_024,

  // How much of the log a worker reads while it holds a part back, and how much of one line while a
  // checkpoint before that line has yet to be judged. A gap in the line stops it sooner.
  max_bytes: Size = 16 << 20,

  // How many parts the combiner keeps for workers that are ahead, before it holds them up. That's
  // shared equally, and is enough that keys which come in order still keep several workers busy.
  max_waiting: Size = 1 << 19,
}

type Worker { replay: Replay, input: io.Reader, progress: AuditProgress }

pub fn work(log: io.File, log_size: Size, checkpoints: [Checkpoint], share: Share, pace: Pace) {
  proved require are_in_order(checkpoints)

  // A worker hands in nothing but the truth about the log.
  claim every file: List<u8> {
    if io.holds(log.name, file) and file.size == log_size {
      has_sent_only_truth(lines_of(file), checkpoints, share.depth)
    }
  }

  // It only says that the log is unreadable if a read has failed.
  claim has_told_of_no_failed_read() or io.Reader.fill failed _

  var worker = Worker {
    replay: Replay.new(share),
    input: log.reader(),
    progress: AuditProgress.start(checkpoints[checkpoints.size - 1].entries),
  }

  worker.hand_in_all(log, log_size, checkpoints, pace) catch Stopped(_) {}
  worker.progress.finish(worker.replay)
}

fn Worker.hand_in_all(
  edit self,
  log: io.File,
  log_size: Size,
  checkpoints: [Checkpoint],
  pace: Pace,
) {
  proved require are_in_order(checkpoints), @replay.lines_read == 0
  proved require @input.name == log.name, @input.position() == 0, @input.end == system.no_limit

  claim every file: List<u8> {
    if io.holds(log.name, file) and file.size == log_size {
      has_sent_only_truth(lines_of(file), checkpoints, old @replay.share.depth)
    }
  }

  var handoff = Handoff { worker: @replay.share.worker, first: 0 }, leash = Leash {}
  var last_basis: Basis? = none
  while checkpoints.get(handoff.end()) is some(checkpoint) {
    invariant @replay.share == old @replay.share and @input.name == log.name
    invariant if checkpoints.get(handoff.end()) is some(next) { @replay.lines_read <= next.entries }
    invariant handoff.worker == @replay.share.worker and 0 <= handoff.first
    invariant every part in handoff.parts.items() { part is :roots(_, _, _) }
    invariant if last_basis is some(basis) {
      handoff.parts.items().last() is some(part) and basis.gives(part, @replay)
    }

    invariant every file: List<u8> {
      if io.holds(@input.name, file) and file.size == log_size {
        has_read(@input, file, @replay.lines)
          and handoff.is_true(lines_of(file), checkpoints, @replay.share.depth)
          and has_sent_only_truth(lines_of(file), checkpoints, @replay.share.depth)
      }
    }

    halt = @replay_up_to(checkpoint.entries, log, leash) catch Obstacle(obstacle) {
      handoff.parts.push(:blocked(obstacle))
      return @hand_in(handoff)
    }

    match halt {
      :at_checkpoint => {
        if handoff.parts.size == 0 {
          leash = Leash {
            hand_in_at: @input.position() + pace.max_bytes,
            stops: Stops { at_gap: true, after_bytes: pace.max_bytes },
          }
        }

        // The size tells without a read, so what follows can neither slow the audit nor make it
        // fail.
        basis = Basis.of(@replay, checkpoint, log_goes_on: @input.position() < log_size)
        if basis == last_basis {
          handoff.parts.repeat_last()
        } else {
          handoff.parts.push(:roots(@hash(checkpoint), basis.log_goes_on, basis.unended_set))
          last_basis = basis
        }

        if not is_due(handoff, checkpoints, pace.max_parts) { continue }
      }
      :held_too_long => {}
      :before_long_line => {
        handoff.awaits_judging = true
        leash.stops = Stops {}
      }
    }

    @hand_in(replace(edit handoff, Handoff { worker: handoff.worker, first: handoff.end() }))
    leash.hand_in_at = system.no_limit
    last_basis = none
  }
}

// All that a worker's part depends on. While that stays the same, so does the part.
data Basis { applied: Size, levels: Depth, log_goes_on: Bool, unended_set: Key? }

fn Basis.of(replay: Replay, checkpoint: Checkpoint, log_goes_on: Bool) -> Basis {
  Basis {
    applied: replay.applied,
    levels: replay.levels_for(checkpoint),
    log_goes_on,
    unended_set: replay.unended_set,
  }
}

// Whether it's the part that was made on this basis, at some earlier point in the replay.
spec fn Basis.gives(self, part: Part, replay: Replay) -> Bool {
  @applied <= replay.tree.log.size
    and part is :roots(roots, log_goes_on, unended_set)
    and roots == rebuild.roots(replay.tree.log[..@applied], replay.share.depth, @levels)
    and log_goes_on == @log_goes_on
    and unended_set == @unended_set
}

fn Worker.hash(edit self, checkpoint: Checkpoint) -> List<Hash> {
  @progress.enter(:hashing)
  roots = @replay.roots_for(checkpoint)
  @progress.enter(:replaying)
  @progress.log_if_due(@replay)
  roots
}

// No part is held back for more than one batch of lines, since it may settle the verdict.
fn is_due(handoff: Handoff, checkpoints: [Checkpoint], max_parts: Size) -> Bool {
  next = checkpoints.get(handoff.end()) else return true
  handoff.parts.stored() >= max_parts
    or next.entries - checkpoints[handoff.first].entries > lines_per_batch
}

// How far a worker may read without a word to the combiner. A checkpoint that it has passed may be
// false, and whatever follows that mustn't take the time or the memory that the verdict needs.
data Leash { hand_in_at: Int = system.no_limit, stops: Stops = Stops {} }

type Halt = at_checkpoint | held_too_long | before_long_line

fn Worker.replay_up_to(edit self, entries: Size, log: io.File, leash: Leash) -> Halt {
  proved require @replay.lines_read <= entries, @input.name == log.name

  claim @replay.share == old @replay.share, @input.name == log.name
  claim @replay.lines_read <= entries, (old @replay.tree.log).is_prefix_of(@replay.tree.log)
  claim if succeeds and result is :at_checkpoint { @replay.lines_read == entries }
  claim if fails Obstacle(obstacle) { obstacle.line_number == @replay.lines_read + 1 <= entries }
  claim if fails Obstacle(obstacle) and obstacle.cause is :unreadable(_) { io.Reader.fill failed _ }
  claim every file: List<u8> {
    if io.holds(@input.name, file) and has_read(old @input, file, old @replay.lines) {
      (if succeeds { has_read(@input, file, @replay.lines) })
        and @replay.lines.is_prefix_of(lines_of(file))
        and if fails Obstacle(obstacle) { obstacle.is_in(lines_of(file)) }
    }
  }

  while @replay.lines_read < entries {
    invariant @replay.share == old @replay.share and @input.name == log.name
    invariant @replay.lines_read <= entries
    invariant (old @replay.tree.log).is_prefix_of(@replay.tree.log)
    invariant every file: List<u8> {
      if io.holds(@input.name, file) and has_read(old @input, file, old @replay.lines) {
        has_read(@input, file, @replay.lines)
      }
    }

    start = @input.position()
    if start >= leash.hand_in_at { return :held_too_long }
    @replay.read_line(edit @input, leash.stops) catch e {
      match e {
        Obstacle(obstacle) => fail obstacle
        Stop(_) => {
          @input = log.reader(at: start)
          return :before_long_line
        }
        io.Error(error) => {
          if tasks.is_canceled() { fail Stopped {} }
          fail @replay.obstacle(:unreadable(error))
        }
      }
    }

    if @replay.lines_read % lines_per_batch == 0 {
      if not tasks.yield_now() { fail Stopped {} }
      @progress.log_if_due(@replay)
    }
  }

  :at_checkpoint
}

fn Worker.hand_in(edit self, take handoff: Handoff) {
  @progress.enter(:waiting)

  // With no time limit, the call fails only when the combiner has ended.
  _ = mailbox.call(Handoffs, handoff) catch _ { fail Stopped {} }
  @progress.enter(:replaying)
}

// One worker's thread. It replays its share of the log, and hands in a part for each checkpoint.
// pace.stet says when.
part proofs/worker

import io
import system
import tasks
import server/mailbox
import ./audit { Stopped }
import ./checkpoints { Checkpoint, are_in_order }
import ./forms { lines_of }
import ./handoffs { Handoff, Handoffs, has_sent_only_truth, has_told_of_no_failed_read }
import ./keys { Depth, Key }
import ./lines { Stop, has_read }
import ./pace { Pace, Pacer, Wait }
import ./progress { AuditProgress }
import ./replay { Obstacle, Replay }
import ./shares { Share }

// How many lines a worker reads between looks at the clock, and at whether it should stop.
const lines_between_looks = 16_384

type Worker {
  checkpoints: [Checkpoint],
  replay: Replay,
  input: io.Reader,
  progress: AuditProgress,
  pacer: Pacer,
  held: Handoff,              // The parts that it has yet to hand in.
  last_basis: Basis? = none,  // What the last of those was made from.
}

pub fn work(log: io.File, log_size: Size, checkpoints: [Checkpoint], share: Share, pace: Pace) {
  proved require are_in_order(checkpoints)

  // A worker hands in nothing but the truth about the log.
  claim every file: List<u8> {
    if io.holds(log.name, file) and file.size == log_size {
      has_sent_only_truth(lines_of(file), checkpoints, share.depth)
    }
  }

  // It only says that the log is unreadable if a read has failed.
  claim has_told_of_no_failed_read() or io.Reader.fill failed _

  var worker = Worker {
    checkpoints,
    replay: Replay.new(share),
    input: log.reader(),
    progress: AuditProgress.start(checkpoints[checkpoints.size - 1].entries),
    pacer: Pacer.new(pace),
    held: Handoff { worker: share.worker, first: 0 },
  }

  worker.hand_in_all(log, log_size) catch Stopped(_) {}
  worker.progress.finish(worker.replay)
}

fn Worker.hand_in_all(edit self, log: io.File, log_size: Size) {
  proved require are_in_order(@checkpoints), @replay.lines_read == 0
  proved require @input.name == log.name, @input.position() == 0, @input.end == system.no_limit
  proved require @is_in_order(), @held.end() == 0

  claim every file: List<u8> {
    if io.holds(log.name, file) and file.size == log_size {
      has_sent_only_truth(lines_of(file), @checkpoints, old @replay.share.depth)
    }
  }

  claim has_told_of_no_failed_read() or io.Reader.fill failed _

  for index, checkpoint in @checkpoints {
    invariant @replay.share == old @replay.share and @input.name == log.name
    invariant if @checkpoints.get(index) is some(next) { @replay.lines_read <= next.entries }
    invariant @is_in_order() and @held.end() == index and has_told_of_no_failed_read()
    invariant every file: List<u8> {
      if io.holds(log.name, file) and file.size == log_size {
        has_read(@input, file, @replay.lines) and @holds_and_has_sent_truth(file)
      }
    }

    if @pacer.is_due_before_checkpoint(checkpoint, @held.parts.stored()) { @hand_in(:for_room) }
    @replay_up_to(checkpoint.entries, log) catch Obstacle(obstacle) {
      @held.parts.push(:blocked(obstacle))
      break
    }

    // The size tells without a read, so what follows can neither slow the audit nor make it fail.
    @add_part(checkpoint, log_goes_on: @input.position() < log_size)
  }

  @hand_in(:for_room)
}

fn Worker.replay_up_to(edit self, entries: Size, log: io.File) {
  proved require @replay.lines_read <= entries, @input.name == log.name, @is_in_order()

  claim @replay.share == old @replay.share, @input.name == log.name
  claim @is_in_order(), @held.end() == (old @held).end()
  claim has_told_of_no_failed_read()
  claim if succeeds { @replay.lines_read == entries }
  claim if fails Obstacle(obstacle) { obstacle.line_number == @replay.lines_read + 1 <= entries }
  claim if fails Obstacle(obstacle) and obstacle.cause is :unreadable(_) { io.Reader.fill failed _ }
  claim every file: List<u8> {
    if io.holds(log.name, file) and has_read(old @input, file, old @replay.lines) {
      (if succeeds { has_read(@input, file, @replay.lines) })
        and @replay.lines.is_prefix_of(lines_of(file))
        and if fails Obstacle(obstacle) { obstacle.is_in(lines_of(file)) }
    }
  }

  claim every file: List<u8> {
    if (old self).holds_truth(file) { @holds_and_has_sent_truth(file) }
  }

  while @replay.lines_read < entries {
    invariant @replay.share == old @replay.share and @input.name == log.name
    invariant @replay.lines_read <= entries
    invariant @is_in_order() and @held.end() == (old @held).end()
    invariant has_told_of_no_failed_read()
    invariant every file: List<u8> {
      if io.holds(log.name, file) and has_read(old @input, file, old @replay.lines) {
        has_read(@input, file, @replay.lines)
      }
    }

    invariant every file: List<u8> {
      if (old self).holds_truth(file) { @holds_and_has_sent_truth(file) }
    }

    if @pacer.is_due_before_line(@input.position()) { @hand_in(:for_room) }
    @read_line(log) catch Stop(_) { @hand_in(:for_judging) }
  }
}

// If it fails with a Stop, it has gone back to the start of the line.
fn Worker.read_line(edit self, log: io.File) {
  proved require @input.name == log.name

  claim @replay.share == old @replay.share, @input.name == log.name
  claim (old @replay.tree.log).is_prefix_of(@replay.tree.log)
  claim @replay.lines_read <= old @replay.lines_read + 1
  claim if fails Stop(_) | Obstacle(_) { @replay.lines == old @replay.lines }
  claim if fails Obstacle(obstacle) { obstacle.line_number == @replay.lines_read + 1 }
  claim if fails Obstacle(obstacle) and obstacle.cause is :unreadable(_) { io.Reader.fill failed _ }
  claim every file: List<u8> {
    if io.holds(log.name, file) and has_read(old @input, file, old @replay.lines) {
      (if succeeds or fails Stop(_) { has_read(@input, file, @replay.lines) })
        and @replay.lines.is_prefix_of(lines_of(file))
        and if fails Obstacle(obstacle) { obstacle.is_in(lines_of(file)) }
    }
  }

  start = @input.position()
  @replay.read_line(edit @input, @pacer.stops()) catch e {
    match e {
      Obstacle(obstacle) => fail obstacle
      Stop(stop) => {
        @input = log.reader(at: start)
        fail stop
      }
      io.Error(error) => {
        if tasks.is_canceled() { fail Stopped {} }
        fail @replay.obstacle(:unreadable(error))
      }
    }
  }

  if @replay.lines_read % lines_between_looks == 0 {
    if not tasks.yield_now() { fail Stopped {} }
    @progress.log_if_due(@replay)
  }
}

// Where checkpoints are close, most find the share as it was, and then there's nothing to hash.
fn Worker.add_part(edit self, checkpoint: Checkpoint, log_goes_on: Bool) {
  proved require @is_in_order()

  claim @is_in_order(), @held.first == old @held.first, @replay.lines == old @replay.lines
  claim @replay.share == old @replay.share, @replay.lines_read == old @replay.lines_read
  claim @held.parts.items().last() is some(part)
    and identical(@held.parts.items(), (old @held.parts).items() + [part])
    and Basis.of(old @replay, checkpoint, log_goes_on).gives(part, old @replay)

  @pacer.note_part(checkpoint, @input.position())
  basis = Basis.of(@replay, checkpoint, log_goes_on)
  if basis == @last_basis { return @held.parts.repeat_last() }

  @progress.enter(:hashing)
  @held.parts.push(:roots(@replay.roots_for(checkpoint), log_goes_on, basis.unended_set))
  @last_basis = basis
  @progress.enter(:replaying)
  @progress.log_if_due(@replay)
}

// All that a worker's part depends on. While that stays the same, so does the part.
data Basis { applied: Size, levels: Depth, log_goes_on: Bool, unended_set: Key? }

fn Basis.of(replay: Replay, checkpoint: Checkpoint, log_goes_on: Bool) -> Basis {
  Basis {
    applied: replay.applied,
    levels: replay.levels_for(checkpoint),
    log_goes_on,
    unended_set: replay.unended_set,
  }
}

fn Worker.hand_in(edit self, wait: Wait) {
  claim @held.worker == old @held.worker, @held.first == (old @held).end(), @held.parts.size == 0
  claim @last_basis is none
  claim if (old @held).blames_no_read() { has_told_of_no_failed_read() }
  claim every file: List<u8> {
    if (old self).holds_truth(file) { @holds_and_has_sent_truth(file) }
  }

  var handoff = replace(edit @held, Handoff { worker: @held.worker, first: @held.end() })
  handoff.wait = wait
  @last_basis = none
  @pacer.note_handoff(wait)
  @progress.enter(:waiting)

  // With no time limit, the call fails only when the combiner has ended.
  _ = mailbox.call(Handoffs, handoff) catch _ { fail Stopped {} }
  @progress.enter(:replaying)
}

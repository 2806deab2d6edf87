// Runs the workers and the combiner at the same time, each on a thread of its own.
import cores
import io
import streams
import system
import tasks
import server/mailbox
import ./checkpoints { Checkpoint }
import ./combiner { Combiner, Part, Verdict }
import ./replay { Obstacle, Replay }
import ./shares { Share, Workers }

// The first `agreed` checkpoints are honest, and the verdict is about the next.
pub data Outcome { agreed: Size, verdict: Verdict }

// The audit was canceled, or a worker's work is no longer wanted.
pub data Stopped {}

data Handoff { worker: Int, part: Part }
data Receipt {}

locked port Handoffs = mailbox.Mailbox<Handoff, Receipt>

// How many lines a worker reads before it looks whether it should stop.
const lines_per_batch = 16_384

pub fn run(log: io.File, checkpoints: [Checkpoint], workers: Workers) -> Outcome {
  all_shares = shares.divide(workers)
  with Handoffs = mailbox.new() {
    // Once the combiner has a verdict, the race cancels any workers that are still going.
    (_, outcome) = tasks.race(
      () => cores.each(workers + 1, core => {
        // Core 0 is left to the combiner, so that no worker's hashing holds up the others'
        // receipts.
        if core > 0 { work(log, checkpoints, all_shares[core - 1]) }
      }),
      () => combine(checkpoints, workers),
    )

    outcome else fail Stopped {}
  }
}

// Returns none if it's canceled before there's a verdict.
fn combine(checkpoints: [Checkpoint], workers: Workers) -> Outcome? {
  var combiner = Combiner.new(checkpoints, workers)
  loop {
    (ticket, handoff) = try mailbox.receive(Handoffs)
    combiner.accept(handoff.worker, handoff.part)
    Handoffs.reply(ticket, Receipt {})
    if combiner.verdict is some(verdict) { return Outcome { agreed: combiner.agreed, verdict } }
  }
}

type Worker { replay: Replay, lines: streams.LineReader }

fn work(log: io.File, checkpoints: [Checkpoint], share: Share) {
  var worker = Worker {
    replay: Replay.new(share),
    lines: streams.LineReader.new_fail_fast(system.no_limit),
  }

  worker.hand_in_all(log, checkpoints) catch Stopped(_) {}
}

fn Worker.hand_in_all(edit self, log: io.File, checkpoints: [Checkpoint]) {
  for checkpoint in checkpoints {
    @replay_up_to(log, checkpoint.entries) catch Obstacle(obstacle) {
      return @hand_in(:blocked(obstacle))
    }

    @hand_in(:roots(@replay.roots_for(checkpoint)))
  }
}

fn Worker.replay_up_to(edit self, log: io.File, entries: Size) {
  while @replay.lines_read < entries {
    has_line = log.next_line(edit @lines) catch e {
      if tasks.is_canceled() { fail Stopped {} }
      fail @replay.obstacle(:unreadable(e))
    }

    if not has_line { fail @replay.obstacle(:log_ends) }
    @replay.add_line(@lines.line_with_ending())
    if @replay.lines_read % lines_per_batch == 0 and not tasks.yield_now() { fail Stopped {} }
  }
}

fn Worker.hand_in(self, take part: Part) {
  // With no time limit, the call fails only when the combiner has ended.
  _ = mailbox.call(Handoffs, Handoff { worker: @replay.share.worker, part }) catch _ {
    fail Stopped {}
  }
}

// Runs the workers and the combiner at the same time, each on a thread of its own.
import cores
import io
import tasks
import server/mailbox
import ./checkpoints { Roots, are_in_order }
import ./combiner { Verdict }
import ./forms { lines_of }
import ./handoffs {
  Handoffs, has_heard_of_no_failed_read, has_received_only_truth, has_received_only_what_was_sent,
  has_sent_only_truth, has_told_of_no_failed_read,
}
import ./judging
import ./pace { Pace }
import ./shares { Workers }
import ./truth
import ./worker { work }

// The first `agreed` checkpoints are honest, and the verdict is about the next.
pub data Outcome { agreed: Size, verdict: Verdict }

// How many of the log's entries the checkpoints that agreed cover.
pub fn Outcome.entries_covered(self, roots: Roots) -> Size {
  roots.checkpoints[..@agreed].last()?.entries else 0
}

pub spec fn Outcome.blames_a_read(self) -> Bool {
  @verdict is :unverified(obstacle) and obstacle.cause is :unreadable(_)
}

// The audit was canceled, or a worker's work is no longer wanted.
pub data Stopped {}

// Fails if the log's size or time is no longer what it was `at_start`.
pub fn run(
  log: io.File,
  at_start: io.Stat,
  roots: Roots,
  workers: Workers,
  pace: Pace = Pace {},
) -> Outcome {
  proved require are_in_order(roots.checkpoints)

  // The outcome is the truth about the file, however the workers' reads and handoffs interleave.
  spec depth = workers.trailing_zeros()
  claim every file: List<u8> {
    if succeeds and io.holds(log.name, file) and has_received_only_what_was_sent() {
      truth.is_right(result.agreed, result.verdict, lines_of(file), roots, depth)
    }
  }

  // It only says that the log is unreadable if a read has failed.
  claim not (succeeds and has_received_only_what_was_sent() and result.blames_a_read())
    or io.Reader.fill failed _

  checkpoints = roots.checkpoints
  log_size = log.size()
  all_shares = shares.divide(workers)
  found = with Handoffs = mailbox.new() {
    // Once the combiner has a verdict, the race cancels any workers that are still going.
    (_, outcome) = tasks.race(
      () => cores.each(workers + 1, core => {
        // Core 0 is left to the combiner, so that no worker's hashing holds up the others'
        // receipts.
        if core > 0 { work(log, log_size, checkpoints, all_shares[core - 1], pace) }
      }),
      () => judging.combine(roots, workers, pace),
    )

    // The combiner is right if it receives only the truth, and that's all that the workers send.
    prove every file: List<u8> {
      if outcome is some(ended) and has_received_only_truth(lines_of(file), checkpoints, depth) {
        truth.is_right(ended.agreed, ended.verdict, lines_of(file), roots, depth)
      }
    }

    prove every file: List<u8> {
      if io.holds(log.name, file) { has_sent_only_truth(lines_of(file), checkpoints, depth) }
    }

    prove every file: List<u8> {
      if io.holds(log.name, file) and has_received_only_what_was_sent() {
        has_received_only_truth(lines_of(file), checkpoints, depth)
      }
    }

    // Likewise for a read that's said to have failed.
    prove if outcome is some(ended) and has_heard_of_no_failed_read() { not ended.blames_a_read() }
    prove has_told_of_no_failed_read() or io.Reader.fill failed _
    prove not (has_told_of_no_failed_read() and has_received_only_what_was_sent())
      or has_heard_of_no_failed_read()

    outcome else fail Stopped {}
  }

  // Otherwise the workers may have read pieces of two different logs. A longer file counts too,
  // since nothing shows whether it was added to or written again.
  if log.stat() != at_start { fail log.error(:changed) }
  judging.log_verdict(found, checkpoints)
  found
}

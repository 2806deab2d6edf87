// The combiner's task. It takes the workers' handoffs, has the checkpoints judged and logs what it
// finds. It holds a worker up by putting off its receipt.
import codec
import logging
import server/mailbox
import ./audit { Outcome }
import ./checkpoints { Checkpoint, Roots }
import ./combiner { Combiner, true_parts_make_a_true_verdict }
import ./forms { lines_of }
import ./handoffs {
  Handoff, Handoffs, Receipt, has_heard_of_no_failed_read, has_received_only_truth,
}
import ./pace { Pace }
import ./shares { Workers }
import ./truth

// Returns none if it's canceled before there's a verdict.
pub fn combine(roots: Roots, workers: Workers, pace: Pace) -> Outcome? {
  spec checkpoints = roots.checkpoints
  spec depth = workers.trailing_zeros()
  claim every file: List<u8> {
    if result is some(outcome) and has_received_only_truth(lines_of(file), checkpoints, depth) {
      truth.is_right(outcome.agreed, outcome.verdict, lines_of(file), roots, depth)
    }
  }

  claim if result is some(outcome) and has_heard_of_no_failed_read() { not outcome.blames_a_read() }

  var combiner = Combiner.new(roots, workers), owed = List<OwedReceipt>()
  loop {
    invariant if has_heard_of_no_failed_read() { combiner.was_told_of_no_failed_read() }
    invariant every file: List<u8> {
      if has_received_only_truth(lines_of(file), checkpoints, depth) {
        combiner.was_told_truth(lines_of(file), depth)
      }
    }

    (ticket, handoff) = try mailbox.receive(Handoffs)
    allowance = pace.allowance(handoff.wait, workers)
    owed.push(OwedReceipt { ticket, worker: handoff.worker, allowance })
    accept(edit combiner, handoff)

    // A worker that needn't wait for the judging carries on meanwhile.
    send_due(edit owed, combiner)
    judge_all(edit combiner)
    verdict = combiner.verdict else {
      send_due(edit owed, combiner)
      continue
    }

    prove every file: List<u8> {
      if combiner.was_told_truth(lines_of(file), depth) {
        truth.is_right(combiner.agreed, verdict, lines_of(file), roots, depth)
      }
    } by {
      true_parts_make_a_true_verdict(combiner, lines_of(file), depth)
    }

    return Outcome { agreed: combiner.agreed, verdict }
  }
}

// The worker has to wait until no more than `allowance` of its parts are waiting.
data OwedReceipt { ticket: mailbox.Ticket, worker: Int, allowance: Size }

fn send_due(edit owed: List<OwedReceipt>, combiner: Combiner) {
  for at in reverse 0..owed.size {
    if combiner.waiting_from(owed[at].worker) <= owed[at].allowance {
      Handoffs.reply(owed.swap_remove(at).ticket, Receipt {})
    }
  }
}

fn accept(edit combiner: Combiner, take handoff: Handoff) {
  claim combiner.roots == old combiner.roots
  claim if (old handoff).blames_no_read() and (old combiner).was_told_of_no_failed_read() {
    combiner.was_told_of_no_failed_read()
  }

  claim every file: List<u8> {
    every depth in 0..=7 {
      if (old handoff).is_true(lines_of(file), combiner.roots.checkpoints, depth)
          and (old combiner).was_told_truth(lines_of(file), depth) {
        combiner.was_told_truth(lines_of(file), depth)
      }
    }
  }

  combiner.accept(handoff.worker, handoff.first, take handoff.parts)
}

fn judge_all(edit combiner: Combiner) {
  claim combiner.roots == old combiner.roots, combiner.handed == old combiner.handed
  claim not combiner.can_judge()

  while combiner.can_judge() {
    index = combiner.agreed
    combiner.judge_next()
    if combiner.agreed > index {
      numbers = numbers_of(combiner.roots.checkpoints, index)
      logging.log(:debug, "checkpoint agrees", numbers: numbers)
    }
  }
}

fn numbers_of(checkpoints: [Checkpoint], index: Int) -> [(LogLine, Int); 2] {
  [("checkpoint", index + 1), ("entries", checkpoints[index].entries)]
}

pub fn log_verdict(outcome: Outcome, checkpoints: [Checkpoint]) {
  index = outcome.agreed
  match outcome.verdict {
    :all_agree(_) =>
      logging.log(:info, "every checkpoint agrees", numbers: numbers_of(checkpoints, index - 1))
    :unverified(_) =>
      logging.log(:error, "checkpoint can't be checked", numbers: numbers_of(checkpoints, index))
    :bad_roots(_) =>
      logging.log(:error, "checkpoint can't be checked", numbers: [("checkpoint", index + 1)])
    :disagrees(found) => logging.log(
      :warn,
      "checkpoint disagrees",
      fields: [
        ("published", "{codec.hex(checkpoints[index].root)}"),
        ("rebuilt", "{codec.hex(found.rebuilt_root)}"),
      ],
      numbers: numbers_of(checkpoints, index),
    )
  }
}

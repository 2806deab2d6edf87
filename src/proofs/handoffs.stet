// How the truth of the handoffs is followed from the workers to the combiner.
part of handoffs

import ../checkpoints { Checkpoint }
import ../shares { Share }

pub spec fn has_sent_only_truth(lines: [[u8]], checkpoints: [Checkpoint], depth: Int) -> Bool {
  (every mailbox.call<Handoff, Receipt>(_, sent) returned _ {
    sent.is_true(lines, checkpoints, depth)
  })
    and (every mailbox.call<Handoff, Receipt>(_, sent) failed _ {
      sent.is_true(lines, checkpoints, depth)
    })
}

pub spec fn has_received_only_truth(lines: [[u8]], checkpoints: [Checkpoint], depth: Int) -> Bool {
  every mailbox.receive<Handoff, Receipt>(_) returned received {
    if received is some((_, handoff)) { handoff.is_true(lines, checkpoints, depth) }
  }
}

pub spec fn Handoff.is_true(self, lines: [[u8]], checkpoints: [Checkpoint], depth: Int) -> Bool {
  0 <= depth <= 7 and every at, part in @parts.items() {
    checkpoints.get(@first + at) is some(checkpoint)
      and part.is_true(lines, Share { worker: @worker, depth }, checkpoint)
  }
}

pub spec fn has_told_of_no_failed_read() -> Bool {
  (every mailbox.call<Handoff, Receipt>(_, sent) returned _ { sent.blames_no_read() })
    and (every mailbox.call<Handoff, Receipt>(_, sent) failed _ { sent.blames_no_read() })
}

pub spec fn has_heard_of_no_failed_read() -> Bool {
  every mailbox.receive<Handoff, Receipt>(_) returned received {
    if received is some((_, handoff)) { handoff.blames_no_read() }
  }
}

pub spec fn Handoff.blames_no_read(self) -> Bool {
  every part in @parts.items() { not part.blames_a_read() }
}

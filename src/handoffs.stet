// What passes between the workers' threads and the combiner's.
part proofs/handoffs

import server/mailbox
import ./pace { Wait }
import ./parts { Parts }

// A worker's parts for some checkpoints in a row, from the one at index `first`.
pub data Handoff { worker: Int, first: Int, parts: Parts = Parts.new(), wait: Wait = :for_room }

// The index of the checkpoint after its last.
pub fn Handoff.end(self) -> Int { @first + @parts.size }

pub data Receipt {}

pub locked port Handoffs = mailbox.Mailbox<Handoff, Receipt>

// All that's assumed of the mailbox, which has no claims. It may still lose, repeat or reorder
// handoffs, since the combiner refuses a part that isn't the next that its worker owes.
pub spec fn has_received_only_what_was_sent() -> Bool {
  every handoff: Handoff { not was_received(handoff) or was_sent(handoff) }
}

spec fn was_received(handoff: Handoff) -> Bool {
  any mailbox.receive<Handoff, Receipt>(_) returned received {
    received is some((_, got)) and identical(got, handoff)
  }
}

spec fn was_sent(handoff: Handoff) -> Bool {
  (any mailbox.call<Handoff, Receipt>(_, sent) returned _ { identical(sent, handoff) })
    or (any mailbox.call<Handoff, Receipt>(_, sent) failed _ { identical(sent, handoff) })
}

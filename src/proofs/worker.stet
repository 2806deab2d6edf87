// What stays true of a worker from one line to the next.
part of worker

import ../combiner { Part }
import ../rebuild

// Whether its parts are its own and blame no read, and the last is the one that `last_basis` gives.
spec fn Worker.is_in_order(self) -> Bool {
  @held.worker == @replay.share.worker
    and 0 <= @held.first
    and @held.blames_no_read()
    and if @last_basis is some(basis) {
      @held.parts.items().last() is some(part) and basis.gives(part, @replay)
    }
}

spec fn Worker.holds_truth(self, file: [u8]) -> Bool {
  @held.is_true(lines_of(file), @checkpoints, @replay.share.depth)
}

spec fn Worker.holds_and_has_sent_truth(self, file: [u8]) -> Bool {
  @holds_truth(file) and has_sent_only_truth(lines_of(file), @checkpoints, @replay.share.depth)
}

// Whether it's the part that was made on this basis, at some earlier point in the replay.
spec fn Basis.gives(self, part: Part, replay: Replay) -> Bool {
  @applied <= replay.tree.log.size
    and part is :roots(roots, log_goes_on, unended_set)
    and roots == rebuild.roots(replay.tree.log[..@applied], replay.share.depth, @levels)
    and log_goes_on == @log_goes_on
    and unended_set == @unended_set
}

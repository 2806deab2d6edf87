// One worker's part of the map, as of the lines that it has read. Every worker reads the whole log
// and applies only its share, so they need nothing from each other.
import io
import ./checkpoints { Checkpoint }
import ./forms { entry_in, mutations_in }
import ./hashes { Hash }
import ./keys
import ./lines { without_ending }
import ./mutations
import ./rebuild
import ./shares { Share, owned }
import ./tree { Tree }

pub type Replay {
  pub readonly share: Share,
  pub readonly lines_read: Size = 0,
  pub readonly applied: Size = 0,
  pub readonly tree: Tree,
  pub readonly lines: ProofOnly<List<List<u8>>> = proof_only([]),  // All that it has got past.
}
  claim @lines.size == @lines_read, gets_past(@share, @lines)
  claim @tree.log == owned(mutations_in(@lines), @share.depth, @share.worker)
  claim every mutation in @tree.log { @share.owns(mutation.key) }

// Why a worker can't get past a line of the log.
pub data Obstacle { line_number: Int, cause: Cause }
pub type Cause = not_a_mutation | unfinished_line | log_ends | unreadable(io.Error)

// Whether the log with these lines does have that fault there. Any read may fail.
pub spec fn Obstacle.is_in(self, lines: [[u8]]) -> Bool {
  line = lines.get(@line_number - 1)
  1 <= @line_number <= lines.size + 1 and match @cause {
    :not_a_mutation => line is some(bad) and bad.ends_with("\n") and entry_in(bad) is none
    :unfinished_line => line is some(cut) and not cut.ends_with("\n")
    :log_ends => line is none
    :unreadable(_) => true
  }
}

pub fn Replay.new(share: Share) -> Replay {
  claim result.share == share, result.tree.log.size == 0, result.lines.size == 0

  Replay { share, tree: Tree.new() }
}

// Takes the log's next line, with its ending. A line without one may have lost part of its value,
// which would make an honest root look false.
pub fn Replay.add_line(edit self, line: [u8]) {
  // A well-formed line is applied by its key's owner, and by nobody else.
  claim if entry_in(line) is some(mutation) {
    succeeds
      and @tree.log == old @tree.log + if @share.owns(mutation.key) { [mutation] } else { [] }
  }

  // Nobody applies a bad line, and it stops at least one worker.
  claim if entry_in(line) is none { @tree.log == old @tree.log }
  claim if entry_in(line) is none and @share.worker == checker_of(line, @share.depth) { fails }

  claim if succeeds { line.ends_with("\n") and @lines_read == old @lines_read + 1 }
  claim @lines == if succeeds { old @lines + [line] } else { old @lines }
  claim if fails obstacle {
    @lines_read == old @lines_read
      and obstacle.line_number == @lines_read + 1
      and if line.ends_with("\n") {
        obstacle.cause is :not_a_mutation
      } else {
        obstacle.cause is :unfinished_line
      }
  }

  claim @share == old @share

  if not line.ends_with("\n") { fail @obstacle(:unfinished_line) }
  proof mutations.reads_just_the_forms(without_ending(line))
  entry = mutations.split(without_ending(line)) else fail @obstacle(:not_a_mutation)
  leading_byte = entry.leading_byte() else fail @obstacle(:not_a_mutation)
  if @share.has(leading_byte) {
    mutation = entry.mutation() else fail @obstacle(:not_a_mutation)
    @tree.apply(mutation)
    @applied += 1
  }

  @lines_read += 1
  @lines = proof_only(@lines + [line])
}

// Whether none of the lines is a bad one that it's up to this worker to notice.
pub spec fn gets_past(share: Share, lines: [[u8]]) -> Bool {
  every line in lines {
    entry_in(line) is not none or checker_of(line, share.depth) != share.worker
  }
}

// The worker that looks at the whole of a line. That's the one whose share has the two digits where
// a key would begin, and if those aren't digits, every worker refuses the line.
pub spec fn checker_of(line: [u8], depth: Int) -> Int {
  require 0 <= depth <= 7

  claim 0 <= result < 1 << depth

  at = if line.starts_with("set ") { 4 } else { 7 }
  if line.size < at + 2 { return 0 }
  ((16 * digit_of(line[at]) + digit_of(line[at + 1])) % 256) >> (8 - depth)
}

pub fn Replay.obstacle(self, take cause: Cause) -> Obstacle {
  Obstacle { line_number: @lines_read + 1, cause }
}

// Returns the share's root. If the checkpoint lists subtrees that are smaller than a share, it
// returns the roots of those in this one instead.
pub fn Replay.roots_for(edit self, checkpoint: Checkpoint) -> List<Hash> {
  claim result == rebuild.roots(@tree.log, @share.depth, max(checkpoint.depth() - @share.depth, 0))
  claim @tree.log == old @tree.log, @share == old @share, @lines_read == old @lines_read
  claim @lines == old @lines

  prove every a in @tree.log {
    every b in @tree.log { keys.same_prefix(b.key, a.key, @share.depth) }
  } by {
    shares.same_number_is_same_prefix(b.key, a.key, @share.depth)
  }

  @tree.roots(@share.depth, max(checkpoint.depth() - @share.depth, 0))
}

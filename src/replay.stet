// One worker's part of the map, as of the lines that it has read. Every worker reads the whole log
// and applies only its share, so they need nothing from each other.
import io
import ./checkpoints { Checkpoint }
import ./hashes { Hash }
import ./mutations
import ./shares { Share }
import ./tree { Tree }

pub type Replay {
  pub readonly share: Share,
  pub readonly lines_read: Size = 0,
  pub readonly applied: Size = 0,
  tree: Tree,
}

// Why a worker can't get past a line of the log.
pub data Obstacle { line_number: Int, cause: Cause }
pub type Cause = not_a_mutation | unfinished_line | log_ends | unreadable(io.Error)

pub fn Replay.new(share: Share) -> Replay { Replay { share, tree: Tree.new() } }

// Takes the log's next line, with its ending. A line without one may have lost part of its value,
// which would make an honest root look false.
pub fn Replay.add_line(edit self, line: [u8]) {
  text = line.strip_suffix("\n") else fail @obstacle(:unfinished_line)
  entry = mutations.split(text.strip_suffix("\r") else text) else fail @obstacle(:not_a_mutation)
  leading_byte = entry.leading_byte() else fail @obstacle(:not_a_mutation)
  if @share.has(leading_byte) {
    mutation = entry.mutation() else fail @obstacle(:not_a_mutation)
    @tree.apply(mutation)
    @applied += 1
  }

  @lines_read += 1
}

pub fn Replay.obstacle(self, take cause: Cause) -> Obstacle {
  Obstacle { line_number: @lines_read + 1, cause }
}

// Returns the share's root. If the checkpoint lists subtrees that are smaller than a share, it
// returns the roots of those in this one instead.
pub fn Replay.roots_for(edit self, checkpoint: Checkpoint) -> List<Hash> {
  @tree.roots(@share.depth, max(checkpoint.depth() - @share.depth, 0))
}

// Compares what the operator published at one checkpoint with what the workers rebuilt.
import ./checkpoints { Checkpoint }
import ./hashes { Hash }
import ./shares { join_all, join_into }

pub data Disagreement { rebuilt_root: Hash, subtrees: Subtrees }

pub type Subtrees =
  | differing(List<Difference>)  // The published subtree roots that are wrong.
  | changed(List<Difference>)    // None were published, so these are the shares that have changed.

// The subtree whose keys' first `depth` bits spell `index`. `expected` is its published root, or
// for a share that has changed, the root that it had before.
pub data Difference { depth: Int, index: Int, expected: Hash, rebuilt: Hash }

// `rebuilt` has the roots at one depth, which is at least the checkpoint's. A wrong subtree root
// counts even if the map's root is right, since the operator vouched for both.
pub fn agrees(checkpoint: Checkpoint, rebuilt: [Hash]) -> Bool {
  if join_all(rebuilt) != checkpoint.root { return false }
  checkpoint.subtrees.is_empty()
    or join_into(rebuilt, checkpoint.subtrees.size) == checkpoint.subtrees
}

// `agreed_shares` has each share's root at the checkpoint before.
pub fn explain(checkpoint: Checkpoint, rebuilt: [Hash], agreed_shares: [Hash]) -> Disagreement {
  subtrees: Subtrees = if checkpoint.subtrees.is_empty() {
    :changed(differences(agreed_shares, join_into(rebuilt, agreed_shares.size)))
  } else {
    :differing(differences(checkpoint.subtrees, join_into(rebuilt, checkpoint.subtrees.size)))
  }

  Disagreement { rebuilt_root: join_all(rebuilt), subtrees }
}

fn differences(expected: [Hash], rebuilt: [Hash]) -> List<Difference> {
  require expected.size == rebuilt.size

  depth = expected.size.trailing_zeros()
  var found = List<Difference>()
  for index in 0..expected.size {
    if expected[index] != rebuilt[index] {
      found.push(Difference { depth, index, expected: expected[index], rebuilt: rebuilt[index] })
    }
  }

  found
}

// Compares what the operator published at one checkpoint with what the workers rebuilt.
import ./checkpoints { Checkpoint }
import ./hashes { Hash }
import ./rebuild { joined, joined_into }
import ./shares { join_all, join_into }

pub data Disagreement { rebuilt_root: Hash, subtrees: Subtrees }

pub type Subtrees =
  | differing(List<Difference>)  // The published subtree roots that are wrong.
  | changed(List<Difference>)    // None were published, so these are the shares that have changed.

// The subtree whose keys' first `depth` bits spell `index`. `expected` is its published root, or
// for a share that has changed, the root that it had before.
pub data Difference { depth: Int, index: Int, expected: Hash, rebuilt: Hash }

// A wrong subtree root counts even if the map's root is right, since the operator vouched for both.
pub spec fn is_honest(checkpoint: Checkpoint, rebuilt: [Hash]) -> Bool {
  published = checkpoint.subtrees
  checkpoint.root == joined(rebuilt)
    and (published.size == 0 or published == joined_into(rebuilt, published.size))
}

// `rebuilt` has the roots at one depth, which is at least the checkpoint's.
pub fn agrees(checkpoint: Checkpoint, rebuilt: [Hash]) -> Bool {
  claim result == is_honest(checkpoint, rebuilt)

  if join_all(rebuilt) != checkpoint.root { return false }
  checkpoint.subtrees.is_empty()
    or join_into(rebuilt, checkpoint.subtrees.size) == checkpoint.subtrees
}

// `agreed_shares` has each share's root at the checkpoint before.
pub fn explain(checkpoint: Checkpoint, rebuilt: [Hash], agreed_shares: [Hash]) -> Disagreement {
  subtrees: Subtrees = if checkpoint.subtrees.is_empty() {
    :changed(differences(agreed_shares, join_into(rebuilt, agreed_shares.size)))
  } else {
    :differing(differences(checkpoint.subtrees, join_into(rebuilt, checkpoint.subtrees.size)))
  }

  Disagreement { rebuilt_root: join_all(rebuilt), subtrees }
}

fn differences(expected: [Hash], rebuilt: [Hash]) -> List<Difference> {
  require expected.size == rebuilt.size

  claim result.map(difference => difference.index)
    == range_list(0, expected.size).filter(index => expected[index] != rebuilt[index])
  claim every difference in result {
    0 <= difference.index < expected.size
      and difference.expected == expected[difference.index]
      and difference.rebuilt == rebuilt[difference.index]
  }

  depth = expected.size.trailing_zeros()
  var found = List<Difference>()
  for index in 0..expected.size {
    if expected[index] != rebuilt[index] {
      found.push(Difference { depth, index, expected: expected[index], rebuilt: rebuilt[index] })
    }
  }

  found
}

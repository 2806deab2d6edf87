// Compares what the operator published at one checkpoint with what the workers rebuilt.
import ./checkpoints { Checkpoint }
import ./hashes { Hash }
import ./joins { Joins }
import ./keys { Key, Subtree, leading_number }
import ./rebuild { joined, joined_into }

pub data Disagreement { rebuilt_root: Hash, subtrees: Subtrees }

pub type Subtrees =
  | differing(List<Difference>)  // The published subtree roots that are wrong.
  | changed(List<Difference>)    // None were published, so these are the shares that have changed.

// `expected` is the subtree's published root, or for a share that has changed, the one that it had
// before.
pub data Difference { subtree: Subtree, expected: Hash, rebuilt: Hash }

// A wrong subtree root counts even if the map's root is right, since the operator vouched for both.
pub spec fn is_honest(checkpoint: Checkpoint, rebuilt: [Hash]) -> Bool {
  published = checkpoint.subtrees
  checkpoint.root == joined(rebuilt)
    and (published.size == 0 or published == joined_into(rebuilt, published.size))
}

// `rebuilt` has the roots at one depth, which is at least the checkpoint's.
pub fn agrees(checkpoint: Checkpoint, rebuilt: Joins) -> Bool {
  claim result == is_honest(checkpoint, rebuilt.subtrees)

  if rebuilt.root() != checkpoint.root { return false }
  checkpoint.subtrees.is_empty() or rebuilt.level(checkpoint.subtrees.size) == checkpoint.subtrees
}

pub spec fn is_honest_about(key: Key, checkpoint: Checkpoint, rebuilt: [Hash]) -> Bool {
  published = checkpoint.subtrees
  if published.size == 0 { return checkpoint.root == joined(rebuilt) }
  index = leading_number(key, checkpoint.depth())
  published.get(index) == joined_into(rebuilt, published.size).get(index)
}

// Compares just the published subtree that has the key, or if there are none, the map's root.
pub fn agrees_about(key: Key, checkpoint: Checkpoint, rebuilt: Joins) -> Bool {
  claim result == is_honest_about(key, checkpoint, rebuilt.subtrees)

  if checkpoint.subtrees.is_empty() { return rebuilt.root() == checkpoint.root }
  index = keys.subtree_index(key, checkpoint.depth())
  rebuilt.level(checkpoint.subtrees.size)[index] == checkpoint.subtrees[index]
}

// Whether it has the rebuilt root, and names just the published subtrees that are wrong, or if
// none were published, just the shares that have changed.
pub spec fn Disagreement.is_of(
  self,
  checkpoint: Checkpoint,
  rebuilt: [Hash],
  agreed_shares: [Hash],
) -> Bool {
  published = checkpoint.subtrees
  @rebuilt_root == joined(rebuilt) and match @subtrees {
    :differing(named) =>
      published.size > 0 and names_exactly(named, published, joined_into(rebuilt, published.size))
    :changed(named) => published.size == 0
      and names_exactly(named, agreed_shares, joined_into(rebuilt, agreed_shares.size))
  }
}

// Whether `named` has each subtree whose two roots differ, from left to right, and no other. Each
// comes with both of its roots, and with the depth of the level that they're on.
pub spec fn names_exactly(named: [Difference], expected: [Hash], rebuilt: [Hash]) -> Bool {
  expected.size == rebuilt.size
    and named.map(difference => difference.subtree.index)
      == range_list(0, expected.size).filter(index => expected.get(index) != rebuilt.get(index))
    and every difference in named {
      expected.get(difference.subtree.index) == difference.expected
        and rebuilt.get(difference.subtree.index) == difference.rebuilt
        and difference.subtree.depth >= 0
        and 1 << difference.subtree.depth == expected.size
    }
}

// `agreed_shares` has each share's root at the checkpoint before.
pub fn disagreement_of(
  checkpoint: Checkpoint,
  rebuilt: Joins,
  agreed_shares: [Hash],
) -> Disagreement {
  proved require agreed_shares.size.is_power_of_two()

  claim result.is_of(checkpoint, rebuilt.subtrees, agreed_shares)

  subtrees: Subtrees = if checkpoint.subtrees.is_empty() {
    :changed(differences(agreed_shares, rebuilt.level(agreed_shares.size)))
  } else {
    :differing(differences(checkpoint.subtrees, rebuilt.level(checkpoint.subtrees.size)))
  }

  Disagreement { rebuilt_root: rebuilt.root(), subtrees }
}

fn differences(expected: [Hash], rebuilt: [Hash]) -> List<Difference> {
  require expected.size == rebuilt.size
  proved require expected.size.is_power_of_two()

  claim names_exactly(result, expected, rebuilt)

  depth = expected.size.trailing_zeros()
  var found = List<Difference>()
  for index in 0..expected.size {
    if expected[index] != rebuilt[index] {
      subtree = Subtree { depth, index }
      found.push(Difference { subtree, expected: expected[index], rebuilt: rebuilt[index] })
    }
  }

  found
}

// A Merkle tree that takes mutations one at a time. It has a branch only where keys part, so it
// needs two nodes for each key however the operator chose them. Each branch remembers its root, so
// a checkpoint only hashes the paths that have changed since the one before.
part proofs/tree

import ./hashes { Hash }
import ./keys { Depth, Key, bit, goes_right, key_bits, same_prefix, shared_bits }
import ./rebuild { all_under, side }

// A key and its new leaf hash. A deletion's is `hashes.empty`, which adds nothing to a root.
pub data Mutation { key: Key, leaf: Hash }

pub type Tree {
  top: Node? = none,
  pub readonly log: ProofOnly<List<Mutation>> = proof_only([]),  // All that has been applied.
}
  claim if @top is some(node) { holds(node, @log) } else { @log.size == 0 }

type Node = leaf(Mutation) | branch(Branch)

// The keys below a branch share their first `split` bits with `key`, and the next bit picks their
// side. `root` is none if something below has changed since it was hashed.
type Branch { split: Depth, key: Key, left: Node, right: Node, root: Hash? = none }

pub fn Tree.new() -> Tree {
  claim result.log.size == 0

  Tree {}
}

pub fn Tree.apply(edit self, mutation: Mutation) {
  claim @log == old @log + [mutation]

  if edit @top is some(node) { node.apply(mutation, @log) } else { @top = :leaf(mutation) }
  @log = proof_only(@log + [mutation])
}

// Returns the roots of the subtrees that are `levels` below `depth`, from left to right. The tree's
// keys have to share their first `depth` bits, as those in a worker's share do.
pub fn Tree.roots(edit self, depth: Depth, levels: Depth) -> List<Hash> {
  require depth + levels <= key_bits
  proved require every a in @log { all_under(@log, a.key, depth) }

  claim result == rebuild.roots(@log, depth, levels)
  claim @log == old @log

  proof empty_log_has_empty_roots(depth, levels)
  if edit @top is some(node) { node.roots(depth, levels, @log) } else { empty_roots(levels) }
}

fn Node.key(self) -> Key {
  match self {
    :leaf(mutation) => mutation.key
    :branch(branch) => branch.key
  }
}

fn Node.apply(edit self, mutation: Mutation, log: ProofOnly<List<Mutation>>) {
  proved require holds(self, log)

  claim holds(self, log + [mutation])

  shared = shared_bits(@key(), mutation.key)
  if edit self is :branch(branch) and shared >= branch.split {
    branch.root = none
    if goes_right(mutation.key, branch.split) {
      branch.right.apply(mutation, proof_only(side(log, branch.split, true)))
    } else {
      branch.left.apply(mutation, proof_only(side(log, branch.split, false)))
    }

    return
  }

  earlier = replace(edit self, :leaf(mutation))
  if shared < key_bits { self = fork(earlier, mutation, shared, log) }
}

// Puts a new key beside the node whose keys it parts from at `split`.
fn fork(take node: Node, mutation: Mutation, split: Depth, log: ProofOnly<List<Mutation>>) -> Node {
  proved require holds(node, log), split < key_bits, all_under(log, mutation.key, split)
  proved require every earlier in log { bit(earlier.key, split) != bit(mutation.key, split) }

  claim holds(result, log + [mutation])

  proof all_on_one_side(log, split, not bit(mutation.key, split))
  if goes_right(mutation.key, split) {
    :branch(Branch { split, key: mutation.key, left: node, right: :leaf(mutation) })
  } else {
    :branch(Branch { split, key: mutation.key, left: :leaf(mutation), right: node })
  }
}

fn Node.root(edit self, log: ProofOnly<List<Mutation>>) -> Hash {
  proved require holds(self, log)

  claim holds(self, log), result == rebuild.root(log, 0)

  match edit self {
    :leaf(mutation) => {
      proof skip_levels(log, mutation.key, 0, key_bits)
      mutation.leaf
    }
    :branch(branch) => {
      proof root_at_split(log, branch.key, branch.split)
      root = branch.root else hashes.join(
        branch.left.root(proof_only(side(log, branch.split, false))),
        branch.right.root(proof_only(side(log, branch.split, true))),
      )
      branch.root = root
      root
    }
  }
}

fn Node.roots(
  edit self,
  depth: Depth,
  levels: Depth,
  log: ProofOnly<List<Mutation>>,
) -> List<Hash> {
  require depth + levels <= key_bits
  proved require holds(self, log), every a in log { all_under(log, a.key, depth) }

  claim holds(self, log), result == rebuild.roots(log, depth, levels)

  if levels == 0 {
    proof skip_levels(log, log[0].key, 0, depth)
    return [@root(log)]
  }

  // A branch has a key on each side, so it can't split at a bit that all its keys share.
  prove if self is :branch(branch) { branch.split >= depth }

  if edit self is :branch(branch) and branch.split == depth {
    proof sides_share_a_bit_more(log, depth)
    return branch.left.roots(depth + 1, levels - 1, proof_only(side(log, depth, false)))
      + branch.right.roots(depth + 1, levels - 1, proof_only(side(log, depth, true)))
  }

  // The keys don't part at this depth, so they're all in one half.
  is_right = goes_right(@key(), depth)
  proof all_on_one_side(log, depth, is_right)
  proof empty_log_has_empty_roots(depth + 1, levels - 1)
  half = @roots(depth + 1, levels - 1, log)
  other_half = empty_roots(levels - 1)
  if is_right { other_half + half } else { half + other_half }
}

fn empty_roots(levels: Depth) -> List<Hash> { List.filled(1 << levels, hashes.empty) }

// A Merkle tree that takes mutations one at a time. It has a branch only where keys part, so it
// needs two nodes for each key however the operator chose them. Each branch remembers its root, so
// a checkpoint only hashes the paths that have changed since the one before.
import ./hashes { Hash }
import ./keys { Depth, Key, goes_right, key_bits, shared_bits }

// A key and its new leaf hash. A deletion's is `hashes.empty`, which adds nothing to a root.
pub data Mutation { key: Key, leaf: Hash }

pub type Tree { top: Node? = none }

type Node = leaf(Mutation) | branch(Branch)

// The keys below a branch share their first `split` bits with `key`, and the next bit picks their
// side. `root` is none if something below has changed since it was hashed.
type Branch { split: Depth, key: Key, left: Node, right: Node, root: Hash? = none }

pub fn Tree.new() -> Tree { Tree {} }

pub fn Tree.apply(edit self, mutation: Mutation) {
  if edit @top is some(node) { node.apply(mutation) } else { @top = :leaf(mutation) }
}

// Returns the roots of the subtrees that are `levels` below `depth`, from left to right. The tree's
// keys have to share their first `depth` bits, as those in a worker's share do.
pub fn Tree.roots(edit self, depth: Depth, levels: Depth) -> List<Hash> {
  require depth + levels <= key_bits

  if edit @top is some(node) { node.roots(depth, levels) } else { empty_roots(levels) }
}

fn Node.key(self) -> Key {
  match self {
    :leaf(mutation) => mutation.key
    :branch(branch) => branch.key
  }
}

fn Node.apply(edit self, mutation: Mutation) {
  shared = shared_bits(@key(), mutation.key)
  if edit self is :branch(branch) and shared >= branch.split {
    branch.root = none
    if goes_right(mutation.key, branch.split) {
      branch.right.apply(mutation)
    } else {
      branch.left.apply(mutation)
    }

    return
  }

  earlier = replace(edit self, :leaf(mutation))
  if shared < key_bits { self = fork(earlier, mutation, shared) }
}

// Puts a new key beside the node whose keys it parts from at `split`.
fn fork(take node: Node, mutation: Mutation, split: Depth) -> Node {
  if goes_right(mutation.key, split) {
    :branch(Branch { split, key: mutation.key, left: node, right: :leaf(mutation) })
  } else {
    :branch(Branch { split, key: mutation.key, left: :leaf(mutation), right: node })
  }
}

fn Node.root(edit self) -> Hash {
  match edit self {
    :leaf(mutation) => mutation.leaf
    :branch(branch) => {
      root = branch.root else hashes.join(branch.left.root(), branch.right.root())
      branch.root = root
      root
    }
  }
}

fn Node.roots(edit self, depth: Depth, levels: Depth) -> List<Hash> {
  require depth + levels <= key_bits

  if levels == 0 { return [@root()] }
  if edit self is :branch(branch) and branch.split == depth {
    return branch.left.roots(depth + 1, levels - 1) + branch.right.roots(depth + 1, levels - 1)
  }

  // The keys don't part at this depth, so they're all in one half.
  half = @roots(depth + 1, levels - 1)
  other_half = empty_roots(levels - 1)
  if goes_right(@key(), depth) { other_half + half } else { half + other_half }
}

fn empty_roots(levels: Depth) -> List<Hash> { List.filled(1 << levels, hashes.empty) }

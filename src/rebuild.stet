// What a single-threaded rebuild gives, as a definition for claims to use. None of it is ever run.
import ./hashes { Hash }
import ./keys { Key, bit, key_bits, same_prefix }
import ./tree { Mutation }

// The mutations whose keys go to one side at `depth`, in the log's order.
pub spec fn side(log: [Mutation], depth: Int, is_right: Bool) -> [Mutation] {
  log.filter(mutation => bit(mutation.key, depth) == is_right)
}

// The root of a subtree at `depth`, given all the mutations of its keys. After 256 bits only one
// key is left, and its last mutation decides.
pub spec fn root(log: [Mutation], depth: Int) -> Hash {
  decreases key_bits - depth

  if log.size == 0 { return hashes.empty }
  if depth >= key_bits { return log[log.size - 1].leaf }
  hashes.join(root(side(log, depth, false), depth + 1), root(side(log, depth, true), depth + 1))
}

// The roots of the subtrees that are `levels` further down, from left to right.
pub spec fn roots(log: [Mutation], depth: Int, levels: Int) -> [Hash] {
  decreases levels

  if levels <= 0 { return [root(log, depth)] }
  roots(side(log, depth, false), depth + 1, levels - 1)
    + roots(side(log, depth, true), depth + 1, levels - 1)
}

// Whether all the mutations are in the subtree at `depth` that has `key`.
pub spec fn all_under(log: [Mutation], key: Key, depth: Int) -> Bool {
  every mutation in log { same_prefix(mutation.key, key, depth) }
}

// Joins the roots of all the subtrees at one depth.
pub spec fn joined(subtrees: [Hash]) -> Hash {
  decreases subtrees.size

  if subtrees.size <= 1 { return subtrees.first() else hashes.empty }
  half = subtrees.size / 2
  hashes.join(joined(subtrees[..half]), joined(subtrees[half..]))
}

// Joins them only as far up as the depth that has `count` subtrees.
pub spec fn joined_into(subtrees: [Hash], count: Int) -> [Hash] {
  decreases count

  if count <= 1 { return [joined(subtrees)] }
  half = subtrees.size / 2
  joined_into(subtrees[..half], count / 2) + joined_into(subtrees[half..], count / 2)
}

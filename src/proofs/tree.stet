// Why a tree's roots are those of a rebuild.
part of tree

// Whether a node stands for `log`, which has all the mutations of the keys below it.
spec fn holds(node: Node, log: [Mutation]) -> Bool {
  log.size > 0 and match node {
    :leaf(last) => log[log.size - 1] == last and all_under(log, last.key, key_bits)
    :branch(branch) => branch.split < key_bits
      and all_under(log, branch.key, branch.split)
      and holds(branch.left, side(log, branch.split, false))
      and holds(branch.right, side(log, branch.split, true))
      and (branch.root is none or branch.root == rebuild.root(log, 0))
  }
}

proof fn all_on_one_side(log: [Mutation], depth: Int, is_right: Bool) {
  require every mutation in log { bit(mutation.key, depth) == is_right }

  claim side(log, depth, is_right) == log, side(log, depth, not is_right).size == 0
}

// Levels at which no keys part don't change a root.
pub proof fn skip_levels(log: [Mutation], key: Key, from: Int, to: Int) {
  require 0 <= from <= to <= key_bits, all_under(log, key, to)
  decreases to - from

  claim rebuild.root(log, from) == rebuild.root(log, to)

  if from < to { skip_levels(log, key, from + 1, to) }
}

proof fn sides_share_a_bit_more(log: [Mutation], depth: Int) {
  require every a in log { all_under(log, a.key, depth) }

  claim every a in side(log, depth, false) { all_under(side(log, depth, false), a.key, depth + 1) }
  claim every a in side(log, depth, true) { all_under(side(log, depth, true), a.key, depth + 1) }
}

pub proof fn root_at_split(log: [Mutation], key: Key, split: Int) {
  require 0 <= split < key_bits, all_under(log, key, split)

  claim rebuild.root(log, 0) == hashes.join(
    rebuild.root(side(log, split, false), 0),
    rebuild.root(side(log, split, true), 0),
  )

  spec left = side(log, split, false)
  spec right = side(log, split, true)
  sides_share_a_bit_more(log, split)
  skip_levels(log, key, 0, split)
  if left.size > 0 { skip_levels(left, left[0].key, 0, split + 1) }
  if right.size > 0 { skip_levels(right, right[0].key, 0, split + 1) }
}

pub proof fn empty_log_has_empty_roots(depth: Int, levels: Int) {
  require levels >= 0
  decreases levels

  claim rebuild.roots([], depth, levels).size == 1 << levels
  claim every root in rebuild.roots([], depth, levels) { root == hashes.empty }

  if levels > 0 { empty_log_has_empty_roots(depth + 1, levels - 1) }
}

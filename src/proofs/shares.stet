// Why dividing the keys among workers doesn't change any root.
part of shares

pub proof fn first_byte_decides(key: Key, bits: Int) {
  require 0 <= bits <= 8
  decreases bits

  claim leading_number(key, bits) == Int(key[0]) >> (8 - bits)

  if bits > 0 { first_byte_decides(key, bits - 1) }
}

pub proof fn same_number_is_same_prefix(a: Key, b: Key, bits: Int) {
  require leading_number(a, bits) == leading_number(b, bits)
  decreases bits

  claim same_prefix(a, b, bits)

  if bits > 0 { same_number_is_same_prefix(a, b, bits - 1) }
}

proof fn only_owner(all: [Share], key: Key, owner: Int) {
  require every worker, share in all { share.owns(key) == (worker == owner) }
  decreases all.size

  claim all.count(share => share.owns(key)) == if 0 <= owner < all.size { 1 } else { 0 }

  if all.size > 0 { only_owner(all[..all.size - 1], key, owner) }
}

proof fn share_halves(log: [Mutation], depth: Int, worker: Int) {
  require depth >= 0
  decreases log.size

  claim side(owned(log, depth, worker), depth, false) == owned(log, depth + 1, 2 * worker)
  claim side(owned(log, depth, worker), depth, true) == owned(log, depth + 1, 2 * worker + 1)

  if log.size > 0 { share_halves(log[..log.size - 1], depth, worker) }
}

proof fn twice_the_workers(log: [Mutation], depth: Int, levels: Int, count: Int) {
  require depth >= 0, levels >= 0, count >= 0
  decreases count

  claim gathered(log, depth + 1, levels, 2 * count) == gathered(log, depth, levels + 1, count)

  if count > 0 {
    twice_the_workers(log, depth, levels, count - 1)
    share_halves(log, depth, count - 1)
  }
}

proof fn shares_make_a_level(log: [Mutation], depth: Int, levels: Int) {
  require depth >= 0, levels >= 0
  decreases depth

  claim gathered(log, depth, levels, 1 << depth) == rebuild.roots(log, 0, depth + levels)

  if depth > 0 {
    shares_make_a_level(log, depth - 1, levels + 1)
    twice_the_workers(log, depth - 1, levels, 1 << (depth - 1))
  } else {
    prove owned(log, 0, 0) == log
  }
}

proof fn level_joins_to_root(log: [Mutation], depth: Int, levels: Int) {
  require depth >= 0, levels >= 0, depth + levels <= keys.key_bits
  decreases levels

  claim rebuild.roots(log, depth, levels).size == 1 << levels
  claim joined(rebuild.roots(log, depth, levels)) == rebuild.root(log, depth)

  if levels > 0 {
    level_joins_to_root(side(log, depth, false), depth + 1, levels - 1)
    level_joins_to_root(side(log, depth, true), depth + 1, levels - 1)
  }
}

proof fn level_joins_to_level(log: [Mutation], depth: Int, levels: Int, upper: Int) {
  require depth >= 0, 0 <= upper <= levels, depth + levels <= keys.key_bits
  decreases upper

  claim joined_into(rebuild.roots(log, depth, levels), 1 << upper)
    == rebuild.roots(log, depth, upper)

  level_joins_to_root(log, depth, levels)
  if upper > 0 {
    level_joins_to_root(side(log, depth, false), depth + 1, levels - 1)
    level_joins_to_level(side(log, depth, false), depth + 1, levels - 1, upper - 1)
    level_joins_to_level(side(log, depth, true), depth + 1, levels - 1, upper - 1)
  }
}

pub proof fn a_subtree_has_the_root_of_its_keys(log: [Mutation], depth: Int, index: Int) {
  require 0 <= depth <= 56, 0 <= index < 1 << depth

  spec own = owned(log, depth, index)
  claim rebuild.roots(log, 0, depth).get(index) == rebuild.root(own, 0)

  shares_make_a_level(log, depth, 0)
  one_root_for_each_share(log, depth, 1 << depth)
  if own.size > 0 {
    prove every mutation in own { same_prefix(mutation.key, own[0].key, depth) } by {
      same_number_is_same_prefix(mutation.key, own[0].key, depth)
    }

    tree.skip_levels(own, own[0].key, 0, depth)
  }
}

proof fn one_root_for_each_share(log: [Mutation], depth: Int, count: Int) {
  require count >= 0
  decreases count

  claim gathered(log, depth, 0, count).size == count
  claim every worker, root in gathered(log, depth, 0, count) {
    root == rebuild.root(owned(log, depth, worker), depth)
  }

  if count > 0 { one_root_for_each_share(log, depth, count - 1) }
}

// Whether the two logs are the same until their last mutations, which are both of this key.
pub spec fn differ_only_in_last(a: [Mutation], b: [Mutation], key: Key) -> Bool {
  a.last()?.key == key and b.last()?.key == key and a[..a.size - 1] == b[..b.size - 1]
}

pub proof fn a_key_changes_only_its_subtree(a: [Mutation], b: [Mutation], key: Key, depth: Int) {
  require differ_only_in_last(a, b, key), 0 <= depth <= 56

  spec (of_a, of_b) = (rebuild.roots(a, 0, depth), rebuild.roots(b, 0, depth))
  claim of_a.size == of_b.size == 1 << depth
  claim every index in 0..1 << depth {
    index == leading_number(key, depth) or of_a.get(index) == of_b.get(index)
  }

  claim if of_a == of_b { rebuild.root(a, 0) == rebuild.root(b, 0) }

  level_joins_to_root(a, 0, depth)
  level_joins_to_root(b, 0, depth)
  prove every index in 0..1 << depth {
    index == leading_number(key, depth) or of_a.get(index) == of_b.get(index)
  } by {
    a_subtree_has_the_root_of_its_keys(a, depth, index)
    a_subtree_has_the_root_of_its_keys(b, depth, index)
    prove index == leading_number(key, depth) or owned(a, depth, index) == owned(b, depth, index)
  }
}

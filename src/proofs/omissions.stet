// Why joining two halves' roots gives those of a rebuild with the same entries left out.
part of omissions

// A subtree's log, whose keys first part at `split`, and the indexes that are being tried.
spec data Span { log: List<Mutation>, split: Int, start: Int, end: Int }

// How many mutations go to one side, before the one that's `at` places into the span.
spec fn Span.on_side(self, at: Int, is_right: Bool) -> Int {
  side(@log[..(@start + at).clamp(0, @log.size)], @split, is_right).size
}

spec fn Span.has_halves(self, left: Omissions, right: Omissions, sides: [Bool]) -> Bool {
  0 <= @start <= @end <= @log.size
    and 0 <= @split < key_bits
    and @log.size > 0
    and all_under(@log, @log[0].key, @split)
    and sides.size == @end - @start
    and (every at, is_right in sides { is_right == bit(@log[@start + at].key, @split) })
    and left.are_of(side(@log, @split, false), @on_side(0, false), @on_side(sides.size, false))
    and right.are_of(side(@log, @split, true), @on_side(0, true), @on_side(sides.size, true))
}

proof fn the_last_decides(log: [Mutation]) {
  require log.size == 0 or all_under(log, log[0].key, key_bits)

  claim rebuild.root(log, 0) == (log.last()?.leaf else hashes.empty)

  if log.size > 0 { tree.skip_levels(log, log[0].key, 0, key_bits) }
}

proof fn sides_of_a_prefix(log: [Mutation], size: Int, split: Int) {
  require 0 <= size <= log.size

  claim side(log[..size], split, false).size + side(log[..size], split, true).size == size
  claim side(log[..size], split, false).is_prefix_of(side(log, split, false))
  claim side(log[..size], split, true).is_prefix_of(side(log, split, true))

  prove log == log[..size] + log[size..]
}

proof fn side_around(log: [Mutation], at: Int, split: Int, is_right: Bool) {
  require 0 <= at < log.size

  spec earlier = side(log[..at], split, is_right).size
  claim if bit(log[at].key, split) == is_right {
    earlier < side(log, split, is_right).size
      and side(log[..at + 1], split, is_right).size == earlier + 1
      and side(log.without(at), split, is_right) == side(log, split, is_right).without(earlier)
  } else {
    side(log[..at + 1], split, is_right).size == earlier
      and side(log.without(at), split, is_right) == side(log, split, is_right)
  }
}

proof fn sides_only_grow(log: [Mutation], from: Int, to: Int, split: Int, is_right: Bool) {
  require 0 <= from <= to <= log.size

  claim side(log[..from], split, is_right).size <= side(log[..to], split, is_right).size
}

proof fn joins_before(span: Span, left: Omissions, right: Omissions, sides: [Bool], at: Int) {
  require span.has_halves(left, right, sides), 0 <= at <= sides.size

  spec lefts = span.on_side(at, false) - span.on_side(0, false)
  spec rights = span.on_side(at, true) - span.on_side(0, true)
  claim 0 <= lefts < left.before.size
    and 0 <= rights < right.before.size
    and rebuild.root(span.log[..span.start + at], 0)
      == hashes.join(left.before[lefts], right.before[rights])

  spec (log, split, size) = (span.log, span.split, span.start + at)
  sides_only_grow(log, size, span.end, split, false)
  sides_only_grow(log, size, span.end, split, true)
  sides_of_a_prefix(log, size, split)
  tree.root_at_split(log[..size], log[0].key, split)
}

proof fn joins_without(span: Span, left: Omissions, right: Omissions, sides: [Bool], at: Int) {
  require span.has_halves(left, right, sides), 0 <= at < sides.size

  spec lefts = span.on_side(at, false) - span.on_side(0, false)
  spec rights = span.on_side(at, true) - span.on_side(0, true)
  spec root = rebuild.root(span.log.without(span.start + at), 0)
  claim span.on_side(at + 1, false) == span.on_side(at, false) + Int(not sides[at])
  claim span.on_side(at + 1, true) == span.on_side(at, true) + Int(sides[at])
  claim if sides[at] {
    0 <= rights < right.without.size and root == hashes.join(left.whole, right.without[rights])
  } else {
    0 <= lefts < left.without.size and root == hashes.join(left.without[lefts], right.whole)
  }

  spec (log, split, index) = (span.log, span.split, span.start + at)
  sides_only_grow(log, span.start, index, split, sides[at])
  sides_only_grow(log, index + 1, span.end, split, sides[at])
  side_around(log, index, split, false)
  side_around(log, index, split, true)
  tree.root_at_split(log.without(index), log[0].key, split)
}

// Works out the roots that a subtree has when entries are left out of it, many at a time.
//
// Each of those roots is the join of two of the same kind, one from each half. So they're worked
// out from the leaves up, and an entry costs two hashes for each branch above its key.
part proofs/omissions

import ./hashes { Hash }
import ./keys { Depth, Key, bit, goes_right, key_bits, shared_bits }
import ./progress { ExplainProgress }
import ./rebuild { all_under, side }
import ./tree { Mutation }

// The roots for a span of a subtree's log, from index `start` to `end`.
pub data Omissions {
  whole: Hash,          // With nothing left out.
  without: List<Hash>,  // Without the one mutation at each index in `start..end`.
  before: List<Hash>,   // Without all those from each index in `start..=end` on.
}

// Whether each root is the one that a single-threaded rebuild gives.
pub spec fn Omissions.are_of(self, log: [Mutation], start: Int, end: Int) -> Bool {
  0 <= start <= end <= log.size
    and @without.size == end - start
    and @before.size == end - start + 1
    and @whole == rebuild.root(log, 0)
    and (every at, root in @without { root == rebuild.root(log.without(start + at), 0) })
    and (every at, root in @before { root == rebuild.root(log[..start + at], 0) })
}

// The mutations are borrowed, since every worker has a list of them all.
pub fn of(
  take log: List<read Mutation>,
  start: Size,
  end: Size,
  edit progress: ExplainProgress,
) -> Omissions {
  require start <= end <= log.size

  claim result.are_of(old log, start, end)

  spec all = log
  split = first_split(log)
  progress.advance(log.size, entries: if split == key_bits { log.size } else { 0 })
  if split == key_bits { return of_one_key(log, start, end) }

  sides = log[start..end].map(mutation => goes_right(mutation.key, split))
  right_start = log[..start].count(mutation => goes_right(mutation.key, split))
  right_end = right_start + sides.count(is_right => is_right)
  prove right_start == side(all[..start], split, true).size
  prove right_end == side(all[..end], split, true).size
  proof sides_of_a_prefix(all, start, split)
  proof sides_of_a_prefix(all, end, split)
  (left, right) = halves(log, split)
  left_roots = of(left, start - right_start, end - right_end, edit progress)
  right_roots = of(right, right_start, right_end, edit progress)
  join(
    left_roots,
    right_roots,
    sides,
    edit progress,
    proof_only(Span { log: all, split, start, end }),
  )
}

// Returns the first bit at which the keys aren't all the same, or 256 if there's none.
fn first_split(log: [read Mutation]) -> Depth {
  claim if log.size > 0 { all_under(log, log[0].key, result) } else { result == key_bits }

  var split: Depth = key_bits
  for mutation in log { split = min(split, shared_bits(log[0].key, mutation.key)) }
  split
}

// This uses up the list, or a tree with 256 levels would hold a copy at each.
fn halves(
  take log: List<read Mutation>,
  split: Depth,
) -> (List<read Mutation>, List<read Mutation>) {
  claim result.0 == side(old log, split, false), result.1 == side(old log, split, true)

  var left = List<read Mutation>(), right = List<read Mutation>()
  for mutation in take log {
    if goes_right(mutation.key, split) { right.push(mutation) } else { left.push(mutation) }
  }

  (left, right)
}

// The last mutation that's kept decides, so leaving out an earlier one changes nothing.
fn of_one_key(log: [read Mutation], start: Size, end: Size) -> Omissions {
  proved require start <= end <= log.size, log.size == 0 or all_under(log, log[0].key, key_bits)

  claim result.are_of(log, start, end)

  prove last_leaf(log) == rebuild.root(log, 0) by { the_last_decides(log) }

  Omissions {
    whole: last_leaf(log),
    without: List.filled_by(end - start, at => {
      last_leaf(if start + at == log.size - 1 { log[..start + at] } else { log })
    }),
    before: List.filled_by(end - start + 1, at => last_leaf(log[..start + at])),
  }
}

fn last_leaf(log: [read Mutation]) -> Hash { log.last()?.leaf else hashes.empty }

// `sides` says of each mutation in the span whether it's in the right half.
fn join(
  left: Omissions,
  right: Omissions,
  sides: [Bool],
  edit progress: ExplainProgress,
  span: ProofOnly<Span>,
) -> Omissions {
  proved require span.has_halves(left, right, sides)

  claim result.are_of(span.log, span.start, span.end)

  spec (log, split, start) = (span.log, span.split, span.start)
  proof tree.root_at_split(log, log[0].key, split)
  proof joins_before(span, left, right, sides, 0)
  var without = List<Hash>(), before: List<Hash> = [hashes.join(left.before[0], right.before[0])]
  var lefts = 0, rights = 0
  for at, is_right in sides {
    invariant lefts == span.on_side(at, false) - span.on_side(0, false)
    invariant rights == span.on_side(at, true) - span.on_side(0, true)
    invariant Omissions { whole: rebuild.root(log, 0), without, before }.are_of(
      log,
      start,
      start + at,
    )

    proof joins_without(span, left, right, sides, at)
    proof joins_before(span, left, right, sides, at + 1)
    if is_right {
      without.push(hashes.join(left.whole, right.without[rights]))
      rights += 1
    } else {
      without.push(hashes.join(left.without[lefts], right.whole))
      lefts += 1
    }

    before.push(hashes.join(left.before[lefts], right.before[rights]))
    progress.advance(1)
  }

  Omissions { whole: hashes.join(left.whole, right.whole), without, before }
}

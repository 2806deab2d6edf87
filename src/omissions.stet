// Works out the roots that a subtree has when entries are left out of it, many at a time.
//
// Each of those roots is the join of two of the same kind, one from each half. So they're worked
// out from the leaves up, and an entry costs two hashes for each branch above its key.
import ./hashes { Hash }
import ./keys { Depth, goes_right, key_bits, shared_bits }
import ./meter { Meter }
import ./tree { Mutation }

// The roots for a span of a subtree's log, from index `start` to `end`.
pub data Omissions {
  whole: Hash,          // With nothing left out.
  without: List<Hash>,  // Without the one mutation at each index in `start..end`.
  before: List<Hash>,   // Without all those from each index in `start..=end` on.
}

// The mutations are borrowed, since every worker has a list of them all.
pub fn of(take log: List<read Mutation>, start: Size, end: Size, edit meter: Meter) -> Omissions {
  require start <= end <= log.size

  split = first_split(log)
  meter.advance(log.size, entries: if split == key_bits { log.size } else { 0 })
  if split == key_bits { return of_one_key(log, start, end) }

  sides = log[start..end].map(mutation => goes_right(mutation.key, split))
  right_start = log[..start].count(mutation => goes_right(mutation.key, split))
  right_end = right_start + sides.count(is_right => is_right)
  (left, right) = halves(log, split)
  left_roots = of(left, start - right_start, end - right_end, edit meter)
  right_roots = of(right, right_start, right_end, edit meter)
  join(left_roots, right_roots, sides, edit meter)
}

// Returns the first bit at which the keys aren't all the same, or 256 if there's none.
fn first_split(log: [read Mutation]) -> Depth {
  var split: Depth = key_bits
  for mutation in log { split = min(split, shared_bits(log[0].key, mutation.key)) }
  split
}

// This uses up the list, or a tree with 256 levels would hold a copy at each.
fn halves(
  take log: List<read Mutation>,
  split: Depth,
) -> (List<read Mutation>, List<read Mutation>) {
  var left = List<read Mutation>(), right = List<read Mutation>()
  for mutation in take log {
    if goes_right(mutation.key, split) { right.push(mutation) } else { left.push(mutation) }
  }

  (left, right)
}

// The last mutation that's kept decides, so leaving out an earlier one changes nothing.
fn of_one_key(log: [read Mutation], start: Size, end: Size) -> Omissions {
  Omissions {
    whole: last_leaf(log),
    without: List.filled_by(end - start, at => {
      last_leaf(if start + at == log.size - 1 { log[..start + at] } else { log })
    }),
    before: List.filled_by(end - start + 1, at => last_leaf(log[..start + at])),
  }
}

fn last_leaf(log: [read Mutation]) -> Hash { log.last()?.leaf else hashes.empty }

// `sides` says of each mutation in the span whether it's in the right half.
fn join(left: Omissions, right: Omissions, sides: [Bool], edit meter: Meter) -> Omissions {
  var without = List<Hash>(), before: List<Hash> = [hashes.join(left.before[0], right.before[0])]
  var lefts = 0, rights = 0
  for is_right in sides {
    if is_right {
      without.push(hashes.join(left.whole, right.without[rights]))
      rights += 1
    } else {
      without.push(hashes.join(left.without[lefts], right.whole))
      lefts += 1
    }

    before.push(hashes.join(left.before[lefts], right.before[rights]))
    meter.advance(1)
  }

  Omissions { whole: hashes.join(left.whole, right.whole), without, before }
}

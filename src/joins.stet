// The top of the map's tree, from the roots that the workers rebuilt up to the map's own. It
// remembers each join, so a checkpoint only hashes those above the subtrees that have changed.
import ./hashes { Hash }
import ./rebuild { joined, joined_into }

pub type Joins {
  pub readonly subtrees: List<Hash>,  // The roots of all the subtrees at one depth.
  between: List<Hash>,  // For each two neighbors, the root of the smallest subtree that has both.
}
  claim are_joins(@between, @subtrees)

spec fn are_joins(between: [Hash], subtrees: [Hash]) -> Bool {
  decreases subtrees.size

  half = subtrees.size / 2
  between.size == subtrees.size - 1
    and (half == 0
      or (between[half - 1] == joined(subtrees)
        and are_joins(between[..half - 1], subtrees[..half])
        and are_joins(between[half..], subtrees[half..])))
}

// The joins of `count` subtrees that hold no values.
pub fn Joins.empty(count: Size) -> Joins {
  require count > 0

  claim result.subtrees.size == count, every root in result.subtrees { root == hashes.empty }

  (subtrees, between) = (List.filled(count, hashes.empty), List.filled(count - 1, hashes.empty))
  proof nothing_joins_to_nothing(between, subtrees)
  Joins { subtrees, between }
}

pub fn Joins.update(edit self, take subtrees: List<Hash>) {
  require subtrees.size > 0

  claim @subtrees == old subtrees

  if subtrees.size != @subtrees.size { self = Joins.empty(subtrees.size) }
  rejoin(edit @between, @subtrees, subtrees)
  @subtrees = subtrees
}

fn rejoin(edit between: [Hash], before: [Hash], after: [Hash]) {
  proved require are_joins(between, before), after.size == before.size

  claim are_joins(between, after)

  if after.size == 1 or after == before { return }
  half = after.size / 2
  rejoin(edit between[..half - 1], before[..half], after[..half])
  rejoin(edit between[half..], before[half..], after[half..])
  between[half - 1] = hashes.join(
    root_of(between[..half - 1], after[..half]),
    root_of(between[half..], after[half..]),
  )
}

pub fn Joins.root(self) -> Hash {
  claim result == joined(@subtrees)

  root_of(@between, @subtrees)
}

fn root_of(between: [Hash], subtrees: [Hash]) -> Hash {
  proved require are_joins(between, subtrees)

  claim result == joined(subtrees)

  if subtrees.size == 1 { subtrees[0] } else { between[subtrees.size / 2 - 1] }
}

// Returns the roots at the depth that has `count` subtrees.
pub fn Joins.level(self, count: Size) -> List<Hash> {
  require 0 < count <= @subtrees.size

  claim result == joined_into(@subtrees, count)
  claim if count.is_power_of_two() { result.size == count }

  if count == @subtrees.size and count.is_power_of_two() {
    proof a_level_joins_into_itself(@subtrees)
    return @subtrees
  }

  level_of(@between, @subtrees, count)
}

fn level_of(between: [Hash], subtrees: [Hash], count: Size) -> List<Hash> {
  proved require are_joins(between, subtrees), 0 < count <= subtrees.size

  claim result == joined_into(subtrees, count)
  claim if count.is_power_of_two() { result.size == count }

  if count == 1 { return [root_of(between, subtrees)] }
  half = subtrees.size / 2
  level_of(between[..half - 1], subtrees[..half], count / 2)
    + level_of(between[half..], subtrees[half..], count / 2)
}

proof fn nothing_joins_to_nothing(between: [Hash], subtrees: [Hash]) {
  require between.size == subtrees.size - 1
  require every root in between { root == hashes.empty }
  require every root in subtrees { root == hashes.empty }
  decreases subtrees.size

  claim are_joins(between, subtrees), joined(subtrees) == hashes.empty

  spec half = subtrees.size / 2
  if half > 0 {
    nothing_joins_to_nothing(between[..half - 1], subtrees[..half])
    nothing_joins_to_nothing(between[half..], subtrees[half..])
  }
}

proof fn a_level_joins_into_itself(subtrees: [Hash]) {
  require subtrees.size.is_power_of_two()
  decreases subtrees.size

  claim joined_into(subtrees, subtrees.size) == subtrees

  spec half = subtrees.size / 2
  if half > 0 {
    a_level_joins_into_itself(subtrees[..half])
    a_level_joins_into_itself(subtrees[half..])
  }
}

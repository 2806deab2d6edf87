import ./replay { Cause }

type Outcome = honest | false_root | left_blocked | right_blocked
type Outcomes = List<Outcome> where 1 <= it.size <= 6

// A root that's different for each worker and checkpoint.
fn share_root(worker: Int, index: Int) -> Hash { [u8(1 + worker + 2 * index); 32] }

fn checkpoint_for(index: Int, outcome: Outcome) -> Checkpoint {
  root = hashes.join(share_root(0, index), share_root(1, index))
  Checkpoint { entries: index, root: if outcome is :false_root { hashes.empty } else { root } }
}

fn blocked_at(line_number: Int) -> Part {
  :blocked(Obstacle { line_number, cause: Cause.bad_line(:not_a_mutation) })
}

fn part_for(worker: Int, index: Int, outcome: Outcome) -> Part {
  if (worker, outcome) is (0, :left_blocked) | (1, :right_blocked) { return blocked_at(index) }
  :roots([share_root(worker, index)], false, none)
}

// Hands in one part, and judges all that can be.
fn Combiner.tell(edit self, worker: Int, index: Int, take part: Part) {
  var parts = Parts.new()
  parts.push(part)
  @accept(worker, index, parts)
  while @can_judge() { @judge_next() }
}

test "the verdict is about the earliest bad checkpoint, in whatever order parts arrive" (
  outcomes: Outcomes,
  right_goes_next: List<Bool>,
) {
  checkpoints = List.filled_by(outcomes.size, index => checkpoint_for(index, outcomes[index]))
  published = Roots { checkpoints }
  var combiner = Combiner.new(published, 2), handed = [0, 0]
  everyone_finishes = List.filled(outcomes.size, true) + List.filled(outcomes.size, false)
  for is_right in right_goes_next + everyone_finishes {
    worker = Int(is_right)
    index = handed[worker]
    if index == outcomes.size or combiner.verdict is not none { continue }
    combiner.tell(worker, index, part_for(worker, index, outcomes[index]))
    handed[worker] += 1
  }

  first_bad = outcomes.find_where(outcome => outcome != :honest) else outcomes.size
  expect combiner.agreed == first_bad
  match outcomes.get(combiner.agreed) {
    none => expect combiner.verdict == :all_agree(false)
    some(:false_root) => expect combiner.verdict is some(:disagrees(_))
    else => expect combiner.verdict is some(:unverified(_))
  }
}

test "of two workers' obstacles, the one on the earlier line is reported" {
  published = Roots { checkpoints: [checkpoint_for(0, :honest)] }
  early_worker = each(0, 1)
  var combiner = Combiner.new(published, 2)
  combiner.tell(1 - early_worker, 0, blocked_at(9))
  combiner.tell(early_worker, 0, blocked_at(4))
  expect combiner.verdict is some(:unverified(obstacle)) and obstacle.line_number == 4
}

// Judges a checkpoint whose last entry is a `set` with no ending, in the right half of the map.
fn verdict_after_unended_set(root: Hash, subtrees: [Hash]) -> Verdict? {
  published = Roots { checkpoints: [Checkpoint { entries: 5, root, subtrees }] }
  var combiner = Combiner.new(published, 2)
  combiner.tell(0, 0, :roots([share_root(0, 0)], false, none))
  combiner.tell(1, 0, :roots([share_root(1, 0)], false, [0xff; 32]))
  combiner.verdict
}

test "a set with no ending accuses nobody, unless the root over its key matches" {
  (left, right, wrong) = (share_root(0, 0), share_root(1, 0), share_root(0, 1))
  root = hashes.join(left, right)
  expect verdict_after_unended_set(root, []) == :all_agree(false)
  expect verdict_after_unended_set(root, [left, right]) == :all_agree(false)

  cut_short = Verdict.unverified(Obstacle { line_number: 5, cause: :unfinished_line })
  expect verdict_after_unended_set(wrong, []) == cut_short
  expect verdict_after_unended_set(wrong, [left, wrong]) == cut_short
  expect verdict_after_unended_set(wrong, [wrong, wrong]) == cut_short

  expect verdict_after_unended_set(wrong, [wrong, right]) is some(:disagrees(_))
  expect verdict_after_unended_set(wrong, [left, right]) is some(:disagrees(_))
}

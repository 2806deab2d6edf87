// Collects the workers' roots, and judges the checkpoints strictly in order. A worker may be
// ahead of the others, and what it hands in waits until they've caught up.
part proofs/combiner

import ./checkpoints { Checkpoint, Problem, Roots }
import ./compare { Disagreement, is_honest }
import ./forms { mutations_in }
import ./hashes { Hash }
import ./joins { Joins }
import ./keys { Key }
import ./parts { Parts }
import ./rebuild
import ./replay { Obstacle, gets_past }
import ./shares { Share, Workers, owned }
import ./tree { Mutation }
import ./truth

// What a worker hands in for each checkpoint in turn. After `blocked` it hands in nothing more.
// `unended_set` has the key of the checkpoint's last entry, if that's a `set` with no line ending
// and is in the worker's share.
pub type Part = roots(List<Hash>, log_goes_on: Bool, unended_set: Key?) | blocked(Obstacle)

// Whether it's what a share's worker should hand in for a checkpoint, if the log has these lines.
// That's the roots of its share of exactly the first `entries` lines, how those end and whether
// there are more, or an obstacle among those.
pub spec fn Part.is_true(self, lines: [[u8]], share: Share, checkpoint: Checkpoint) -> Bool {
  match self {
    :roots(roots, log_goes_on, unended_set) => checkpoint.entries <= lines.size
      and log_goes_on == (checkpoint.entries < lines.size)
      and unended_set == replay.unended_set_of(share, lines[..checkpoint.entries])
      and gets_past(share, lines[..checkpoint.entries])
      and roots == rebuild.roots(
        owned(mutations_in(lines[..checkpoint.entries]), share.depth, share.worker),
        share.depth,
        max(checkpoint.depth() - share.depth, 0),
      )
    :blocked(obstacle) => obstacle.line_number <= checkpoint.entries
      and obstacle.is_in(lines)
      and gets_past(share, lines[..obstacle.line_number - 1])
  }
}

pub spec fn Part.blames_a_read(self) -> Bool {
  self is :blocked(obstacle) and obstacle.cause is :unreadable(_)
}

// A verdict is about the checkpoint after the last one that agreed, if there's one left.
pub type Verdict =
  | all_agree(log_goes_on: Bool)
  | disagrees(Disagreement)
  | unverified(Obstacle)
  | bad_roots(Problem)  // Its line of the roots is a bad one.

pub type Combiner {
  pub readonly roots: read Roots,
  pub readonly agreed: Size = 0,
  pub readonly verdict: Verdict? = none,
  waiting: List<Parts>,  // For each worker, its parts from checkpoint `agreed` on.
  // For each worker, its share's root at the checkpoint before that.
  pub readonly agreed_shares: List<Hash>,
  rebuilt: Joins,                                    // What was last judged.
  pub readonly handed: ProofOnly<List<List<Part>>>,  // For each worker, all its parts.
}
  claim @roots.checkpoints.size > 0
  claim @agreed <= @roots.checkpoints.size, @waiting.size == @handed.size
  claim @agreed_shares.size == @handed.size, @agreed_shares.size.is_power_of_two()
  claim if @agreed == 0 {
    every root in @agreed_shares { root == hashes.empty }
  } else {
    @agreed_shares == rebuild.joined_into(roots_in(parts_for(@handed, @agreed - 1)), @handed.size)
  }

  // No checkpoint is passed over: each one that's behind us was rebuilt in full, and was honest.
  claim every parts in @handed { parts.size >= @agreed }
  claim every index in 0..@agreed {
    confirms(parts_for(@handed, index), @roots.checkpoints[index])
  }
  claim (@verdict is some(:all_agree(_) | :bad_roots(_))) == (@agreed == @roots.checkpoints.size)

  // Roots with a bad line never pass.
  claim if @verdict is some(:all_agree(_)) { @roots.damage is none }
  claim if @verdict is some(:bad_roots(problem)) { @roots.damage?.problem == problem }

  // A pass says of the log's end what the first worker found at the last checkpoint.
  claim if @verdict is some(:all_agree(log_goes_on)) {
    parts_for(@handed, @agreed - 1).first() is some(:roots(_, found, _)) and log_goes_on == found
  }

  // The operator is only accused of a checkpoint that was rebuilt in full, and wasn't honest.
  claim if @verdict is some(:disagrees(found)) {
    have_all_reached(@handed, @agreed)
      and refutes(parts_for(@handed, @agreed), @roots.checkpoints[@agreed])
      and found.is_of(
        @roots.checkpoints[@agreed],
        roots_in(parts_for(@handed, @agreed)),
        @agreed_shares,
      )
  }

  claim if @verdict is some(:unverified(obstacle)) {
    have_all_reached(@handed, @agreed)
      and (is_earliest(obstacle, parts_for(@handed, @agreed))
        or (doubts(parts_for(@handed, @agreed), @roots.checkpoints[@agreed])
          and obstacle.is_unfinished_end_of(@roots.checkpoints[@agreed])))
  }

  claim if @verdict is none {
    every worker, parts in @handed { @waiting[worker].items() == parts[@agreed..] }
  }

pub fn Combiner.new(roots: Roots, workers: Workers) -> Combiner {
  require roots.checkpoints.size > 0

  claim result.handed.size == workers, every parts in result.handed { parts.size == 0 }
  claim result.roots == roots

  Combiner {
    roots,
    waiting: List.filled(workers, Parts.new()),
    agreed_shares: List.filled(workers, hashes.empty),
    rebuilt: Joins.empty(workers),
    handed: proof_only(range_list(0, workers).map(_ => List<Part>())),
  }
}

// How many of the worker's parts it's keeping until the others catch up.
pub fn Combiner.waiting_from(self, worker: Int) -> Size { @waiting[worker].stored() }

// Takes a worker's parts from the checkpoint at `index` on, which has to be the next that it owes.
pub fn Combiner.accept(edit self, worker: Int, index: Int, take parts: Parts) {
  require @verdict is none, 0 <= worker < @waiting.size
  require index == @agreed + @waiting[worker].size

  claim @handed == (old @handed).with_item_at(worker, (old @handed)[worker] + (old parts).items())
  claim @roots == old @roots

  @handed = proof_only(@handed.with_item_at(worker, @handed[worker] + parts.items()))
  @waiting[worker].append(parts)
  prove every done in 0..@agreed { parts_for(@handed, done) == parts_for(old @handed, done) }
}

// The verdict is only put off while some worker has yet to hand in its part.
pub fn Combiner.can_judge(self) -> Bool {
  claim result == (@verdict is none and have_all_reached(@handed, @agreed))

  @verdict is none and @waiting.all(parts => parts.size > 0)
}

// The next checkpoint either agrees, or gets the verdict.
pub fn Combiner.judge_next(edit self) {
  proved require @verdict is none, have_all_reached(@handed, @agreed)

  claim @agreed == old @agreed + 1 or (@agreed == old @agreed and @verdict is not none)
  claim @handed == old @handed, @roots == old @roots

  parts = firsts(@waiting)
  prove parts == parts_for(@handed, @agreed)
  subtrees = gather(parts) catch obstacle {
    @verdict = :unverified(obstacle)
    return
  }

  @rebuilt.update(subtrees)
  checkpoint = @roots.checkpoints[@agreed]
  if not compare.agrees(checkpoint, @rebuilt) {
    @verdict = if may_be_cut_short(parts, checkpoint, @rebuilt) {
      :unverified(Obstacle { line_number: checkpoint.entries, cause: :unfinished_line })
    } else {
      :disagrees(compare.disagreement_of(checkpoint, @rebuilt, @agreed_shares))
    }

    return
  }

  @agreed_shares = @rebuilt.level(@waiting.size)
  @agreed += 1
  if @agreed == @roots.checkpoints.size {
    @verdict = match @roots.damage {
      some(damage) => :bad_roots(damage.problem)
      none => :all_agree(parts[0] is :roots(_, true, _))
    }
  }

  drop_firsts(edit @waiting)
}

// Whether all that each worker has handed in is the truth about a log with these lines.
pub spec fn Combiner.was_told_truth(self, lines: [[u8]], depth: Int) -> Bool {
  0 <= depth <= 7 and @handed.size == 1 << depth and every worker in 0..@handed.size {
    every index, part in @handed[worker] {
      @roots.checkpoints.get(index) is some(checkpoint)
        and part.is_true(lines, Share { worker, depth }, checkpoint)
    }
  }
}

pub spec fn Combiner.was_told_of_no_failed_read(self) -> Bool {
  every parts in @handed {
    every part in parts { not part.blames_a_read() }
  }
}

pub proof fn true_parts_make_a_true_verdict(combiner: Combiner, lines: [[u8]], depth: Int) {
  require combiner.was_told_truth(lines, depth)

  claim if combiner.verdict is some(verdict) {
    truth.is_right(combiner.agreed, verdict, lines, combiner.roots, depth)
  }

  spec (handed, agreed, checkpoints) =
    (combiner.handed, combiner.agreed, combiner.roots.checkpoints)
  prove every index in 0..agreed { truth.is_confirmed(checkpoints[index], lines) } by {
    complete_parts_make_a_rebuild(parts_for(handed, index), lines, depth, checkpoints[index])
  }

  if combiner.verdict is some(:unverified(obstacle)) {
    spec parts = parts_for(handed, agreed)
    if is_earliest(obstacle, parts) {
      earliest_obstacle_is_first(parts, lines, depth, checkpoints[agreed], obstacle)
    } else {
      doubt_is_true(parts, lines, depth, checkpoints[agreed])
    }
  }

  if combiner.verdict is some(:disagrees(_)) {
    complete_parts_make_a_rebuild(parts_for(handed, agreed), lines, depth, checkpoints[agreed])
    doubt_is_true(parts_for(handed, agreed), lines, depth, checkpoints[agreed])
    if agreed == 0 {
      tree.empty_log_has_empty_roots(0, depth)
    } else {
      complete_parts_make_a_rebuild(
        parts_for(handed, agreed - 1),
        lines,
        depth,
        checkpoints[agreed - 1],
      )
    }
  }
}

fn firsts(waiting: [Parts]) -> List<read Part> {
  proved require every parts in waiting { parts.size > 0 }

  claim result.size == waiting.size
  claim every worker, part in result { part == waiting[worker].items()[0] }

  var found = List<read Part>()
  found.reserve(waiting.size)
  for parts in waiting { found.push(parts.first()) }
  found
}

fn drop_firsts(edit waiting: [Parts]) {
  proved require every parts in waiting { parts.size > 0 }

  claim every worker, parts in waiting { parts.items() == (old waiting)[worker].items()[1..] }

  for worker in 0..waiting.size { waiting[worker].drop_first() }
}

// Returns all the parts' roots in order, or fails with their first obstacle. Only a key's own
// worker notices some bad lines, so that can be any worker's.
fn gather(parts: [read Part]) -> List<Hash> {
  claim succeeds == is_complete(parts)
  claim if succeeds { result == roots_in(parts) }
  claim if fails obstacle { is_earliest(obstacle, parts) }

  var rebuilt = List<Hash>(), obstacles = List<Obstacle>()
  rebuilt.reserve(parts.size)
  for at, part in parts {
    invariant identical(obstacles, obstacles_in(parts[..at]))

    match part {
      :roots(roots, _, _) => rebuilt.extend(roots)
      :blocked(obstacle) => obstacles.push(obstacle)
    }
  }

  if obstacles.min_by(obstacle => obstacle.line_number) is some(first) { fail first }
  rebuilt
}

// A `set` with no ending may have lost part of its value, which would make an honest root look
// false. Only a match of the root over its key shows that it hasn't.
fn may_be_cut_short(parts: [read Part], checkpoint: Checkpoint, rebuilt: Joins) -> Bool {
  claim result == has_unmatched_set(parts, checkpoint, rebuilt.subtrees)

  parts.any(
    part => part is :roots(_, _, some(key)) and not compare.agrees_about(key, checkpoint, rebuilt)
  )
}

spec fn have_all_reached(handed: [List<Part>], index: Int) -> Bool {
  every parts in handed { parts.size > index }
}

// Each worker's part for one checkpoint.
spec fn parts_for(handed: [List<Part>], index: Int) -> [Part] {
  handed.map(parts => parts.get(index) else :roots([], false, none))
}

spec fn is_complete(parts: [Part]) -> Bool {
  every part in parts { part is :roots(_, _, _) }
}

spec fn obstacles_in(parts: [Part]) -> [Obstacle] {
  parts.filter_map(part => if part is :blocked(obstacle) { obstacle } else { none })
}

// Whether some part has this obstacle, and none has one on an earlier line.
spec fn is_earliest(obstacle: Obstacle, parts: [Part]) -> Bool {
  (any found in obstacles_in(parts) { identical(found, obstacle) })
    and every other in obstacles_in(parts) { obstacle.line_number <= other.line_number }
}

spec fn roots_in(parts: [Part]) -> [Hash] {
  parts.flat_map(part => if part is :roots(roots, _, _) { roots } else { [] })
}

spec fn confirms(parts: [Part], checkpoint: Checkpoint) -> Bool {
  is_complete(parts) and is_honest(checkpoint, roots_in(parts))
}

spec fn refutes(parts: [Part], checkpoint: Checkpoint) -> Bool {
  is_complete(parts)
    and not is_honest(checkpoint, roots_in(parts))
    and not has_unmatched_set(parts, checkpoint, roots_in(parts))
}

spec fn doubts(parts: [Part], checkpoint: Checkpoint) -> Bool {
  is_complete(parts) and has_unmatched_set(parts, checkpoint, roots_in(parts))
}

spec fn has_unmatched_set(parts: [Part], checkpoint: Checkpoint, rebuilt: [Hash]) -> Bool {
  any part in parts {
    part is :roots(_, _, some(key)) and not compare.is_honest_about(key, checkpoint, rebuilt)
  }
}

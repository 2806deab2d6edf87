// Collects the workers' roots, and judges the checkpoints strictly in order. A worker may be any
// number of checkpoints ahead of the others, and what it hands in waits until they've caught up.
import ./checkpoints { Checkpoint }
import ./compare { Disagreement }
import ./hashes { Hash }
import ./replay { Obstacle }
import ./shares { Workers }

// What a worker hands in for each checkpoint in turn. After `blocked` it hands in nothing more.
pub type Part = roots(List<Hash>) | blocked(Obstacle)

// A verdict is about the checkpoint after the last one that agreed, if there's one left.
pub type Verdict = all_agree | disagrees(Disagreement) | unverified(Obstacle)

pub type Combiner {
  pub readonly checkpoints: [Checkpoint],
  pub readonly agreed: Size = 0,
  pub readonly verdict: Verdict? = none,
  waiting: List<Deque<Part>>,  // For each worker, its parts from checkpoint `agreed` on.
  agreed_shares: List<Hash>,   // For each worker, its share's root at the checkpoint before that.
}

pub fn Combiner.new(checkpoints: [Checkpoint], workers: Workers) -> Combiner {
  require checkpoints.size > 0

  Combiner {
    checkpoints,
    waiting: List.filled(workers, Deque<Part>()),
    agreed_shares: List.filled(workers, hashes.empty),
  }
}

// Takes a worker's next part. One part can complete at most one checkpoint.
pub fn Combiner.accept(edit self, worker: Int, take part: Part) {
  require @verdict is none

  @waiting[worker].push_back(part)
  if @waiting.any(parts => parts.is_empty()) { return }

  var rebuilt = List<Hash>(), obstacles = List<Obstacle>()
  for edit parts in @waiting {
    match parts.pop_front() else panic("every worker has a part waiting") {
      :roots(roots) => rebuilt.extend(roots)
      :blocked(obstacle) => obstacles.push(obstacle)
    }
  }

  // Only a key's own worker notices some bad lines, so the first one can be any worker's.
  if obstacles.min_by(obstacle => obstacle.line_number) is some(first) {
    @verdict = :unverified(first)
  } else {
    @judge(rebuilt)
  }
}

fn Combiner.judge(edit self, rebuilt: [Hash]) {
  checkpoint = @checkpoints[@agreed]
  if not compare.agrees(checkpoint, rebuilt) {
    @verdict = :disagrees(compare.explain(checkpoint, rebuilt, @agreed_shares))
    return
  }

  @agreed_shares = shares.join_into(rebuilt, @waiting.size)
  @agreed += 1
  if @agreed == @checkpoints.size { @verdict = :all_agree }
}

// What an audit has to find, given the log's lines and the checkpoints, as a definition for claims
// to use. It's put in terms of a single-threaded rebuild, and none of it is ever run.
part proofs/truth

import ./checkpoints { Checkpoint, Roots }
import ./combiner { Verdict }
import ./compare { Disagreement, names_exactly }
import ./findings { Entry, Finding }
import ./forms { are_entries, entry_in, mutations_in }
import ./hashes { Hash }
import ./keys { Key, Subtree, leading_number }
import ./rebuild
import ./replay { Obstacle }
import ./tree { Mutation }

// Whether the first `agreed` checkpoints are honest, and the verdict is the truth about the next.
// The workers' shares are the subtrees at `share_depth`.
pub spec fn is_right(
  agreed: Int,
  verdict: Verdict,
  lines: [[u8]],
  roots: Roots,
  share_depth: Int,
) -> Bool {
  checkpoints = roots.checkpoints
  0 <= agreed <= checkpoints.size
    and (every index in 0..agreed { is_confirmed(checkpoints[index], lines) })
    and match verdict {
      :all_agree(log_goes_on) => agreed == checkpoints.size
        and roots.damage is none
        and log_goes_on == ((checkpoints.last()?.entries else 0) < lines.size)
      :bad_roots(problem) => agreed == checkpoints.size and roots.damage?.problem == problem
      :disagrees(found) => agreed < checkpoints.size
        and is_refuted(checkpoints[agreed], lines)
        and is_evidence(
          found,
          checkpoints[agreed],
          log_at(checkpoints[agreed], lines),
          if agreed == 0 { [] } else { log_at(checkpoints[agreed - 1], lines) },
          share_depth,
        )
      :unverified(obstacle) => agreed < checkpoints.size
        and (is_first_obstacle(obstacle, checkpoints[agreed], lines)
          or (is_in_doubt(checkpoints[agreed], lines)
            and obstacle.is_unfinished_end_of(checkpoints[agreed])))
    }
}

pub spec fn is_confirmed(checkpoint: Checkpoint, lines: [[u8]]) -> Bool {
  can_be_checked(checkpoint, lines) and matches(checkpoint, log_at(checkpoint, lines))
}

pub spec fn is_refuted(checkpoint: Checkpoint, lines: [[u8]]) -> Bool {
  can_be_checked(checkpoint, lines)
    and not matches(checkpoint, log_at(checkpoint, lines))
    and not is_in_doubt(checkpoint, lines)
}

// Whether its last entry is a `set` with no ending, and the root over that key doesn't match. A
// value that was cut short would look just like that.
pub spec fn is_in_doubt(checkpoint: Checkpoint, lines: [[u8]]) -> Bool {
  can_be_checked(checkpoint, lines)
    and unended_set_at(checkpoint, lines) is some(key)
    and not matches_over(key, checkpoint, log_at(checkpoint, lines))
}

pub spec fn unended_set_at(checkpoint: Checkpoint, lines: [[u8]]) -> Key? {
  forms.unended_set_in(try lines.get(checkpoint.entries - 1))
}

// Whether the log has all the lines that the checkpoint covers, and each is well formed.
pub spec fn can_be_checked(checkpoint: Checkpoint, lines: [[u8]]) -> Bool {
  checkpoint.entries <= lines.size and are_entries(lines[..checkpoint.entries])
}

pub spec fn log_at(checkpoint: Checkpoint, lines: [[u8]]) -> [Mutation] {
  mutations_in(lines[..min(checkpoint.entries, lines.size)])
}

pub spec fn matches(checkpoint: Checkpoint, log: [Mutation]) -> Bool {
  checkpoint.root == rebuild.root(log, 0)
    and (checkpoint.subtrees.size == 0
      or checkpoint.subtrees == rebuild.roots(log, 0, checkpoint.depth()))
}

// Whether the published subtree that has the key matches, or if there are none, the map's root.
pub spec fn matches_over(key: Key, checkpoint: Checkpoint, log: [Mutation]) -> Bool {
  if checkpoint.subtrees.size == 0 { return checkpoint.root == rebuild.root(log, 0) }
  index = leading_number(key, checkpoint.depth())
  checkpoint.subtrees.get(index) == rebuild.roots(log, 0, checkpoint.depth()).get(index)
}

// Whether `found` has the log's root, and names just the published subtrees that are wrong, or if
// none were published, just the shares whose roots were different at the checkpoint before.
pub spec fn is_evidence(
  found: Disagreement,
  checkpoint: Checkpoint,
  log: [Mutation],
  log_before: [Mutation],
  share_depth: Int,
) -> Bool {
  found.rebuilt_root == rebuild.root(log, 0) and match found.subtrees {
    :differing(named) => checkpoint.subtrees.size > 0
      and names_exactly(named, checkpoint.subtrees, rebuild.roots(log, 0, checkpoint.depth()))
    :changed(named) => checkpoint.subtrees.size == 0
      and names_exactly(
        named,
        rebuild.roots(log_before, 0, share_depth),
        rebuild.roots(log, 0, share_depth),
      )
  }
}

// Whether it's real, is among the lines that the checkpoint covers, and follows no bad line.
pub spec fn is_first_obstacle(obstacle: Obstacle, checkpoint: Checkpoint, lines: [[u8]]) -> Bool {
  obstacle.line_number <= checkpoint.entries
    and obstacle.is_in(lines)
    and are_entries(lines[..obstacle.line_number - 1])
}

// Whether there's a true finding for each false root of the checkpoint at `index`, in their order.
pub spec fn are_findings_for(
  reported: [Finding],
  found: Disagreement,
  checkpoints: [Checkpoint],
  index: Int,
  lines: [[u8]],
) -> Bool {
  checkpoint = checkpoints.get(index) else return false
  old_entries = checkpoints.get(index - 1)?.entries else 0
  roots = false_roots(found, checkpoint)
  reported.size == roots.size and every at, finding in reported {
    finding.subtree == roots[at].0
      and finding.explanation.is_true(
        entries_of(finding.subtree, lines, checkpoint.entries),
        roots[at].1,
        old_entries,
      )
  }
}

// Each subtree that differs, with its published root, or if none does, the whole map with its root.
pub spec fn false_roots(found: Disagreement, checkpoint: Checkpoint) -> [(Subtree, Hash)] {
  if found.subtrees is :differing(wrong) and wrong.size > 0 {
    return wrong.map(each => (each.subtree, each.expected))
  }

  [(Subtree { depth: 0, index: 0 }, checkpoint.root)]
}

// Those of the first `count` lines whose keys are in the subtree, each with its line number.
pub spec fn entries_of(subtree: Subtree, lines: [[u8]], count: Size) -> [Entry] {
  decreases count

  if count == 0 { return [] }
  earlier = entries_of(subtree, lines, count - 1)
  line = lines.get(count - 1) else return earlier
  mutation = entry_in(line) else return earlier
  if leading_number(mutation.key, subtree.depth) != subtree.index { return earlier }
  earlier + [Entry { number: count, mutation }]
}

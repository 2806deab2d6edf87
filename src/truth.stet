// What an audit has to find, given the log's lines and the checkpoints, as a definition for claims
// to use. It's put in terms of a single-threaded rebuild, and none of it is ever run.
import ./checkpoints { Checkpoint, Roots }
import ./combiner { Verdict }
import ./compare { Disagreement, names_exactly }
import ./findings { Entry, Finding }
import ./forms { are_entries, entry_in, lines_of, mutations_in }
import ./hashes { Hash }
import ./keys { Key, Subtree, leading_number }
import ./rebuild
import ./replay { Obstacle }
import ./shares
import ./tree { Mutation }

// Whether the first `agreed` checkpoints are honest, and the verdict is the truth about the next.
// The workers' shares are the subtrees at `share_depth`.
pub spec fn is_right(
  agreed: Int,
  verdict: Verdict,
  lines: [[u8]],
  roots: Roots,
  share_depth: Int,
) -> Bool {
  checkpoints = roots.checkpoints
  0 <= agreed <= checkpoints.size
    and (every index in 0..agreed { is_confirmed(checkpoints[index], lines) })
    and match verdict {
      :all_agree(log_goes_on) => agreed == checkpoints.size
        and roots.damage is none
        and log_goes_on == ((checkpoints.last()?.entries else 0) < lines.size)
      :bad_roots(problem) => agreed == checkpoints.size and roots.damage?.problem == problem
      :disagrees(found) => agreed < checkpoints.size
        and is_refuted(checkpoints[agreed], lines)
        and is_evidence(
          found,
          checkpoints[agreed],
          log_at(checkpoints[agreed], lines),
          if agreed == 0 { [] } else { log_at(checkpoints[agreed - 1], lines) },
          share_depth,
        )
      :unverified(obstacle) => agreed < checkpoints.size
        and (is_first_obstacle(obstacle, checkpoints[agreed], lines)
          or (is_in_doubt(checkpoints[agreed], lines)
            and obstacle.is_unfinished_end_of(checkpoints[agreed])))
    }
}

pub spec fn is_confirmed(checkpoint: Checkpoint, lines: [[u8]]) -> Bool {
  can_be_checked(checkpoint, lines) and matches(checkpoint, log_at(checkpoint, lines))
}

pub spec fn is_refuted(checkpoint: Checkpoint, lines: [[u8]]) -> Bool {
  can_be_checked(checkpoint, lines)
    and not matches(checkpoint, log_at(checkpoint, lines))
    and not is_in_doubt(checkpoint, lines)
}

// Whether its last entry is a `set` with no ending, and the root over that key doesn't match. A
// value that was cut short would look just like that.
pub spec fn is_in_doubt(checkpoint: Checkpoint, lines: [[u8]]) -> Bool {
  can_be_checked(checkpoint, lines)
    and unended_set_at(checkpoint, lines) is some(key)
    and not matches_over(key, checkpoint, log_at(checkpoint, lines))
}

pub spec fn unended_set_at(checkpoint: Checkpoint, lines: [[u8]]) -> Key? {
  forms.unended_set_in(try lines.get(checkpoint.entries - 1))
}

// Whether the log has all the lines that the checkpoint covers, and each is well formed.
pub spec fn can_be_checked(checkpoint: Checkpoint, lines: [[u8]]) -> Bool {
  checkpoint.entries <= lines.size and are_entries(lines[..checkpoint.entries])
}

pub spec fn log_at(checkpoint: Checkpoint, lines: [[u8]]) -> [Mutation] {
  mutations_in(lines[..min(checkpoint.entries, lines.size)])
}

pub spec fn matches(checkpoint: Checkpoint, log: [Mutation]) -> Bool {
  checkpoint.root == rebuild.root(log, 0)
    and (checkpoint.subtrees.size == 0
      or checkpoint.subtrees == rebuild.roots(log, 0, checkpoint.depth()))
}

// Whether the published subtree that has the key matches, or if there are none, the map's root.
pub spec fn matches_over(key: Key, checkpoint: Checkpoint, log: [Mutation]) -> Bool {
  if checkpoint.subtrees.size == 0 { return checkpoint.root == rebuild.root(log, 0) }
  index = leading_number(key, checkpoint.depth())
  checkpoint.subtrees.get(index) == rebuild.roots(log, 0, checkpoint.depth()).get(index)
}

// Whether `found` has the log's root, and names just the published subtrees that are wrong, or if
// none were published, just the shares whose roots were different at the checkpoint before.
pub spec fn is_evidence(
  found: Disagreement,
  checkpoint: Checkpoint,
  log: [Mutation],
  log_before: [Mutation],
  share_depth: Int,
) -> Bool {
  found.rebuilt_root == rebuild.root(log, 0) and match found.subtrees {
    :differing(named) => checkpoint.subtrees.size > 0
      and names_exactly(named, checkpoint.subtrees, rebuild.roots(log, 0, checkpoint.depth()))
    :changed(named) => checkpoint.subtrees.size == 0
      and names_exactly(
        named,
        rebuild.roots(log_before, 0, share_depth),
        rebuild.roots(log, 0, share_depth),
      )
  }
}

// Whether it's real, is among the lines that the checkpoint covers, and follows no bad line.
pub spec fn is_first_obstacle(obstacle: Obstacle, checkpoint: Checkpoint, lines: [[u8]]) -> Bool {
  obstacle.line_number <= checkpoint.entries
    and obstacle.is_in(lines)
    and are_entries(lines[..obstacle.line_number - 1])
}

// Whether there's a true finding for each false root of the checkpoint at `index`, in their order.
pub spec fn are_findings_for(
  reported: [Finding],
  found: Disagreement,
  checkpoints: [Checkpoint],
  index: Int,
  lines: [[u8]],
) -> Bool {
  checkpoint = checkpoints.get(index) else return false
  old_entries = checkpoints.get(index - 1)?.entries else 0
  roots = false_roots(found, checkpoint)
  reported.size == roots.size and every at, finding in reported {
    finding.subtree == roots[at].0
      and finding.explanation.is_true(
        entries_of(finding.subtree, lines, checkpoint.entries),
        roots[at].1,
        old_entries,
      )
  }
}

// Each subtree that differs, with its published root, or if none does, the whole map with its root.
pub spec fn false_roots(found: Disagreement, checkpoint: Checkpoint) -> [(Subtree, Hash)] {
  if found.subtrees is :differing(wrong) and wrong.size > 0 {
    return wrong.map(each => (each.subtree, each.expected))
  }

  [(keys.whole_map, checkpoint.root)]
}

// Those of the first `count` lines whose keys are in the subtree, each with its line number.
pub spec fn entries_of(subtree: Subtree, lines: [[u8]], count: Size) -> [Entry] {
  decreases count

  if count == 0 { return [] }
  earlier = entries_of(subtree, lines, count - 1)
  line = lines.get(count - 1) else return earlier
  mutation = entry_in(line) else return earlier
  if leading_number(mutation.key, subtree.depth) != subtree.index { return earlier }
  earlier + [Entry { number: count, mutation }]
}

// A finding is about the root that the audit rebuilt. With nothing left out, a subtree's entries
// give just that.
pub proof fn entries_give_the_rebuilt_root(subtree: Subtree, lines: [[u8]], count: Size) {
  require count <= lines.size, 0 <= subtree.depth <= 56, 0 <= subtree.index < 1 << subtree.depth

  claim rebuild.roots(mutations_in(lines[..count]), 0, subtree.depth).get(subtree.index)
    == findings.root_of(entries_of(subtree, lines, count))

  entries_are_those_owned(subtree, lines, count)
  shares.a_subtree_has_the_root_of_its_keys(
    mutations_in(lines[..count]),
    subtree.depth,
    subtree.index,
  )
}

proof fn entries_are_those_owned(subtree: Subtree, lines: [[u8]], count: Size) {
  require count <= lines.size
  decreases count

  claim findings.mutations_of(entries_of(subtree, lines, count))
    == shares.owned(mutations_in(lines[..count]), subtree.depth, subtree.index)

  if count > 0 { entries_are_those_owned(subtree, lines, count - 1) }
}

// Wherever a download of the log stops, an honest checkpoint isn't taken for a lie.
pub proof fn a_cut_log_accuses_nobody(log: [u8], size: Int, checkpoint: Checkpoint) {
  require 0 <= size <= log.size, is_confirmed(checkpoint, lines_of(log))

  claim not is_refuted(checkpoint, lines_of(log[..size]))

  if is_refuted(checkpoint, lines_of(log[..size])) {
    a_cut_blames_no_true_root(log, size, checkpoint)
  }
}

// Even if a checkpoint is false, a cut doesn't add to the evidence. Each published subtree root
// that's right for the whole log is right for what's left, so it isn't named.
pub proof fn a_cut_blames_no_true_root(log: [u8], size: Int, checkpoint: Checkpoint) {
  require 0 <= size <= log.size, can_be_checked(checkpoint, lines_of(log))
  require is_refuted(checkpoint, lines_of(log[..size]))

  spec whole = log_at(checkpoint, lines_of(log))
  spec cut = log_at(checkpoint, lines_of(log[..size]))
  spec depth = checkpoint.depth()
  claim not matches(checkpoint, whole)
  claim every index, root in checkpoint.subtrees {
    if rebuild.roots(whole, 0, depth).get(index) == root {
      rebuild.roots(cut, 0, depth).get(index) == root
    }
  }

  a_cut_changes_one_value_at_most(log, size, checkpoint)
  if unended_set_at(checkpoint, lines_of(log[..size])) is some(key) {
    shares.a_key_changes_only_its_subtree(whole, cut, key, depth)
  }
}

proof fn a_cut_changes_one_value_at_most(log: [u8], size: Int, checkpoint: Checkpoint) {
  require 0 <= size <= log.size
  require can_be_checked(checkpoint, lines_of(log))
  require can_be_checked(checkpoint, lines_of(log[..size]))

  spec (whole, cut) = (lines_of(log), lines_of(log[..size]))
  claim if unended_set_at(checkpoint, cut) is some(key) {
    shares.differ_only_in_last(log_at(checkpoint, whole), log_at(checkpoint, cut), key)
  } else {
    log_at(checkpoint, whole) == log_at(checkpoint, cut)
  }

  forms.a_cut_changes_no_whole_line(log, size)
  forms.only_the_last_line_is_unended(log[..size])
  if checkpoint.entries > 0 {
    spec last = checkpoint.entries - 1
    prove cut[..last] == whole[..last]
    if not cut[last].ends_with("\n") { forms.a_cut_entry_keeps_its_key(cut[last], whole[last]) }
  }
}

// A log that passes still passes with its last line's ending taken off, unless a read fails.
pub proof fn a_pass_needs_no_last_ending(
  log: [u8],
  unended: [u8],
  roots: Roots,
  agreed: Int,
  verdict: Verdict,
  share_depth: Int,
) {
  require forms.text_of(log) == unended, roots.damage is none
  require every checkpoint in roots.checkpoints { is_confirmed(checkpoint, lines_of(log)) }
  require is_right(agreed, verdict, lines_of(unended), roots, share_depth)

  claim verdict is :all_agree(_)
    or (verdict is :unverified(obstacle) and obstacle.cause is :unreadable(_))

  if roots.checkpoints.get(agreed) is some(checkpoint) {
    forms.the_last_ending_is_in_no_entry(log, unended)
    same_entries_make_the_same_log(lines_of(log), lines_of(unended), checkpoint.entries)
  }
}

proof fn same_entries_make_the_same_log(a: [[u8]], b: [[u8]], count: Size) {
  require count <= a.size, count <= b.size
  require every at in 0..count { entry_in(a[at]) == entry_in(b[at]) }
  decreases count

  claim mutations_in(a[..count]) == mutations_in(b[..count])

  if count > 0 { same_entries_make_the_same_log(a, b, count - 1) }
}

// If all the log's lines end, nothing that's said of a line with no ending applies to it.
pub proof fn an_ended_log_is_never_in_doubt(log: [u8], checkpoint: Checkpoint) {
  require log.size == 0 or log.ends_with("\n")

  claim every line in lines_of(log) { line.ends_with("\n") }
  claim not is_in_doubt(checkpoint, lines_of(log))
}

// Wherever a download of the roots stops, only checkpoints that were published are audited.
pub proof fn cut_roots_invent_nothing(file: [u8], size: Int, roots: Roots) {
  require 0 <= size <= file.size, forms.lists(file[..size], roots)

  claim forms.begins_with(lines_of(file), roots.checkpoints)

  forms.a_cut_changes_no_whole_line(file, size)
}

// Wherever a download of the log has gaps, an honest checkpoint isn't taken for a lie.
pub proof fn gaps_in_the_log_accuse_nobody(download: [u8], log: [u8], checkpoint: Checkpoint) {
  require forms.has_only_gaps(download, log), is_confirmed(checkpoint, lines_of(log))

  claim not is_refuted(checkpoint, lines_of(download))

  spec lines = lines_of(download)
  if can_be_checked(checkpoint, lines) {
    prove every at in 0..checkpoint.entries { not lines[at].has(0) } by {
      forms.an_entry_has_no_zero(lines[at])
    }

    forms.gaps_change_no_earlier_line(download, log, checkpoint.entries)
  }
}

// Wherever a download of the roots has gaps, only checkpoints that were published are audited.
pub proof fn gaps_in_the_roots_invent_nothing(download: [u8], file: [u8], roots: Roots) {
  require forms.has_only_gaps(download, file), forms.lists(download, roots)

  claim forms.begins_with(lines_of(file), roots.checkpoints)

  spec lines = lines_of(download)
  prove every at in 0..roots.checkpoints.size { not lines[at].has(0) } by {
    forms.a_checkpoint_has_no_zero(lines[at])
  }

  forms.gaps_change_no_earlier_line(download, file, roots.checkpoints.size)
}

// Whatever follows the line of the first false checkpoint, the verdict is about that lie, unless a
// read fails. `published` is what the first `size` bytes of the roots spell, and ends with the lie.
pub proof fn later_damage_hides_no_lie(
  file: [u8],
  size: Int,
  published: [Checkpoint],
  roots: Roots,
  lines: [[u8]],
  agreed: Int,
  verdict: Verdict,
  share_depth: Int,
) {
  require 0 <= size <= file.size, forms.begins_with(lines_of(file[..size]), published)
  require published.last() is some(lie) and is_refuted(lie, lines)
  require every at in 0..published.size - 1 { is_confirmed(published[at], lines) }
  require forms.lists(file, roots), is_right(agreed, verdict, lines, roots, share_depth)

  claim (verdict is :disagrees(_) and agreed == published.size - 1)
    or (verdict is :unverified(obstacle) and obstacle.cause is :unreadable(_))

  forms.a_cut_changes_no_whole_line(file, size)
  prove forms.begins_with(lines_of(file), published)
  prove published.size <= roots.checkpoints.size
  prove every at in 0..published.size { roots.checkpoints[at] == published[at] } by {
    forms.a_line_spells_one_checkpoint(lines_of(file)[at], roots.checkpoints[at], published[at])
  }
}

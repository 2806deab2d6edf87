// The promises about damaged downloads, in the terms of forms.stet and truth.stet. They hold of the
// program, since audit.run claims that its verdict is right. None of this is ever run.
part proofs/downloads

import ./checkpoints { Checkpoint, Roots }
import ./combiner { Verdict }
import ./forms { entry_in, lines_of, mutations_in }
import ./rebuild
import ./shares
import ./truth {
  can_be_checked, is_confirmed, is_in_doubt, is_refuted, is_right, log_at, matches, unended_set_at,
}

// Wherever a download of the log stops, an honest checkpoint isn't taken for a lie.
pub proof fn a_cut_log_accuses_nobody(log: [u8], size: Int, checkpoint: Checkpoint) {
  require 0 <= size <= log.size, is_confirmed(checkpoint, lines_of(log))

  claim not is_refuted(checkpoint, lines_of(log[..size]))

  if is_refuted(checkpoint, lines_of(log[..size])) {
    a_cut_blames_no_true_root(log, size, checkpoint)
  }
}

// Even if a checkpoint is false, a cut doesn't add to the evidence. Each published subtree root
// that's right for the whole log is right for what's left, so it isn't named.
pub proof fn a_cut_blames_no_true_root(log: [u8], size: Int, checkpoint: Checkpoint) {
  require 0 <= size <= log.size, can_be_checked(checkpoint, lines_of(log))
  require is_refuted(checkpoint, lines_of(log[..size]))

  spec whole = log_at(checkpoint, lines_of(log))
  spec cut = log_at(checkpoint, lines_of(log[..size]))
  spec depth = checkpoint.depth()
  claim not matches(checkpoint, whole)
  claim every index, root in checkpoint.subtrees {
    if rebuild.roots(whole, 0, depth).get(index) == root {
      rebuild.roots(cut, 0, depth).get(index) == root
    }
  }

  a_cut_changes_one_value_at_most(log, size, checkpoint)
  if unended_set_at(checkpoint, lines_of(log[..size])) is some(key) {
    shares.a_key_changes_only_its_subtree(whole, cut, key, depth)
  }
}

// Wherever a download of the roots stops, only checkpoints that were published are audited.
pub proof fn cut_roots_invent_nothing(file: [u8], size: Int, roots: Roots) {
  require 0 <= size <= file.size, forms.lists(file[..size], roots)

  claim forms.begins_with(lines_of(file), roots.checkpoints)

  a_cut_changes_no_whole_line(file, size)
}

// Whether `download` is the file with zeros in place of any of its bytes, in any number of gaps.
pub spec fn has_only_gaps(download: [u8], file: [u8]) -> Bool {
  download.size == file.size and every at, byte in download { byte == file[at] or byte == 0 }
}

// Wherever a download of the log has gaps, an honest checkpoint isn't taken for a lie.
pub proof fn gaps_in_the_log_accuse_nobody(download: [u8], log: [u8], checkpoint: Checkpoint) {
  require has_only_gaps(download, log), is_confirmed(checkpoint, lines_of(log))

  claim not is_refuted(checkpoint, lines_of(download))

  spec lines = lines_of(download)
  if can_be_checked(checkpoint, lines) {
    prove every at in 0..checkpoint.entries { not lines[at].has(0) } by {
      forms.an_entry_has_no_zero(lines[at])
    }

    gaps_change_no_earlier_line(download, log, checkpoint.entries)
  }
}

// Wherever a download of the roots has gaps, only checkpoints that were published are audited.
pub proof fn gaps_in_the_roots_invent_nothing(download: [u8], file: [u8], roots: Roots) {
  require has_only_gaps(download, file), forms.lists(download, roots)

  claim forms.begins_with(lines_of(file), roots.checkpoints)

  spec lines = lines_of(download)
  prove every at in 0..roots.checkpoints.size { not lines[at].has(0) } by {
    forms.a_checkpoint_has_no_zero(lines[at])
  }

  gaps_change_no_earlier_line(download, file, roots.checkpoints.size)
}

// Whatever follows the line of the first false checkpoint, the verdict is about that lie, unless a
// read fails. `published` is what the first `size` bytes of the roots spell, and ends with the lie.
pub proof fn later_damage_hides_no_lie(
  file: [u8],
  size: Int,
  published: [Checkpoint],
  roots: Roots,
  lines: [[u8]],
  agreed: Int,
  verdict: Verdict,
  share_depth: Int,
) {
  require 0 <= size <= file.size, forms.begins_with(lines_of(file[..size]), published)
  require published.last() is some(lie) and is_refuted(lie, lines)
  require every at in 0..published.size - 1 { is_confirmed(published[at], lines) }
  require forms.lists(file, roots), is_right(agreed, verdict, lines, roots, share_depth)

  claim (verdict is :disagrees(_) and agreed == published.size - 1)
    or (verdict is :unverified(obstacle) and obstacle.cause is :unreadable(_))

  a_cut_changes_no_whole_line(file, size)
  prove forms.begins_with(lines_of(file), published)
  prove published.size <= roots.checkpoints.size
  prove every at in 0..published.size { roots.checkpoints[at] == published[at] } by {
    a_line_spells_one_checkpoint(lines_of(file)[at], roots.checkpoints[at], published[at])
  }
}

// A log that passes still passes with its last line's ending taken off, unless a read fails.
pub proof fn a_pass_needs_no_last_ending(
  log: [u8],
  unended: [u8],
  roots: Roots,
  agreed: Int,
  verdict: Verdict,
  share_depth: Int,
) {
  require forms.text_of(log) == unended, roots.damage is none
  require every checkpoint in roots.checkpoints { is_confirmed(checkpoint, lines_of(log)) }
  require is_right(agreed, verdict, lines_of(unended), roots, share_depth)

  claim verdict is :all_agree(_)
    or (verdict is :unverified(obstacle) and obstacle.cause is :unreadable(_))

  if roots.checkpoints.get(agreed) is some(checkpoint) {
    the_last_ending_is_in_no_entry(log, unended)
    same_entries_make_the_same_log(lines_of(log), lines_of(unended), checkpoint.entries)
  }
}

// If all the log's lines end, nothing that's said of a line with no ending applies to it.
pub proof fn an_ended_log_is_never_in_doubt(log: [u8], checkpoint: Checkpoint) {
  require log.size == 0 or log.ends_with("\n")

  claim every line in lines_of(log) { line.ends_with("\n") }
  claim not is_in_doubt(checkpoint, lines_of(log))
}

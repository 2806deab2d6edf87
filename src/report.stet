// What the auditor is told. Checkpoints are numbered from 1, as the lines of the roots file are.
import codec
import ./audit { Outcome }
import ./checkpoints { Checkpoint, Roots }
import ./compare { Difference, Disagreement, Subtrees }
import ./findings { Entry, Finding }
import ./hashes
import ./keys { Subtree }
import ./replay { Obstacle }

// How many of a finding's entries are listed, at most.
pub type MaxListed = Int where it >= 0

pub const usual_max_listed = 20

pub fn exit_code(outcome: Outcome) -> u8 {
  claim (result == 0) == (outcome.verdict is :all_agree(_))
  claim (result == 1) == (outcome.verdict is :disagrees(_))
  claim result <= 2

  match outcome.verdict {
    :all_agree(_) => 0
    :disagrees(_) => 1
    :unverified(_) | :bad_roots(_) => 2
  }
}

// The whole of a report that has no findings.
pub fn text(roots: Roots, outcome: Outcome) -> Text {
  claim result.starts_with("every checkpoint agrees") == (outcome.verdict is :all_agree(_))
  claim result.starts_with("every checkpoint agrees\nthe log goes on")
    == (outcome.verdict is :all_agree(true))

  opening(roots, outcome) + last_line(roots, outcome)
}

// All of the report that comes before any findings.
pub fn opening(roots: Roots, outcome: Outcome) -> Text {
  claim result.size > 0 and (outcome.verdict is :all_agree(_) or result[0] == 'c')

  number = outcome.agreed + 1
  match outcome.verdict {
    :all_agree(false) => "every checkpoint agrees\n"
    :all_agree(true) => "every checkpoint agrees\n"
      + "the log goes on after {covered(roots, outcome)}, and no checkpoint covers the rest\n"
    :disagrees(found) => describe(number, roots.checkpoints[outcome.agreed], found)
    :unverified(obstacle) => "checkpoint {number} can't be checked: {why(obstacle)}\n"
    :bad_roots(problem) =>
      "checkpoint {number} can't be checked: line {number} of the roots: {problem.message}\n"
  }
}

// What follows the opening, in a report that's explained.
pub fn closing(roots: Roots, outcome: Outcome, findings: [Finding], max_listed: MaxListed) -> Text {
  findings.map(finding => describe_finding(finding, max_listed)).join("")
    + last_line(roots, outcome)
}

fn last_line(roots: Roots, outcome: Outcome) -> Text {
  total = roots.line_count().with_noun("checkpoint")
  "verified {outcome.agreed.with_commas()} of {total}, covering {covered(roots, outcome)}\n"
}

fn covered(roots: Roots, outcome: Outcome) -> Text {
  outcome.entries_covered(roots).with_noun("entry", "entries")
}

fn describe(number: Int, checkpoint: Checkpoint, found: Disagreement) -> Text {
  claim result.size > 0 and result[0] == 'c'

  "checkpoint {number} disagrees, after {checkpoint.entries.with_noun("entry", "entries")}\n"
    + "  published {codec.hex(checkpoint.root)}\n"
    + "  rebuilt   {codec.hex(found.rebuilt_root)}\n"
    + describe_subtrees(found.subtrees)
}

fn describe_subtrees(subtrees: Subtrees) -> Text {
  match subtrees {
    :differing([]) => "its subtree roots are all right, but its root isn't the one that they make\n"
    :differing(wrong) => list(wrong, "differs", "published")
    :changed(changed) => {
      "it has no subtree roots, so the fault could be in any subtree\n"
        + list(changed, "has changed since the checkpoint before", "before")
    }
  }
}

fn list(differences: [Difference], verb: Str, expected_label: Str) -> Text {
  var out = ""
  for difference in differences {
    out.add("subtree {prefix(difference.subtree)}* {verb}\n")
    out.add("  {expected_label.pad_end(9)} {codec.hex(difference.expected)}\n")
    out.add("  rebuilt   {codec.hex(difference.rebuilt)}\n")
  }

  out
}

// The leading bits of a subtree's keys.
fn prefix(subtree: Subtree) -> Text {
  if subtree.depth == 0 { "" } else { subtree.index.to_radix(2, subtree.depth) }
}

fn describe_finding(finding: Finding, max_listed: MaxListed) -> Text {
  subject = if finding.subtree.depth == 0 {
    "the map"
  } else {
    "subtree {prefix(finding.subtree)}*"
  }

  match finding.explanation {
    :dropped(entry) => "{subject} has the published root without entry {entry.number}\n"
      + list_entries([entry], max_listed)
    :stale(last) => {
      count = last.size.with_noun("entry", "entries")
      "{subject} has the published root without its last {count}\n" + list_entries(last, max_listed)
    }
    :unexplained(new) => {
      count = new.size.with_noun("new entry", "new entries")
      "{subject} isn't explained, and has {count}\n" + list_entries(new, max_listed)
    }
  }
}

fn list_entries(entries: [Entry], max_listed: MaxListed) -> Text {
  var out = ""
  for entry in entries.first_items(max_listed) {
    verb = if entry.mutation.leaf == hashes.empty { "delete" } else { "set" }
    out.add("  entry {entry.number}: {verb} {codec.hex(entry.mutation.key)}\n")
  }

  if entries.size > max_listed {
    out.add("  and {(entries.size - max_listed).with_commas()} more\n")
  }

  out
}

fn why(obstacle: Obstacle) -> Text {
  line = obstacle.line_number
  match obstacle.cause {
    :bad_line(:not_a_mutation) => "line {line} of the log isn't `set KEY VALUE` or `delete KEY`"
    :bad_line(:zero_in_value) =>
      "line {line} of the log has a zero byte in its value, so the download may have a gap"
    :unfinished_line => "line {line} of the log doesn't end, so it may have been cut short"
    :log_ends => "the log ends after {(line - 1).with_noun("entry", "entries")}"
    :unreadable(error) => "line {line} of the log can't be read: {error}"
  }
}

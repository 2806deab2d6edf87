// A slow model of the whole report, and the scenes that compare the program with it.
import codec { hex }
import sim
import server/scenarios { run_command }
import ../main { does_not_end, expect_output, expect_report, goes_on, with_files }
import ../model { Cheat, Entry }
import ../operator { Epoch, ShortEpochs, SmallDepth, log_text }
import ./samples { Sample, roots_line, with_gap }

// What became of one line of the log. Only the key's own worker notices the first two.
type Damage = bad_digit | zero_in_value | cut_before | cut_in_key | cut_before_value | cut_at_end

// Returns the file, how many entries it begins with, and why no more can be checked.
fn damaged(log: [Entry], at: Size, damage: Damage) -> (Text, Size, Text) {
  (before, line, after) = (log_text(log[..at]), log[at].line(), log_text(log[at + 1..]))
  text = line.trim_suffix("\n")
  ends_here = "the log ends after {(at + 1).with_noun("entry", "entries")}"
  match damage {
    :bad_digit => (
      "{before}{line[..40]}g{line[41..]}{after}",
      at,
      "line {at + 1} of the log isn't `set KEY VALUE` or `delete KEY`",
    )
    :zero_in_value => (
      "{before}set {hex(log[at].name.key())} r\0d\n{after}",
      at,
      "line {at + 1} of the log has a zero byte in its value, so the download may have a gap",
    )
    :cut_before => (before, at, "the log ends after {at.with_noun("entry", "entries")}")
    :cut_in_key => (before + line[..40], at, does_not_end(at + 1))
    :cut_before_value => (before + text.trim_suffix(log[at].value?.text else ""), at + 1, ends_here)
    :cut_at_end => (before + text, at + 1, ends_here)
  }
}

// What became of one line of the roots.
table Spoiling | reason: Str {
  cut_short    | "the line doesn't end, so the file may have been cut short"
  blanked      | "expected a number of entries and a root"
  zeroed_digit | "expected each root to be 64 hex digits"
  extra_root   | "expected the number of subtree roots to be 2, 4, 8 or a higher power of two"
  gone_back    | "the checkpoint has fewer entries than the one before"
}

// Spoils the line at index `at`, which follows a checkpoint of `earlier_entries`. Returns none if
// that can't be done in this way.
fn Spoiling.applied_to(self, lines: [Text], at: Size, earlier_entries: Int) -> List<Text>? {
  text = lines[at].trim_suffix("\n")
  root = hex(model.root([]))
  line = match self {
    :cut_short => return lines[..at] + [copy text]
    :blanked => "\n"
    :zeroed_digit => with_gap(lines[at], text.size - 1, 1)
    :extra_root => "{text} {root}\n"
    :gone_back => "{try Size.of(earlier_entries - 1)} {root}\n"
  }

  lines[..at] + [line] + lines[at + 1..]
}

fn name_of(depth: Int, index: Int) -> Text {
  "subtree {List.filled_by(depth, bit => "{(index >> (depth - 1 - bit)) & 1}").join("")}*"
}

// The lines of a report about the subtrees whose roots aren't the `expected` ones.
fn subtree_lines(log: [Entry], depth: Int, expected: [[u8; 32]], verb: Str, label: Str) -> Text {
  var lines = ""
  for index, root in model.subtree_roots(log, depth) {
    if root == expected[index] { continue }
    lines.add(
      "{name_of(depth, index)} {verb}\n  {label} {hex(expected[index])}\n  rebuilt   {hex(root)}\n"
    )
  }

  lines
}

// What's said of a false checkpoint, below the report's first line.
fn evidence(epoch: Epoch, log: [Entry], share_depth: Int) -> Text {
  published = epoch.published(log)
  roots = "  published {hex(published[0])}\n  rebuilt   {hex(model.root(log))}\n"
  if epoch.depth == 0 {
    before = model.subtree_roots(log[..log.size - epoch.added.size], share_depth)
    return "{roots}it has no subtree roots, so the fault could be in any subtree\n" + subtree_lines(
      log,
      share_depth,
      before,
      "has changed since the checkpoint before",
      "before   ",
    )
  }

  if epoch.lie == :in_root {
    return "{roots}its subtree roots are all right, but its root isn't the one that they make\n"
  }

  roots + subtree_lines(log, epoch.depth, published[1..], "differs", "published")
}

// What --explain adds for a false checkpoint. `published` has its root and then its subtree roots.
fn finding_lines(log: [Entry], old_entries: Int, depth: Int, published: [[u8; 32]]) -> Text {
  var lines = ""
  for index, root in model.subtree_roots(log, depth) {
    if depth == 0 or root == published[1 + index] { continue }
    finding = model.finding(log, old_entries, depth, index, published[1 + index])
    lines.add("{name_of(depth, index)} {wording(log, finding)}")
  }

  if not lines.is_empty() { return lines }
  "the map {wording(log, model.finding(log, old_entries, 0, 0, published[0]))}"
}

fn wording(log: [Entry], finding: (model.Kind, List<Int>)) -> Text {
  (kind, numbers) = finding
  var lines = match kind {
    :dropped => "has the published root without entry {numbers[0]}\n"
    :stale => "has the published root without its last {numbers.size} entries\n"
    :unexplained if numbers.size == 1 => "isn't explained, and has 1 new entry\n"
    :unexplained => "isn't explained, and has {numbers.size} new entries\n"
  }

  for at, number in numbers {
    if at == 20 { return "{lines}  and {numbers.size - at} more\n" }
    entry = log[number - 1]
    verb = if entry.value is none { "delete" } else { "set" }
    lines.add("  entry {number}: {verb} {hex(entry.name.key())}\n")
  }

  lines
}

test "the whole report is the model's, for any lies, damage and number of workers" (
  epochs: ShortEpochs,
  accident: (u8, Damage)?,
  roots_accident: (u8, Spoiling)?,
  uncovered: Entry?,
  share_depth: SmallDepth,
) with scenarios {
  var log = List<Entry>(), roots = List<Text>()
  for epoch in epochs {
    log.extend(epoch.added)
    roots.push(epoch.line(log))
  }

  // A bad first line gets no report, and has a test of its own.
  var sound_roots = roots.size, roots_reason = ""
  if roots_accident is some((line, spoiling)) and roots.size > 1 {
    at = 1 + Int(line) % (roots.size - 1)
    earlier_entries = epochs[..at].sum(epoch => epoch.added.size)
    if spoiling.applied_to(roots, at, earlier_entries) is some(spoiled) {
      (roots, sound_roots) = (spoiled, at)
      roots_reason = "line {at + 1} of the roots: {spoiling.reason}"
    }
  }

  if uncovered is some(entry) { log.push(entry) }
  var file = log_text(log), sound_lines = log.size, reason = ""
  var unended: Entry? = none, has_lost_value = false
  if accident is some((line, damage)) and not log.is_empty() {
    at = Int(line) % log.size
    (file, sound_lines, reason) = damaged(log, at, damage)
    if sound_lines > at { unended = log[at] }
    has_lost_value = damage == :cut_before_value and log[at].value != :blank
  }

  var finding = "every checkpoint agrees\n", exit_code: u8 = 0, agreed = 0, covered = 0
  var explained = ""
  for epoch in epochs {
    if agreed == sound_roots {
      (finding, exit_code) = ("checkpoint {agreed + 1} can't be checked: {roots_reason}\n", 2)
      break
    }

    size = covered + epoch.added.size
    if size > sound_lines {
      (finding, exit_code) = ("checkpoint {agreed + 1} can't be checked: {reason}\n", 2)
      break
    }

    if size == sound_lines
        and unended is some(last)
        and last.value is not none
        and (has_lost_value or epoch.lies_about(last.name)) {
      (finding, exit_code) = ("checkpoint {agreed + 1} can't be checked: {does_not_end(size)}\n", 2)
      break
    }

    if epoch.lie is not none {
      heading = "checkpoint {agreed + 1} disagrees, after {size.with_noun("entry", "entries")}\n"
      (finding, exit_code) = (heading + evidence(epoch, log[..size], share_depth), 1)
      explained = finding_lines(log[..size], covered, epoch.depth, epoch.published(log[..size]))
      break
    }

    (agreed, covered) = (agreed + 1, size)
  }

  if exit_code == 0 and file.size > log_text(log[..covered]).size {
    finding.add("{goes_on(covered)}\n")
  }

  last_line = "verified {agreed} of {roots.size.with_noun("checkpoint")}, covering {covered.with_noun("entry", "entries")}"
  expect_report(file, roots.join(""), 1 << share_depth, exit_code, [finding + last_line])
  expect_output(file, roots.join(""), "--explain -w {1 << share_depth}", exit_code, [
    finding + explained + last_line,
  ])
}

test "--explain adds the model's findings and nothing else, however the operator cheats" (
  earlier: List<Entry>,
  added: List<Entry>,
  cheats: (Cheat, Cheat?),
  depth: SmallDepth,
  share_depth: SmallDepth,
) with scenarios {
  log = earlier + added
  var built_from = cheats.0.applied_to(log)
  if cheats.1 is some(cheat) { built_from = cheat.applied_to(built_from) }
  published = Epoch { added: [], depth }.published(built_from)
  roots = Sample.of(log).honest_line(earlier.size)
    + roots_line(log.size, published.map(root => hex(root)))
  with_files(log_text(log), roots, () => {
    plain = run_command("log roots -w {1 << share_depth}")
    explained = run_command("log roots -w {1 << share_depth} --explain")
    is_false = published[0] != model.root(log)
    findings = if is_false { finding_lines(log, earlier.size, depth, published) } else { "" }
    expect explained.stdout == plain.stdout.replace("verified ", "{findings}verified ")
    expect explained.exit_code == plain.exit_code == Int(is_false)
  })
}

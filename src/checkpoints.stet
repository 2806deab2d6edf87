// The roots file has a line for each checkpoint: `ENTRIES ROOT [SUBTREE_ROOT...]`.
import io
import system
import ./forms
import ./hashes { Hash }
import ./keys { Depth }
import ./lines { has_read, without_ending }

// What the operator published once the log had `entries` entries. `subtrees` has the roots of all
// the subtrees at one depth, from left to right, or is empty.
pub data Checkpoint { entries: Size, root: Hash, subtrees: List<Hash> = [] }
  where subtrees.is_empty() or subtrees.size.is_power_of_two()

// The depth of the published subtrees, or 0 if there are none.
pub fn Checkpoint.depth(self) -> Depth {
  claim result <= 56, if @subtrees.is_empty() { result == 0 } else { 1 << result == @subtrees.size }

  if @subtrees.is_empty() { 0 } else { @subtrees.size.trailing_zeros() }
}

pub spec fn are_in_order(checkpoints: [Checkpoint]) -> Bool {
  every at in 1..checkpoints.size { checkpoints[at - 1].entries <= checkpoints[at].entries }
}

pub table Problem | message: LogLine {
  no_checkpoints  | "expected a checkpoint"
  unfinished_line | "the line doesn't end, so the file may have been cut short"
  bad_fields      | "expected a number of entries and a root"
  bad_hash        | "expected each root to be 64 hex digits"
  bad_subtrees    | "expected the number of subtree roots to be 2, 4, 8 or a higher power of two"
  out_of_order    | "the checkpoint has fewer entries than the one before"
}

// The checkpoints before the file's first bad line, which is all of them if there's no damage.
pub data Roots { checkpoints: List<Checkpoint>, damage: Damage? = none }

// What's wrong with the first bad line, and how many lines there are from that one on.
pub data Damage { problem: Problem, lines: Size }

pub fn Roots.line_count(self) -> Int { @checkpoints.size + (@damage?.lines else 0) }

const max_reads = 3

// Fails with the problem of line 1 if there's no checkpoint to audit. That goes for an empty file
// too, or a failed download would pass.
pub fn read(path: Path) -> Roots {
  claim if succeeds {
    result.checkpoints.size > 0 and are_in_order(result.checkpoints)
  }

  claim every file: List<u8> {
    if io.holds(path.display(), file) {
      (if succeeds { forms.lists(file, result) })
        and if fails Problem(_) { not forms.is_sound(forms.lines_of(file), 0) }
    }
  }

  // A file that's rewritten meanwhile is read again, or the roots could be pieces of two versions.
  source = io.open(path)
  for _ in 0..max_reads {
    before = source.stat()
    var input = source.reader()
    roots = parse(edit input) catch e {
      if was_rewritten(before, source.stat()) { continue }
      fail e
    }

    if not was_rewritten(before, source.stat()) { return roots }
  }

  fail source.error(:changed)
}

// A file that has grown is taken to have been appended to.
fn was_rewritten(before: io.Stat, after: io.Stat) -> Bool {
  before.kind == :file
    and after.size <= before.size
    and (after.size, after.modified) != (before.size, before.modified)
}

// Only one line is held at a time, and only as far as any gap, so that damage can't use up the
// memory and hide a lie.
fn parse(edit input: io.Reader) -> Roots {
  proved require input.position() == 0, input.end == system.no_limit

  claim if succeeds {
    result.checkpoints.size > 0 and are_in_order(result.checkpoints)
  }

  claim every file: List<u8> {
    if io.holds(old input.name, file) {
      (if succeeds { forms.lists(file, result) })
        and if fails Problem(_) { not forms.is_sound(forms.lines_of(file), 0) }
    }
  }

  if input.fill(1) == 0 { fail Problem.no_checkpoints }
  var checkpoints = List<Checkpoint>()
  while input.fill(1) > 0 {
    invariant input.name == old input.name and are_in_order(checkpoints)
    invariant every file: List<u8> {
      if io.holds(input.name, file) {
        forms.begins_with(forms.lines_of(file), checkpoints)
          and has_read(input, file, forms.lines_of(file)[..checkpoints.size])
      }
    }

    checkpoint = next_after(checkpoints.last()?.entries else 0, edit input) catch Problem(problem) {
      if checkpoints.is_empty() { fail problem }
      damage = Damage { problem, lines: 1 + lines.count_rest(edit input) }
      return Roots { checkpoints, damage }
    }

    checkpoints.push(checkpoint)
  }

  Roots { checkpoints }
}

// Gets past the input's next line, even if that's a bad one.
fn next_after(earlier_entries: Size, edit input: io.Reader) -> Checkpoint {
  size = match lines.fill_line(edit input) {
    :whole(whole) => whole
    :to_gap => fail problem_of_gap(edit input)
    :to_limit => panic("it was given no limit")
  }

  checkpoint = parse_after(earlier_entries, input.buffered()[..size]) catch problem {
    input.skip(size)
    fail problem
  }

  input.skip(size)
  checkpoint
}

// Gets past a line whose start is buffered, and has a zero byte.
fn problem_of_gap(edit input: io.Reader) -> Problem {
  proved require input.buffered().has(0), not input.buffered().has('\n')

  problem = problem_before_gap(input.buffered())
  skipped = lines.skip_whole_line(edit input)
  proof forms.a_checkpoint_has_no_zero(skipped.line)
  if skipped.has_ending { problem } else { :unfinished_line }
}

// What's wrong with any ended line that begins with `start`, which has a zero byte. If its first
// field is a number of entries, the zero can only be in a root.
fn problem_before_gap(start: [u8]) -> Problem {
  if parse_entries(start.cut(' ').0) is none { :bad_fields } else { :bad_hash }
}

fn parse_after(earlier_entries: Size, line: [u8]) -> Checkpoint {
  if not line.ends_with("\n") { fail Problem.unfinished_line }
  checkpoint = parse_line(line)
  if checkpoint.entries < earlier_entries { fail Problem.out_of_order }
  checkpoint
}

fn parse_line(line: [u8]) -> Checkpoint {
  proved require line.ends_with("\n")

  claim succeeds == forms.is_checkpoint(line)
  claim if succeeds { forms.spells(line, result) }

  // The fields aren't put in a list, since a bad line may have millions.
  spec fields = forms.fields_of(line)
  var unread = without_ending(line).split(' ')
  (some(count), some(root_digits)) = (unread.next(), unread.next()) else fail Problem.bad_fields
  entries = parse_entries(count) else fail Problem.bad_fields
  root = parse_hash(root_digits)
  subtrees = (take unread).map(digits => parse_hash(digits))
  prove fields.size == 2 + subtrees.size
  is_level = subtrees.size >= 2 and subtrees.size.is_power_of_two()
  prove every depth in 1..=56 { subtrees.size != 1 << depth or is_level }
  if not subtrees.is_empty() and not is_level { fail Problem.bad_subtrees }
  prove if is_level {
    1 <= subtrees.size.trailing_zeros() <= 56
      and fields.size == 2 + (1 << subtrees.size.trailing_zeros())
  }

  prove every at in 2..fields.size { forms.hash_of(fields[at]) == subtrees[at - 2] }
  Checkpoint { entries, root, subtrees }
}

fn parse_entries(digits: [u8]) -> Size? { Size.of(try digits.parse_digits(10)) }

fn parse_hash(digits: [u8]) -> Hash { hashes.from_hex(digits) else fail Problem.bad_hash }

// The roots file has a line for each checkpoint: `ENTRIES ROOT [SUBTREE_ROOT...]`.
import ./forms
import ./hashes { Hash }
import ./keys { Depth }
import ./lines { split_inclusive_gives_lines, without_ending }

// What the operator published once the log had `entries` entries. `subtrees` has the roots of all
// the subtrees at one depth, from left to right, or is empty.
pub data Checkpoint { entries: Size, root: Hash, subtrees: List<Hash> = [] }
  where subtrees.is_empty() or subtrees.size.is_power_of_two()

// The depth of the published subtrees, or 0 if there are none.
pub fn Checkpoint.depth(self) -> Depth {
  claim result <= 56, if @subtrees.is_empty() { result == 0 } else { 1 << result == @subtrees.size }

  if @subtrees.is_empty() { 0 } else { @subtrees.size.trailing_zeros() }
}

pub spec fn are_in_order(checkpoints: [Checkpoint]) -> Bool {
  every at in 1..checkpoints.size { checkpoints[at - 1].entries <= checkpoints[at].entries }
}

pub table Problem | message: LogLine {
  no_checkpoints  | "expected a checkpoint"
  unfinished_line | "the line doesn't end, so the file may have been cut short"
  bad_fields      | "expected a number of entries and a root"
  bad_hash        | "expected each root to be 64 hex digits"
  bad_subtrees    | "expected the number of subtree roots to be 2, 4, 8 or a higher power of two"
  out_of_order    | "the checkpoint has fewer entries than the one before"
}

pub data InvalidRoots { line_number: Int, problem: Problem }

// An empty file is refused, or a failed download would pass the audit.
pub fn parse(file: [u8]) -> List<Checkpoint> {
  claim succeeds == forms.is_roots_file(file)
  claim if succeeds { forms.lists(file, result) and are_in_order(result) }

  proof split_inclusive_gives_lines(file)
  if file.is_empty() {
    fail InvalidRoots { line_number: 1, problem: :no_checkpoints }
  }

  lines = file.split_inclusive('\n')
  if not file.ends_with("\n") {
    fail InvalidRoots { line_number: lines.size, problem: :unfinished_line }
  }

  var checkpoints = List<Checkpoint>()
  for line in lines {
    line_number = checkpoints.size + 1
    checkpoint = parse_line(line) catch problem { fail InvalidRoots { line_number, problem } }
    if checkpoints.last() is some(previous) and checkpoint.entries < previous.entries {
      fail InvalidRoots { line_number, problem: :out_of_order }
    }

    checkpoints.push(checkpoint)
  }

  checkpoints
}

fn parse_line(line: [u8]) -> Checkpoint {
  proved require line.ends_with("\n")

  claim succeeds == forms.is_checkpoint(line)
  claim if succeeds { forms.spells(line, result) }

  fields = without_ending(line).split(' ').list()
  [count, root_digits, ..] = fields else fail Problem.bad_fields
  number = count.parse_digits(10) else fail Problem.bad_fields
  entries = Size.of(number) else fail Problem.bad_fields
  root = parse_hash(root_digits)
  subtrees = fields[2..].map(digits => parse_hash(digits))
  is_level = subtrees.size >= 2 and subtrees.size.is_power_of_two()
  if not subtrees.is_empty() and not is_level { fail Problem.bad_subtrees }
  prove if is_level {
    1 <= subtrees.size.trailing_zeros() <= 56
      and fields.size == 2 + (1 << subtrees.size.trailing_zeros())
  }

  prove every at in 2..fields.size { forms.hash_of(fields[at]) == subtrees[at - 2] }
  Checkpoint { entries, root, subtrees }
}

fn parse_hash(digits: [u8]) -> Hash { hashes.from_hex(digits) else fail Problem.bad_hash }

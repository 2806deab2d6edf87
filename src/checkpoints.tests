import codec
import sim
import system { FakeDisk }
import ./model { Slip }

const a = "aa".repeat(32)
const b = "bb".repeat(32)

with Fs, Disk, FileInfo, FileControl = FakeDisk.new()

fn roots_in(file: [u8]) -> Roots {
  Fs.files["roots"] = file
  read("roots")
}

test "checkpoints are read with or without subtrees, and may repeat a size" {
  checkpoints = roots_in("0 {a}\n7 {b} {a} {b}\r\n7 {a.upper_ascii()}\n").checkpoints
  expect checkpoints == [
    Checkpoint { entries: 0, root: [0xaa; 32] },
    Checkpoint { entries: 7, root: [0xbb; 32], subtrees: [[0xaa; 32], [0xbb; 32]] },
    Checkpoint { entries: 7, root: [0xaa; 32] },
  ]
  expect checkpoints.map(checkpoint => checkpoint.depth()) == [0, 1, 0]
}

expect roots_in("{1 << 56} {a}\n").checkpoints[0].entries == 1 << 56

test "an empty file is refused" { expect roots_in("") fails :no_checkpoints }

test "the checkpoints end at a bad line" {
  (line, problem) = each(
    ("6 {a} {a} {b}", Problem.unfinished_line),
    ("\n", Problem.bad_fields),
    ("6\n", Problem.bad_fields),
    ("-6 {a}\n", Problem.bad_fields),
    ("99999999999999999999 {a}\n", Problem.bad_fields),
    ("10000000000000000000 {a}\n", Problem.bad_fields),
    ("{(1 << 56) + 1} {a}\n", Problem.bad_fields),
    ("6 {a[1..]}\n", Problem.bad_hash),
    ("6 {a} {a} x{b[1..]}\n", Problem.bad_hash),
    ("6\t{a}\n", Problem.bad_fields),
    (" 6 {a}\n", Problem.bad_fields),
    ("6  {a}\n", Problem.bad_hash),
    ("6 {a} \n", Problem.bad_hash),
    ("6 {a}\r\r\n", Problem.bad_hash),
    ("6 {a} {b}\n", Problem.bad_subtrees),
    ("6 {a} {a} {b} {a}\n", Problem.bad_subtrees),
    ("4 {a}\n", Problem.out_of_order),
  )
  expect roots_in("5 {a}\n{line}") == Roots {
    checkpoints: [Checkpoint { entries: 5, root: [0xaa; 32] }],
    damage: Damage { problem, lines: 1 },
  }
}

test "a flood of bad lines or fields takes no memory of its own" {
  filling = each("\n", " ", " x", "\0")
  Fs.files["roots"] = "5 {a}\n6 {a}{filling.repeat(500_000)}\n".bytes

  // The reader's buffer may grow to twice the line that it has to hold.
  held = if filling is "\n" | "\0" { 0 } else { 500_000 * filling.size }
  expect sim.bytes_allocated(() => { _ = read("roots") }) < 2 * held + 150_000
}

test "a line with a long gap has the problem that it has with a short one" {
  line = "6 {a} {a} {b}"
  at = each(0, 1, 2, 66, 67, line.size)
  (rest, count) = each(("", 1), ("\n", 1), ("{line[at..]}\r\n7 {a}", 2))
  problem: Problem = if rest.is_empty() {
    :unfinished_line
  } else if at < 2 {
    :bad_fields
  } else {
    :bad_hash
  }

  gap = "\0".repeat(each(1, 10_000))
  expect roots_in("5 {a}\n{line[..at]}{gap}{rest}").damage == Damage { problem, lines: count }
}

test "the start of a line with a gap shows the problem that the whole line has" (
  slip: Slip,
  gap_at: u8,
  kept_after: u8,
) {
  text = slip.applied_to("16 {a} {a} {b}").replace("\n", "")
  at = Int(gap_at) % (text.size + 1)
  line = concat([text[..at], "\0", text[at..]])
  problem = problem_before_gap(line.first_items(at + 1 + kept_after))
  expect roots_in(concat(["5 {a}\n", line, "\n"])).damage == Damage { problem, lines: 1 }
}

type PublishedDepth = Int where 0 <= it <= 2
data Line { more_entries: u16, root: Hash, depth: PublishedDepth, has_cr: Bool }
type Lines = List<Line> where 1 <= it.size <= 3

test "a file with a slip in it is read just as README.md says" (drawn: Lines, slip: Slip?) {
  var text = "", entries = 0
  for line in drawn {
    entries += line.more_entries
    subtrees = if line.depth == 0 { "" } else { " {a} {b}".repeat(1 << (line.depth - 1)) }
    text.add("{entries} {codec.hex(line.root)}{subtrees}{if line.has_cr { "\r\n" } else { "\n" }}")
  }

  file = slip.map(made => made.applied_to(text)) else copy text.bytes
  expected = model.read_roots(file)
  expect slip is not none or expected.size == drawn.size
  if expected.is_empty() {
    expect roots_in(file) fails _
    return
  }

  roots = roots_in(file)
  expect roots.checkpoints.map(found => (Int(found.entries), [found.root] + found.subtrees))
    == expected
  expect roots.line_count() == file.lines().size
  expect (roots.damage is none) == (expected.size == file.lines().size)
}

import system { FakeDisk }
import ./joins { Joins }
import ./model { Entry, Slip }

type ShareDepth = Int where 0 <= it <= 7
type PublishedDepth = Int where 0 <= it <= 8

const key = "ab".repeat(32)
const whole_map = Share { worker: 0, depth: 0 }

with Fs, Disk, FileInfo, FileControl = FakeDisk.new()

fn reader_of(log: [u8]) -> io.Reader {
  Fs.files["log"] = log
  io.reader("log")
}

fn replay_of(share: Share, lines: [Text]) -> Replay {
  var replay = Replay.new(share), input = reader_of(lines.join(""))
  for _ in lines { replay.read_line(edit input) }
  replay
}

test "the shares' roots join into those of a single-threaded rebuild" (
  log: List<Entry>,
  share_depth: ShareDepth,
  published_depth: PublishedDepth,
) {
  checkpoint = Checkpoint {
    entries: log.size,
    root: model.root(log),
    subtrees: model.subtree_roots(log, published_depth),
  }

  lines = log.map(entry => entry.line())
  var roots = List<Hash>(), applied = 0
  for share in shares.divide(1 << share_depth) {
    var replay = replay_of(share, lines)
    roots.append(replay.roots_for(checkpoint))
    applied += replay.applied
  }

  expect applied == log.size
  var joins = Joins.empty(1)
  joins.update(roots)
  expect joins.root() == checkpoint.root
  expect joins.level(checkpoint.subtrees.size) == checkpoint.subtrees
}

test "CR LF ends a line as LF does" {
  var windows = replay_of(whole_map, ["set {key} red\r\n"])
  var unix = replay_of(whole_map, ["set {key} red\n"])
  expect windows.tree.roots(0, 0) == unix.tree.roots(0, 0)
}

test "a last line without an ending is applied, and a CR there is part of it" {
  text = each("delete {key}", "set {key} ", "set {key} re", "set {key} red\r")
  var unended = replay_of(whole_map, ["set {key} old\n", text])
  var ended = replay_of(whole_map, ["set {key} old\n", "{text}\r\n"])
  expect unended.tree.roots(0, 0) == ended.tree.roots(0, 0) and ended.unended_set is none
  expect unended.unended_set == if text == "delete {key}" { none } else { [0xab; 32] }
}

test "a bad line without an ending is said to be unfinished" {
  text = each("se", "set {key}", "set {key} r\0d", "delete {key[1..]}", "delete {key}\r", "\r")
  lines: List<Text> = ["delete {key}\n", text]
  expect shares.divide(each(1, 4)).map(share => replay_of(share, lines).lines_read) fails Obstacle {
    line_number: 2,
    cause: :unfinished_line,
  }
}

test "a bad line stops at least one worker" {
  line = each("\n", "put {key} red\n", "delete x{key[1..]}\n", "delete {key[1..]}x\n", "delete a\n")
  expect shares.divide(4).map(share => replay_of(share, [line]).lines_read) fails Obstacle {
    line_number: 1,
    cause: :bad_line(:not_a_mutation),
  }
}

test "a line with a slip in it is applied once if it's well formed, and else stops a worker" (
  entry: Entry,
  slip: Slip,
  has_ending: Bool,
  depth: ShareDepth,
) {
  text = slip.applied_to(entry.line().trim_suffix("\n"))
  file = concat([text, if has_ending { "\r\n" } else { "" }])
  var applied = 0, stopped = 0
  for share in shares.divide(1 << depth) {
    var replay = Replay.new(share), input = reader_of(file)
    replay.read_line(edit input) catch _ { stopped += 1 }
    applied += replay.applied
  }

  is_well_formed = model.read_entry(text.cut('\n').0) is not none
  expect applied == Int(is_well_formed) and (stopped == 0) == is_well_formed
}

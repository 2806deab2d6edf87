// One worker's part of the map, as of the lines that it has read. Every worker reads the whole log
// and applies only its share, so they need nothing from each other.
import io
import ./checkpoints { Checkpoint }
import ./forms { entry_in, leading_byte_in, lines_of, mutations_in }
import ./hashes { Hash }
import ./keys { Depth, Key }
import ./lines { Skipped, Stop, Stops, has_read, without_ending }
import ./mutations { Flaw }
import ./rebuild
import ./shares { Share, owned }
import ./tree { Tree }

pub type Replay {
  pub readonly share: Share,
  pub readonly lines_read: Size = 0,
  pub readonly applied: Size = 0,
  pub readonly tree: Tree,
  // The key of the line that it last read, if that's a `set` in its share and has no ending.
  pub readonly unended_set: Key? = none,
  pub readonly lines: ProofOnly<List<List<u8>>> = proof_only([]),  // All that it has got past.
}
  claim @tree.log.size == @applied
  claim @lines.size == @lines_read, gets_past(@share, @lines)
  claim @tree.log == owned(mutations_in(@lines), @share.depth, @share.worker)
  claim every mutation in @tree.log { @share.owns(mutation.key) }
  claim @unended_set == unended_set_of(@share, @lines)

// Why a worker can't get past a line of the log.
pub data Obstacle { line_number: Int, cause: Cause }
pub type Cause = bad_line(Flaw) | unfinished_line | log_ends | unreadable(io.Error)

// Whether the log with these lines does have that fault there. Any read may fail.
pub spec fn Obstacle.is_in(self, lines: [[u8]]) -> Bool {
  line = lines.get(@line_number - 1)
  1 <= @line_number <= lines.size + 1 and match @cause {
    :bad_line(flaw) => line is some(bad) and has_flaw(bad, flaw)
    :unfinished_line => line is some(cut) and not cut.ends_with("\n") and entry_in(cut) is none
    :log_ends => line is none
    :unreadable(_) => true
  }
}

pub spec fn Obstacle.is_unfinished_end_of(self, checkpoint: Checkpoint) -> Bool {
  @line_number == checkpoint.entries and @cause is :unfinished_line
}

spec fn has_flaw(line: [u8], flaw: Flaw) -> Bool {
  entry_in(line) is none and forms.text_of(line) is some(text) and flaw == mutations.flaw_in(text)
}

pub fn Replay.new(share: Share) -> Replay {
  claim result.share == share, result.tree.log.size == 0, result.lines.size == 0

  Replay { share, tree: Tree.new() }
}

// Reads the log's next line. Only the worker whose share has its key holds it, and only as far as
// any gap. If it fails with a Stop, the line has to be read again from its start.
pub fn Replay.read_line(edit self, edit input: io.Reader, stops: Stops = Stops {}) {
  claim @share == old @share, input.name == old input.name
  claim @lines_read == old @lines_read + Int(succeeds)
  claim if fails { @lines == old @lines }
  claim (old @tree.log).is_prefix_of(@tree.log)
  claim if fails io.Error(_) { io.Reader.fill failed _ }
  claim if fails Obstacle(obstacle) {
    obstacle.line_number == @lines_read + 1 and obstacle.cause is not :unreadable(_)
  }

  claim every file: List<u8> {
    if io.holds(input.name, file) and has_read(old input, file, old @lines) {
      (if succeeds { has_read(input, file, @lines) })
        and if fails Obstacle(obstacle) { obstacle.is_in(lines_of(file)) }
    }
  }

  if input.fill(mutations.head_size) == 0 { fail @obstacle(:log_ends) }
  leading_byte = mutations.leading_byte(input.buffered())

  // What's buffered is enough to tell whose share the whole line is in.
  prove every file: List<u8> {
    if io.holds(input.name, file) and has_read(old input, file, @lines) {
      input.position() < file.size
        and leading_byte == leading_byte_in(lines_of(file[input.position()..])[0])
    }
  } by {
    forms.a_head_shows_the_leading_byte(file[input.position()..], input.buffered())
  }

  spec head = input.buffered()
  if leading_byte is some(byte) and @share.has(byte) {
    size = match lines.fill_line(edit input, stops.after_bytes) {
      :whole(whole) => whole
      :to_gap => fail @refusal_of_gap(edit input, stops)
      :to_limit => fail Stop.long_line
    }

    proof forms.a_leading_byte_stays(input.buffered()[..size], head)
    @apply(input.buffered()[..size])
    input.skip(size)
  } else {
    skipped = lines.skip_line(edit input, stops)
    proof forms.a_leading_byte_stays(skipped.line, head)
    @pass_over(skipped, leading_byte)
  }
}

// A `set` with no ending may have lost part of its value, so the combiner has to be told of it. A
// `delete` can only have lost its ending.
fn Replay.apply(edit self, line: [u8]) {
  proved require leading_byte_in(line) is some(byte) and @share.has(byte)

  claim succeeds == (entry_in(line) is not none)
  claim @lines == if succeeds { old @lines + [line] } else { old @lines }
  claim @share == old @share
  claim if fails obstacle { obstacle.refuses(line, @lines_read + 1) }

  has_ending = line.ends_with("\n")
  mutation = mutations.parse(without_ending(line)) catch flaw { fail @refusal(has_ending, flaw) }
  @tree.apply(mutation)
  @unended_set = if not has_ending and line.starts_with("set ") { mutation.key } else { none }
  @applied += 1
  @lines_read += 1
  @lines = proof_only(@lines + [line])
}

fn Replay.pass_over(edit self, skipped: Skipped, leading_byte: u8?) {
  proved require skipped.has_ending == skipped.line.ends_with("\n")
  proved require if leading_byte is some(byte) {
    leading_byte_in(skipped.line) == byte and not @share.has(byte)
  }

  claim @lines == if succeeds { old @lines + [skipped.line] } else { old @lines }
  claim @share == old @share
  claim if fails obstacle and leading_byte == leading_byte_in(skipped.line) {
    obstacle.refuses(skipped.line, @lines_read + 1)
  }

  proof forms.an_entry_shows_its_leading_byte(skipped.line)
  if leading_byte is none { fail @refusal(skipped.has_ending, :not_a_mutation) }
  @unended_set = none
  @lines_read += 1
  @lines = proof_only(@lines + [skipped.line])
}

// The input has the start of a line, with a zero byte. That shows the line's flaw, and all that
// matters of the rest is whether it ends.
fn Replay.refusal_of_gap(self, edit input: io.Reader, stops: Stops) -> Obstacle {
  proved require input.buffered().has(0), not input.buffered().has('\n')

  flaw = mutations.flaw_before_gap(input.buffered())
  skipped = lines.skip_line(edit input, stops)
  proof forms.a_gap_decides(skipped.line, (old input).buffered())
  prove @refusal(skipped.has_ending, flaw).refuses(skipped.line, @lines_read + 1)
  @refusal(skipped.has_ending, flaw)
}

// A bad line with no ending is put down to a cut, whatever its flaw.
fn Replay.refusal(self, has_ending: Bool, flaw: Flaw) -> Obstacle {
  @obstacle(if has_ending { :bad_line(flaw) } else { :unfinished_line })
}

spec fn Obstacle.refuses(self, line: [u8], line_number: Int) -> Bool {
  @line_number == line_number
    and entry_in(line) is none
    and if line.ends_with("\n") {
      @cause is :bad_line(flaw) and has_flaw(line, flaw)
    } else {
      @cause is :unfinished_line
    }
}

// Whether none of the lines is a bad one that it's up to this worker to notice.
pub spec fn gets_past(share: Share, lines: [[u8]]) -> Bool {
  every line in lines {
    entry_in(line) is not none or checker_of(line, share.depth) != share.worker
  }
}

// The key of the last of the lines, if that's a `set` in the share and has no ending.
pub spec fn unended_set_of(share: Share, lines: [[u8]]) -> Key? {
  key = try forms.unended_set_in(try lines.last())
  if share.owns(key) { key } else { none }
}

// The worker that looks at the whole of a line. That's the one whose share has the two digits where
// a key would begin, and if there are no such digits, every worker refuses the line.
pub spec fn checker_of(line: [u8], depth: Int) -> Int {
  require 0 <= depth <= 7

  claim 0 <= result < 1 << depth

  Int(leading_byte_in(line) else 0) >> (8 - depth)
}

pub fn Replay.obstacle(self, take cause: Cause) -> Obstacle {
  Obstacle { line_number: @lines_read + 1, cause }
}

// How far below the share the checkpoint's subtrees are, or 0 if they aren't smaller than it.
pub fn Replay.levels_for(self, checkpoint: Checkpoint) -> Depth {
  max(checkpoint.depth() - @share.depth, 0)
}

// Returns the share's root. If the checkpoint lists subtrees that are smaller than a share, it
// returns the roots of those in this one instead.
pub fn Replay.roots_for(edit self, checkpoint: Checkpoint) -> List<Hash> {
  claim result == rebuild.roots(@tree.log, @share.depth, max(checkpoint.depth() - @share.depth, 0))
  claim @tree.log == old @tree.log, @share == old @share, @lines_read == old @lines_read
  claim @lines == old @lines

  prove every a in @tree.log {
    every b in @tree.log { keys.same_prefix(b.key, a.key, @share.depth) }
  } by {
    shares.same_number_is_same_prefix(b.key, a.key, @share.depth)
  }

  @tree.roots(@share.depth, @levels_for(checkpoint))
}

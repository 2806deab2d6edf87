// Why true parts make a true verdict.
part of combiner

// Whether there's a part from each share at `depth`, and it's the truth about the checkpoint.
spec fn are_true(parts: [Part], lines: [[u8]], depth: Int, checkpoint: Checkpoint) -> Bool {
  0 <= depth <= 7 and parts.size == 1 << depth and every worker in 0..parts.size {
    parts[worker].is_true(lines, Share { worker, depth }, checkpoint)
  }
}

// A bad line would have stopped its checker.
proof fn none_is_bad(lines: [[u8]], depth: Int) {
  require 0 <= depth <= 7
  require every worker in 0..1 << depth { gets_past(Share { worker, depth }, lines) }

  claim forms.are_entries(lines)

  prove every line in lines { forms.entry_in(line) is not none } by {
    prove gets_past(Share { worker: replay.checker_of(line, depth), depth }, lines)
  }
}

proof fn roots_are_gathered(parts: [Part], log: [Mutation], depth: Int, levels: Int) {
  require every worker, part in parts {
    part is :roots(roots, _, _) and roots == rebuild.roots(owned(log, depth, worker), depth, levels)
  }

  decreases parts.size

  claim roots_in(parts) == shares.gathered(log, depth, levels, parts.size)

  if parts.size > 0 {
    roots_are_gathered(parts[..parts.size - 1], log, depth, levels)
  }
}

proof fn complete_parts_make_a_rebuild(
  parts: [Part],
  lines: [[u8]],
  depth: Int,
  checkpoint: Checkpoint,
) {
  require are_true(parts, lines, depth, checkpoint), is_complete(parts)

  spec log = truth.log_at(checkpoint, lines)
  claim truth.can_be_checked(checkpoint, lines)
  claim rebuild.joined(roots_in(parts)) == rebuild.root(log, 0)
  claim rebuild.joined_into(roots_in(parts), parts.size) == rebuild.roots(log, 0, depth)
  claim if checkpoint.subtrees.size > 0 {
    rebuild.joined_into(roots_in(parts), checkpoint.subtrees.size)
      == rebuild.roots(log, 0, checkpoint.depth())
  }

  spec levels = max(checkpoint.depth() - depth, 0)
  none_is_bad(lines[..checkpoint.entries], depth)
  roots_are_gathered(parts, log, depth, levels)
  shares.sharing_changes_no_root(log, depth, levels, depth)
  shares.sharing_changes_no_root(log, depth, levels, checkpoint.depth())
}

// The one worker whose share has the key of a `set` with no ending tells of it.
proof fn doubt_is_true(parts: [Part], lines: [[u8]], depth: Int, checkpoint: Checkpoint) {
  require are_true(parts, lines, depth, checkpoint), is_complete(parts)

  claim doubts(parts, checkpoint) == truth.is_in_doubt(checkpoint, lines)

  complete_parts_make_a_rebuild(parts, lines, depth, checkpoint)
  if truth.unended_set_at(checkpoint, lines) is some(key) {
    shares.first_byte_decides(key, depth)
    prove parts[keys.leading_number(key, depth)] is :roots(_, _, some(told)) and told == key
  }
}

proof fn earliest_obstacle_is_first(
  parts: [Part],
  lines: [[u8]],
  depth: Int,
  checkpoint: Checkpoint,
  obstacle: Obstacle,
) {
  require are_true(parts, lines, depth, checkpoint), is_earliest(obstacle, parts)

  claim truth.is_first_obstacle(obstacle, checkpoint, lines)

  none_is_bad(lines[..obstacle.line_number - 1], depth)
}

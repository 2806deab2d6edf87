// All the rules for when a worker hands in its parts, and when it waits.
//
// A handoff takes far longer than an entry does, so a worker holds its parts back, and close
// checkpoints share one. But a checkpoint that it has passed may be false, and whatever follows
// that mustn't take the time or the memory that the verdict needs.
import ./checkpoints { Checkpoint }
import ./lines { Stops }
import ./shares { Workers }

// Only tests use other limits than these. A part that only repeats the one before doesn't count
// toward either limit on parts.
pub data Pace {
  // A worker hands in the parts that it holds once there are this many,
  max_held_parts: Size = 1_024,
  // or the next checkpoint is more than this many entries after the first of them,
  max_held_entries: Size = 16_384,
  // or it has read this many bytes since the first of them.
  max_held_bytes: Size = 16 << 20,

  // It goes no further than this into one line, and stops at a gap, until its parts are judged.
  max_line_bytes: Size = 16 << 20,

  // How many parts the combiner keeps for workers that are ahead, before it holds them up. That's
  // shared equally, and is enough that keys which come in order still keep several workers busy.
  max_waiting_parts: Size = 1 << 19,
}

// What a worker waits for after a handoff.
pub type Wait =
  | for_room     // It isn't too far ahead of the others, which is usually so at once.
  | for_judging  // All its parts have been judged. That's for when it has stopped inside a line.

// How many of a worker's parts may still be unjudged when its wait ends. So one that the combiner
// has nothing from is never held up.
pub fn Pace.allowance(self, wait: Wait, workers: Workers) -> Size {
  match wait {
    :for_room => @max_waiting_parts / workers
    :for_judging => 0
  }
}

// Keeps one worker to the pace. A position is a number of bytes into the log.
pub type Pacer { pace: Pace, first_held: Place? = none, may_have_unjudged_parts: Bool = false }

data Place { entries: Size, position: Int }

pub fn Pacer.new(pace: Pace) -> Pacer { Pacer { pace } }

pub fn Pacer.note_part(edit self, checkpoint: Checkpoint, position: Int) {
  @first_held = @first_held else Place { entries: checkpoint.entries, position }
  @may_have_unjudged_parts = true
}

pub fn Pacer.note_handoff(edit self, wait: Wait) {
  @first_held = none
  if wait is :for_judging { @may_have_unjudged_parts = false }
}

// Whether to hand in before going on to the next checkpoint.
pub fn Pacer.is_due_before_checkpoint(self, next: Checkpoint, held_parts: Size) -> Bool {
  first = @first_held else return false
  held_parts >= @pace.max_held_parts or next.entries - first.entries > @pace.max_held_entries
}

// Whether to hand in before reading the line at this position.
pub fn Pacer.is_due_before_line(self, position: Int) -> Bool {
  @first_held is some(first) and position - first.position >= @pace.max_held_bytes
}

// Where in a line to stop, hand in and wait for the judging.
pub fn Pacer.stops(self) -> Stops {
  if not @may_have_unjudged_parts { return Stops {} }
  Stops { at_gap: true, after_bytes: @pace.max_line_bytes }
}

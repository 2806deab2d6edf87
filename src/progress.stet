// Keeps track of where one worker's time goes, and logs how far it has got.
import logging
import ./replay { Replay }

const interval = 1s

// A worker reads and applies entries, hashes its roots, and waits for the combiner to take them.
pub type Phase = replaying | hashing | waiting

pub type Progress {
  total_entries: Size,
  phase: Phase = :replaying,
  entered_at: MonotonicTime,
  logged_at: MonotonicTime,
  spent: [Duration; 3] = [0s; 3],  // In each phase, up to `entered_at`.
}

pub fn Progress.start(total_entries: Size) -> Progress {
  now = Clock.monotonic()
  Progress { total_entries, entered_at: now, logged_at: now }
}

pub fn Progress.enter(edit self, phase: Phase) {
  now = Clock.monotonic()
  @spent[Int(@phase)] += now - @entered_at
  @entered_at = now
  @phase = phase
}

pub fn Progress.log_if_due(edit self, replay: Replay) {
  if Clock.monotonic() - @logged_at >= interval { @log("worker progress", replay) }
}

pub fn Progress.finish(edit self, replay: Replay) { @log("worker finished", replay) }

fn Progress.log(edit self, message: LogLine, replay: Replay) {
  @enter(@phase)  // This counts the current phase's time so far.
  @logged_at = @entered_at
  logging.log(:info, message, numbers: [
    ("worker", replay.share.worker),
    ("read", replay.lines_read),
    ("of", @total_entries),
    ("applied", replay.applied),
    ("replaying_ms", @spent[Int(Phase.replaying)].ms()),
    ("hashing_ms", @spent[Int(Phase.hashing)].ms()),
    ("waiting_ms", @spent[Int(Phase.waiting)].ms()),
  ])
}

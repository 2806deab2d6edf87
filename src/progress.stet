// What the workers log about how far they've got, first in the audit and then in explaining it.
import logging
import ./replay { Replay }

const interval = 1s

// Spaces out one worker's lines of progress.
type Ticker { ticked_at: MonotonicTime }

// Returns true if an interval has passed since it was made, or last returned true.
fn Ticker.tick(edit self) -> Bool {
  now = Clock.monotonic()
  if now - @ticked_at < interval { return false }
  @ticked_at = now
  true
}

// A worker reads and applies entries, hashes its roots, and waits for the combiner to take them.
pub type Phase = replaying | hashing | waiting

// It also keeps track of where the worker's time goes.
pub type AuditProgress {
  total_entries: Size,
  phase: Phase = :replaying,
  entered_at: MonotonicTime,
  spent: [Duration; 3] = [0s; 3],  // In each phase, up to `entered_at`.
  ticker: Ticker,
}

pub fn AuditProgress.start(total_entries: Size) -> AuditProgress {
  now = Clock.monotonic()
  AuditProgress { total_entries, entered_at: now, ticker: Ticker { ticked_at: now } }
}

pub fn AuditProgress.enter(edit self, phase: Phase) {
  now = Clock.monotonic()
  @spent[Int(@phase)] += now - @entered_at
  @entered_at = now
  @phase = phase
}

pub fn AuditProgress.log_if_due(edit self, replay: Replay) {
  if @ticker.tick() { @log("worker progress", replay) }
}

pub fn AuditProgress.finish(edit self, replay: Replay) { @log("worker finished", replay) }

fn AuditProgress.log(edit self, message: LogLine, replay: Replay) {
  @enter(@phase)  // This counts the current phase's time so far.
  logging.log(:info, message, numbers: [
    ("worker", replay.share.worker),
    ("read", replay.lines_read),
    ("of", @total_entries),
    ("applied", replay.applied),
    ("replaying_ms", @spent[Int(Phase.replaying)].ms()),
    ("hashing_ms", @spent[Int(Phase.hashing)].ms()),
    ("waiting_ms", @spent[Int(Phase.waiting)].ms()),
  ])
}

// A step is a look at one entry, or at one byte of a line, and takes well under a microsecond.
const steps_between_looks = 16_384

pub type Stage = reading | searching

pub type ExplainProgress {
  stage: Stage,
  worker: Int,
  total_entries: Int,
  entries: Int = 0,  // Those that it has reached.
  steps: Int = 0,
  next_look: Int = 0,  // How many steps it will have taken when it next looks at the clock.
  ticker: Ticker,
}

pub fn ExplainProgress.start(stage: Stage, worker: Int, total_entries: Int) -> ExplainProgress {
  ExplainProgress { stage, worker, total_entries, ticker: Ticker { ticked_at: Clock.monotonic() } }
}

// A search goes on after it has reached every entry, and then only its steps show that it's moving.
pub fn ExplainProgress.advance(edit self, steps: Size, entries: Size = 0) {
  @steps += steps
  @entries += entries
  if @steps < @next_look { return }
  @next_look = @steps + steps_between_looks
  if @ticker.tick() { @log() }
}

pub fn ExplainProgress.log(self) {
  logging.log(:info, "explaining", fields: [("stage", "{@stage}")], numbers: [
    ("worker", @worker),
    ("reached", @entries),
    ("of", @total_entries),
    ("steps", @steps),
  ])
}

// Logs how far one worker has got in explaining a false root.
import logging

const interval = 1s

// A step is a look at one entry, or at one byte of a line, and takes well under a microsecond.
const steps_between_looks = 16_384

pub type Stage = reading | searching

pub type Meter {
  stage: Stage,
  worker: Int,
  total_entries: Int,
  entries: Int = 0,  // Those that it has reached.
  steps: Int = 0,
  next_look: Int = 0,  // How many steps it will have taken when it next looks at the clock.
  logged_at: MonotonicTime,
}

pub fn Meter.start(stage: Stage, worker: Int, total_entries: Int) -> Meter {
  Meter { stage, worker, total_entries, logged_at: Clock.monotonic() }
}

// A search goes on after it has reached every entry, and then only its steps show that it's moving.
pub fn Meter.advance(edit self, steps: Size, entries: Size = 0) {
  @steps += steps
  @entries += entries
  if @steps < @next_look { return }
  @next_look = @steps + steps_between_looks
  if Clock.monotonic() - @logged_at >= interval { @log() }
}

pub fn Meter.log(edit self) {
  @logged_at = Clock.monotonic()
  logging.log(:info, "explaining", fields: [("stage", "{@stage}")], numbers: [
    ("worker", @worker),
    ("reached", @entries),
    ("of", @total_entries),
    ("steps", @steps),
  ])
}

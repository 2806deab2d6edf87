import io
import ./hashes

test "a log that can't be read accuses nobody" {
  obstacle = Obstacle { line_number: 3, cause: :unreadable(io.error("log", :denied)) }
  outcome = Outcome { agreed: 0, verdict: :unverified(obstacle) }
  expect exit_code(outcome) == 2
  expect text(Roots { checkpoints: [Checkpoint { entries: 4, root: hashes.empty }] }, outcome)
    == "checkpoint 1 can't be checked: line 3 of the log can't be read: \"log\": access is denied\n"
      + "verified 0 of 1 checkpoint, covering 0 entries\n"
}

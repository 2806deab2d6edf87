import io
import ./findings { Explanation }
import ./tree { Mutation }

test "a log that can't be read accuses nobody" {
  obstacle = Obstacle { line_number: 3, cause: :unreadable(io.error("log", :denied)) }
  outcome = Outcome { agreed: 0, verdict: :unverified(obstacle) }
  expect exit_code(outcome) == 2
  expect text(Roots { checkpoints: [Checkpoint { entries: 4, root: hashes.empty }] }, outcome)
    == "checkpoint 1 can't be checked: line 3 of the log can't be read: \"log\": access is denied\n"
      + "verified 0 of 1 checkpoint, covering 0 entries\n"
}

fn describe_map(take explanation: Explanation, max_listed: MaxListed) -> Text {
  describe_finding(Finding { subtree: keys.whole_map, explanation }, max_listed)
}

const deletion = Entry {
  number: 12_345,
  mutation: Mutation { key: [0xab; 32], leaf: hashes.empty },
}

const deletion_line = "  entry 12345: delete {"ab".repeat(32)}\n"

test "counts have commas, and entry numbers have none" {
  many = List.filled(1_002, deletion)
  expect describe_map(:dropped(deletion), 1)
    == "the map has the published root without entry 12345\n{deletion_line}"
  expect describe_map(:stale(many), 1)
    == "the map has the published root without its last 1,002 entries\n{deletion_line}"
      + "  and 1,001 more\n"
  expect describe_map(:unexplained(many), 0)
    == "the map isn't explained, and has 1,002 new entries\n  and 1,002 more\n"
}

test "a list that's just short enough has no more" {
  expect describe_map(:unexplained([deletion, deletion]), each(2, 3, Int.max_value()))
    == "the map isn't explained, and has 2 new entries\n{deletion_line}{deletion_line}"
}

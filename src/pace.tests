import ./hashes

const pace = Pace {
  max_held_parts: 3,
  max_held_entries: 10,
  max_held_bytes: 500,
  max_line_bytes: 70,
}

fn after(entries: Size) -> Checkpoint { Checkpoint { entries, root: hashes.empty } }

// Its first part is for 5 entries, which end 400 bytes into the log.
fn holding_parts() -> Pacer {
  var pacer = Pacer.new(pace)
  pacer.note_part(after(5), 400)
  pacer.note_part(after(8), 640)
  pacer
}

test "parts are held up to each limit, counting from the first of them" {
  pacer = holding_parts()
  expect not pacer.is_due_before_checkpoint(after(15), held_parts: 2)
  expect pacer.is_due_before_checkpoint(after(16), held_parts: 2)
  expect pacer.is_due_before_checkpoint(after(15), held_parts: 3)
  expect not pacer.is_due_before_line(899) and pacer.is_due_before_line(900)
}

test "nothing is due after a handoff" {
  var pacer = holding_parts()
  pacer.note_handoff(each(Wait.all))
  expect not pacer.is_due_before_checkpoint(after(99), held_parts: 0)
  expect not pacer.is_due_before_line(9_999)
}

test "a worker stops inside a line from its first part until it has waited for the judging" {
  expect Pacer.new(pace).stops() == Stops {}
  var pacer = holding_parts()
  pacer.note_handoff(:for_room)
  expect pacer.stops() == Stops { at_gap: true, after_bytes: 70 }
  pacer.note_handoff(:for_judging)
  expect pacer.stops() == Stops {}
}

type Step = push(u8) | repeat_last | append(u8, repeats: Bool) | drop_first

fn part_of(byte: u8) -> Part { :roots([[byte; 32]], false, none) }

test "parts come out as they would from a plain list" (steps: List<Step>) {
  var parts = Parts.new(), model = List<Part>()
  for step in steps {
    match step {
      :push(byte) => {
        parts.push(part_of(byte))
        model.push(part_of(byte))
      }
      :repeat_last => if model.last() is some(last) {
        stored = parts.stored()
        parts.repeat_last()
        model.push(last)
        expect parts.stored() == stored
      }
      :append(byte, repeats) => {
        var later = Parts.new()
        later.push(part_of(byte))
        if repeats { later.repeat_last() }
        parts.append(later)
        model.append(List.filled(1 + Int(repeats), part_of(byte)))
      }
      :drop_first => if not model.is_empty() {
        expect parts.first() == model.remove(0)
        parts.drop_first()
      }
    }

    expect parts.size == model.size
  }

  for part in model {
    expect parts.first() == part
    parts.drop_first()
  }

  expect parts.stored() == 0
}

import codec
import ./model { Slip, Value }

test "a mutation reads back as it was written, unless its value has a zero" (
  key: Key,
  value: List<u8>,
  in_capitals: Bool,
) {
  digits = if in_capitals { codec.hex(key).upper_ascii() } else { codec.hex(key) }
  set_line = concat(["set {digits} ", value])
  if value.has(0) {
    expect parse(set_line) fails :zero_in_value
  } else {
    expect parse(set_line) == Mutation { key, leaf: hashes.leaf(key, value) }
  }

  expect parse("delete {digits}") == Mutation { key, leaf: hashes.empty }
  expect leading_byte("delete {digits}"[..head_size]) == key[0]
}

test "any other line is refused" {
  key = "ab".repeat(32)
  line = each(
    "",
    "set",
    "set {key}",
    "set  {key} red",
    "set {key[1..]} red",
    "set {key}0 red",
    "set {key[1..]}g red",
    "SET {key} red",
    "put {key} red",
    "delete ",
    "delete {key} red",
    "delete +{key[1..]}",
    "delete {key}\0",
    "set {key}\0red",
    "set {key[1..]}\0 r\0d",
    "set {key[1..]}g r\0d",
  )
  expect parse(line) fails :not_a_mutation
}

test "a line with a slip in it is read just as README.md says" (
  key: Key,
  value: Value?,
  slip: Slip,
) {
  digits = codec.hex(key)
  line =
    slip.applied_to(if value is some(set) { "set {digits} {set.text}" } else { "delete {digits}" })
  if model.read_entry(line) is some((read_key, leaf)) {
    expect parse(line) == Mutation { key: read_key, leaf }
  } else {
    expect parse(line) fails _
  }
}

import codec
import ./keys { Key }
import ./model { Slip, Value }

test "a mutation reads back as it was written" (key: Key, value: List<u8>, in_capitals: Bool) {
  digits = if in_capitals { codec.hex(key).upper_ascii() } else { codec.hex(key) }
  expect parse(concat(["set {digits} ", value])) == Mutation { key, leaf: hashes.leaf(key, value) }
  expect parse("delete {digits}") == Mutation { key, leaf: hashes.empty }
  expect leading_byte("delete {digits}"[..head_size]) == key[0]
}

test "any other line is refused" {
  key = "ab".repeat(32)
  line = each(
    "",
    "set",
    "set {key}",
    "set  {key} red",
    "set {key[1..]} red",
    "set {key}0 red",
    "set {key[1..]}g red",
    "SET {key} red",
    "put {key} red",
    "delete ",
    "delete {key} red",
    "delete +{key[1..]}",
  )
  expect parse(line) is none
}

test "a line with a slip in it is read just as README.md says" (
  key: Key,
  value: Value?,
  slip: Slip,
) {
  digits = codec.hex(key)
  line =
    slip.applied_to(if value is some(set) { "set {digits} {set.text}" } else { "delete {digits}" })
  expect parse(line).map(mutation => (mutation.key, mutation.leaf)) == model.read_entry(line)
}

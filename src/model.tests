// A slow, single-threaded rebuild of the map, for tests to compare with. It's written from
// README.md, and calls none of the program's code.
import codec
import sha256

// Few enough keys that a log often repeats one. They part at the first bits, where workers divide
// them, and at the very last, where the tree is deepest.
pub table Name | first_byte: u8 | last_byte: u8 {
  lowest       | 0x00           | 0x00
  its_neighbor | 0x00           | 0x01
  bit_7        | 0x01           | 0x00
  bit_6        | 0x02           | 0x00
  bit_2        | 0x20           | 0x00
  below_half   | 0x7f           | 0xff
  half         | 0x80           | 0x00
  last_quarter | 0xc0           | 0x80
  highest      | 0xff           | 0xff
}

pub table Value | text: Str {
  blank         | ""
  red           | "red"
  spaced        | " two words "
}

// An entry with no value deletes its key.
pub data Entry { name: Name, value: Value? }

pub fn Name.key(self) -> [u8; 32] {
  var key = [u8(0); 32]
  key[0] = @first_byte
  key[31] = @last_byte
  key
}

pub fn Entry.line(self) -> Text {
  key = codec.hex(@name.key())
  if @value is some(value) { "set {key} {value.text}\n" } else { "delete {key}\n" }
}

pub fn root(log: [Entry]) -> [u8; 32] { subtree_roots(log, 0)[0] }

// Returns the roots of all the subtrees at a depth of up to 8, from left to right.
pub fn subtree_roots(log: [Entry], depth: Int) -> List<[u8; 32]> {
  var leaves = List<Leaf>()
  for name in Name.all {
    last = log.last_where(entry => entry.name == name) else continue
    value = last.value else continue
    hash = sha256.sha256(concat([[0], name.key(), sha256.sha256(value.text)]))
    leaves.push(Leaf { key: name.key(), hash })
  }

  List.filled_by(1 << depth, index => {
    hash_leaves(leaves.filter(leaf => Int(leaf.key[0]) / (256 >> depth) == index), depth)
  })
}

data Leaf { key: [u8; 32], hash: [u8; 32] }

fn hash_leaves(leaves: [Leaf], depth: Int) -> [u8; 32] {
  if leaves.is_empty() { return [0; 32] }
  if leaves.size == 1 { return leaves[0].hash }

  mask = u8(128 >> (depth % 8))
  left = leaves.filter(leaf => (leaf.key[depth / 8] & mask) == 0)
  right = leaves.filter(leaf => (leaf.key[depth / 8] & mask) != 0)
  if left.is_empty() or right.is_empty() { return hash_leaves(leaves, depth + 1) }
  sha256.sha256(concat([[1], hash_leaves(left, depth + 1), hash_leaves(right, depth + 1)]))
}

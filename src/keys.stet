// A key is 256 bits, which spell the path from the map's root to its leaf: 0 is left, 1 is right.
pub const key_bits = 256

pub type Key = [u8; 32]

// How many leading bits a subtree's keys share. The map's root has depth 0, and a leaf 256.
pub type Depth = Int where 0 <= it <= key_bits

// The keys whose first `depth` bits spell `index`.
pub data Subtree { depth: Int, index: Int }

pub const whole_map = Subtree { depth: 0, index: 0 }

pub spec fn bit(key: Key, at: Int) -> Bool {
  0 <= at < key_bits and (key[at / 8] & (0x80 >> (at % 8))) != 0
}

pub spec fn same_prefix(a: Key, b: Key, bits: Int) -> Bool {
  every at in 0..bits { bit(a, at) == bit(b, at) }
}

// The number that a key's first `bits` bits spell.
pub spec fn leading_number(key: Key, bits: Int) -> Int {
  decreases bits

  if bits <= 0 { 0 } else { 2 * leading_number(key, bits - 1) + Int(bit(key, bits - 1)) }
}

pub fn goes_right(key: Key, depth: Depth) -> Bool {
  require depth < key_bits

  claim result == bit(key, depth)

  ((key[depth / 8] >> (7 - depth % 8)) & 1) == 1
}

// Returns which of the subtrees at `depth` has the key, counting from the left.
pub fn subtree_index(key: Key, depth: Int) -> Int {
  require 0 <= depth <= 56

  claim result == leading_number(key, depth)

  var index = 0
  for at in 0..depth { index = 2 * index + Int(goes_right(key, at)) }

  index
}

expect subtree_index([0xa5; 32], 0) == 0 and subtree_index([0xa5; 32], 12) == 0xa5a

// Returns how many leading bits two keys have in common.
pub fn shared_bits(a: Key, b: Key) -> Depth {
  claim same_prefix(a, b, result)
  claim result == key_bits or bit(a, result) != bit(b, result)

  for at in 0..32 {
    if a[at] != b[at] { return at * 8 + (a[at] ^ b[at]).leading_zeros() }
  }

  key_bits
}

test "keys part at their first differing bit" {
  depth = each(0..key_bits)
  var key: Key = [0; 32]
  key[depth / 8] = 0x80 >> (depth % 8)
  expect shared_bits([0; 32], key) == depth and shared_bits(key, key) == key_bits
  expect goes_right(key, depth) and not goes_right([0; 32], depth)
}

// How the map's Merkle tree is hashed. Leaves and branches begin with different tags, so that
// neither can be passed off as the other.
import codec
import sha256
import ./forms

pub type Hash = [u8; 32]

// The root of a subtree that holds no values.
pub const empty: Hash = [0; 32]

const leaf_tag: u8 = 0
const branch_tag: u8 = 1

pub fn leaf(key: [u8; 32], value: [u8]) -> Hash {
  claim result == forms.leaf_of(key, value)

  hash_pair(leaf_tag, key, sha256.sha256(value))
}

// Returns a subtree's root, given those of its halves. If one half is empty, the other's root is
// passed up unchanged, so a key costs a few hashes and not one for each of its 256 bits.
pub fn join(left: Hash, right: Hash) -> Hash {
  claim if left == empty { result == right }
  claim if right == empty { result == left }
  claim if left != empty and right != empty {
    result[..] == sha256.sha256_of([1] + left[..] + right[..])
  }

  claim never panics
  claim terminates

  if left == empty { return right }
  if right == empty { return left }
  hash_pair(branch_tag, left, right)
}

fn hash_pair(tag: u8, first: [u8; 32], second: [u8; 32]) -> Hash {
  var input = [tag; 65]
  input[1..33].copy_from(first)
  input[33..].copy_from(second)
  sha256.sha256(input)
}

// Reads the 64 hex digits of a hash or a key.
pub fn from_hex(digits: [u8]) -> [u8; 32]? {
  claim result == forms.hash_of(digits)

  if digits.size != 64 { return none }
  var bytes = empty
  bytes.copy_from(try codec.from_hex(digits))
  prove every at in 0..32 {
    bytes[at] == 16 * digit_of(digits[2 * at]) + digit_of(digits[2 * at + 1])
  }

  prove forms.hash_of(digits) is some(hash) and every at in 0..32 { bytes[at] == hash[at] }
  bytes
}

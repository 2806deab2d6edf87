// How the keys are divided among the workers, and why their roots can be put together again.
part proofs/shares

import ./hashes { Hash }
import ./keys { Key, bit, leading_number, same_prefix }
import ./rebuild { joined, joined_into, side }
import ./tree { Mutation }

// Each worker has a thread, and so does the combiner. A program can start 256.
pub type Workers = Int
  where 1 <= it <= 128 and it.is_power_of_two(), "has to be 1, 2, 4, 8, 16, 32, 64 or 128"

// A worker's share is one subtree: the keys whose first `depth` bits spell the number `worker`.
pub data Share { worker: Int, depth: Int } where 0 <= depth <= 7

// Returns the most workers that can each have a core.
pub fn workers_for(cores: Int) -> Workers {
  require cores >= 1

  1 << (min(cores, 128).bit_width() - 1)
}

test workers_for {
  1   => 1
  4   => 4
  7   => 4
  256 => 128
}

pub fn divide(workers: Workers) -> List<Share> {
  claim result.size == workers
  claim every worker, share in result { share.worker == worker and 1 << share.depth == workers }

  List.filled_by(workers, worker => Share { worker, depth: workers.trailing_zeros() })
}

pub spec fn Share.owns(self, key: Key) -> Bool { leading_number(key, @depth) == @worker }

// Whether the share has the keys that begin with this byte.
pub fn Share.has(self, leading_byte: u8) -> Bool {
  claim every key: Key {
    if key[0] == leading_byte { result == @owns(key) }
  } by {
    first_byte_decides(key, @depth)
  }

  (Int(leading_byte) >> (8 - @depth)) == @worker
}

pub proof fn every_key_has_one_owner(key: Key, workers: Workers) {
  claim divide(workers).count(share => share.owns(key)) == 1

  first_byte_decides(key, workers.trailing_zeros())
  only_owner(divide(workers), key, leading_number(key, workers.trailing_zeros()))
}

// What the first `count` workers hand in between them, if each rebuilds just its own share.
pub spec fn gathered(log: [Mutation], depth: Int, levels: Int, count: Int) -> [Hash] {
  decreases count

  if count <= 0 { return [] }
  gathered(log, depth, levels, count - 1)
    + rebuild.roots(owned(log, depth, count - 1), depth, levels)
}

pub spec fn owned(log: [Mutation], depth: Int, worker: Int) -> [Mutation] {
  log.filter(mutation => leading_number(mutation.key, depth) == worker)
}

// Joining what all the workers hand in gives the root of a single-threaded rebuild, and its subtree
// roots at any depth on the way.
pub proof fn sharing_changes_no_root(log: [Mutation], depth: Int, levels: Int, published: Int) {
  require 0 <= depth <= 7, 0 <= levels, depth + levels <= 56, 0 <= published <= depth + levels

  spec handed_in = gathered(log, depth, levels, 1 << depth)
  claim joined(handed_in) == rebuild.root(log, 0)
  claim joined_into(handed_in, 1 << published) == rebuild.roots(log, 0, published)

  shares_make_a_level(log, depth, levels)
  level_joins_to_root(log, 0, depth + levels)
  level_joins_to_level(log, 0, depth + levels, published)
}

test "every key is in exactly one share" {
  shares = divide(1 << each(0..=7))
  for byte in 0..256 { expect shares.count(share => share.has(u8(byte))) == 1 }
}

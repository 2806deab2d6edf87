// A slow, single-threaded rebuild of the map, for tests to compare with. It's written from
// README.md, and calls none of the program's code.
import codec
import sha256

// Few enough keys that a log often repeats one. They part at the first bits, where workers divide
// them, and at the very last, where the tree is deepest.
pub table Name | first_byte: u8 | last_byte: u8 {
  lowest       | 0x00           | 0x00
  its_neighbor | 0x00           | 0x01
  bit_7        | 0x01           | 0x00
  bit_6        | 0x02           | 0x00
  bit_2        | 0x20           | 0x00
  below_half   | 0x7f           | 0xff
  half         | 0x80           | 0x00
  last_quarter | 0xc0           | 0x80
  highest      | 0xff           | 0xff
}

pub table Value | text: Str {
  blank         | ""
  red           | "red"
  spaced        | " two words "
}

// An entry with no value deletes its key.
pub data Entry { name: Name, value: Value? }

pub fn Name.key(self) -> [u8; 32] {
  var key = [u8(0); 32]
  key[0] = @first_byte
  key[31] = @last_byte
  key
}

pub fn Entry.line(self) -> Text {
  key = codec.hex(@name.key())
  if @value is some(value) { "set {key} {value.text}\n" } else { "delete {key}\n" }
}

pub fn root(log: [Entry]) -> [u8; 32] { subtree_roots(log, 0)[0] }

// Returns the roots of all the subtrees at a depth of up to 8, from left to right.
pub fn subtree_roots(log: [Entry], depth: Int) -> List<[u8; 32]> {
  var leaves = List<Leaf>()
  for name in Name.all {
    last = log.last_where(entry => entry.name == name) else continue
    value = last.value else continue
    hash = sha256.sha256(concat([[0], name.key(), sha256.sha256(value.text)]))
    leaves.push(Leaf { key: name.key(), hash })
  }

  roots_over(leaves, depth)
}

// The same for a log that's written out, and may have any keys. Its lines end with LF.
pub fn subtree_roots_of_lines(lines: [Text], depth: Int) -> List<[u8; 32]> {
  var leaves = List<Leaf>()
  for line in lines {
    (key, hash) = read_entry(line.trim_suffix("\n")) else panic("not an entry: {line}")
    leaves.retain(leaf => leaf.key != key)
    if line.starts_with("set ") { leaves.push(Leaf { key, hash }) }
  }

  roots_over(leaves, depth)
}

data Leaf { key: [u8; 32], hash: [u8; 32] }

fn roots_over(leaves: [Leaf], depth: Int) -> List<[u8; 32]> {
  List.filled_by(1 << depth, index => {
    hash_leaves(leaves.filter(leaf => Int(leaf.key[0]) / (256 >> depth) == index), depth)
  })
}

fn hash_leaves(leaves: [Leaf], depth: Int) -> [u8; 32] {
  if leaves.is_empty() { return [0; 32] }
  if leaves.size == 1 { return leaves[0].hash }

  mask = u8(128 >> (depth % 8))
  left = leaves.filter(leaf => (leaf.key[depth / 8] & mask) == 0)
  right = leaves.filter(leaf => (leaf.key[depth / 8] & mask) != 0)
  if left.is_empty() or right.is_empty() { return hash_leaves(leaves, depth + 1) }
  sha256.sha256(concat([[1], hash_leaves(left, depth + 1), hash_leaves(right, depth + 1)]))
}

// What an operator does to the log before it builds its map.
pub type Cheat = drop_one(u8) | drop_last(u8) | forge(Entry)

pub fn Cheat.applied_to(self, log: [Entry]) -> List<Entry> {
  match self {
    :drop_one(at) => without(log, [1 + Int(at) % max(log.size, 1)])
    :drop_last(count) => log[..log.size - Int(count) % (log.size + 1)]
    :forge(entry) => log + [entry]
  }
}

pub type Kind = dropped | stale | unexplained

// Returns the kind of a subtree's finding and the numbers of the entries that it speaks of, by a
// rebuild of the whole map for each guess. The checkpoint before covers `old_entries`.
pub fn finding(
  log: [Entry],
  old_entries: Int,
  depth: Int,
  index: Int,
  published: [u8; 32],
) -> (Kind, List<Int>) {
  numbers = List
    .filled_by(log.size, at => at + 1)
    .filter(number => Int(log[number - 1].name.first_byte) / (256 >> depth) == index)
  for number in numbers {
    if subtree_roots(without(log, [number]), depth)[index] == published {
      return (:dropped, [number])
    }
  }

  for count in 1..=numbers.size {
    last = numbers.last_items(count)
    if subtree_roots(without(log, last), depth)[index] == published { return (:stale, last) }
  }

  (:unexplained, numbers.filter(number => number > old_entries))
}

fn without(log: [Entry], numbers: [Int]) -> List<Entry> {
  List.filled_by(log.size, at => at).filter(at => not numbers.has(at + 1)).map(at => log[at])
}

// Bytes that are in the forms, or that a lax parser might take for those that are.
const stray_bytes = " \t\r\n+-_/:09@AFG`afgx\0".bytes

// Replaces some bytes of a file with a stray one, or with nothing. Dropping 65 drops a whole hash.
pub data Slip { at: u16, dropped: Dropped, stray: u8? }

pub table Dropped | size: Size {
  nothing         | 0
  one_byte        | 1
  one_hash        | 65
}

// Counts from the end, so that the small numbers which are drawn most often land near a line
// ending.
pub fn Slip.applied_to(self, file: [u8]) -> List<u8> {
  to = file.size - Int(@at) % (file.size + 1)
  var slipped = copy file[..max(to - @dropped.size, 0)]
  if @stray is some(index) { slipped.push(stray_bytes[Int(index) % stray_bytes.size]) }
  slipped + file[to..]
}

// Reads each line's number of entries, and its root followed by any subtree roots, up to the
// first bad line.
pub fn read_roots(file: [u8]) -> List<(Int, List<[u8; 32]>)> {
  var found = List<(Int, List<[u8; 32]>)>(), at = 0
  loop {
    var entries = 0, roots = List<[u8; 32]>()
    if file.get(at) is not some('0'..='9') { return found }
    while file.get(at) is some('0'..='9') {
      entries = entries * 10 + Int(file[at] - '0')
      if entries > 1 << 56 { return found }
      at += 1
    }

    while file.get(at) == ' ' {
      roots.push(hash_at(file, at + 1) else return found)
      at += 65
    }

    if file.get(at) == '\r' { at += 1 }
    if file.get(at) != '\n' or not [0, 2, 4, 8, 16].has(roots.size - 1) { return found }
    if found.any(earlier => earlier.0 > entries) { return found }
    found.push((entries, roots))
    at += 1
  }
}

fn hash_at(file: [u8], at: Int) -> [u8; 32]? {
  var hash = [u8(0); 32]
  for index in 0..64 {
    digit = try "0123456789abcdef".bytes.find((try file.get(at + index)).lower_ascii())
    hash[index / 2] = hash[index / 2] * 16 + u8(digit)
  }

  hash
}

// Reads the key and the new leaf hash from a line of the log, without its ending.
pub fn read_entry(line: [u8]) -> ([u8; 32], [u8; 32])? {
  if line.starts_with("delete ") and line.size == 71 { return (try hash_at(line, 7), [0; 32]) }
  if not line.starts_with("set ") or line.get(68) != ' ' or line[69..].has(0) { return none }
  key = try hash_at(line, 4)
  (key, sha256.sha256(concat([[0], key, sha256.sha256(line[69..])])))
}

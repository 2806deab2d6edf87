// An operator for tests to draw: the entries that it adds, and the roots that it publishes for
// them.
import codec { hex }
import ./findings
import ./model { Entry }
import ./tree { Mutation }

pub type SmallDepth = Int where 0 <= it <= 3
pub type FewEntries = List<Entry> where it.size <= 4
pub type Lie = in_root | in_subtree(u8)

// Some entries, and the checkpoint that's published after them, with its subtrees at `depth`.
pub data Epoch { added: List<Entry>, depth: SmallDepth = 0, lie: Lie? = none }
pub type Epochs = List<Epoch> where 1 <= it.size <= 5

// In a short log, damage often lands on a checkpoint's last line.
pub type ShortEpoch = Epoch where it.added.size <= 4
pub type ShortEpochs = List<ShortEpoch> where 1 <= it.size <= 4

// The map's root and then its subtree roots, as the operator publishes them.
pub fn Epoch.published(self, log: [Entry]) -> List<[u8; 32]> {
  var roots: List<[u8; 32]> = [model.root(log)]
  if @depth > 0 { roots.append(model.subtree_roots(log, @depth)) }
  if @lie is some(lie) {
    at = if lie is :in_subtree(index) and @depth > 0 { 1 + Int(index) % (1 << @depth) } else { 0 }
    roots[at][31] ^= 1
  }

  roots
}

// Its line of the roots. `log` has all the entries that it covers.
pub fn Epoch.line(self, log: [Entry]) -> Text {
  "{log.size} {@published(log).map(root => hex(root)).join(" ")}\n"
}

// Whether the lie is in the smallest of the published roots that has the key.
pub fn Epoch.lies_about(self, name: model.Name) -> Bool {
  lie = @lie else return false
  if @depth == 0 { return true }
  lie is :in_subtree(index) and Int(index) % (1 << @depth) == Int(name.first_byte) / (256 >> @depth)
}

pub fn log_text(log: [Entry]) -> Text { log.map(entry => entry.line()).join("") }

// The root of a map with just this entry is its leaf.
pub fn mutation_of(entry: Entry) -> Mutation {
  Mutation { key: entry.name.key(), leaf: model.root([entry]) }
}

// The entries as a finding has them, with their line numbers.
pub fn numbered(log: [Entry]) -> List<findings.Entry> {
  List.filled_by(log.size, at => findings.Entry { number: at + 1, mutation: mutation_of(log[at]) })
}

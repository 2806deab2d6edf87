// Reads the log again, for the entries of the subtrees whose published roots are false. The workers
// don't keep their entries, since most audits have no use for them.
import io
import ./checkpoints { Checkpoint }
import ./compare { Disagreement }
import ./findings { Entry, Subtree, Suspect }
import ./keys
import ./lines { without_ending }
import ./meter { Meter }
import ./mutations
import ./tree { Mutation }

// Returns each subtree that differs, from left to right, or if none does, the whole map.
pub fn read(log: io.File, checkpoint: Checkpoint, found: Disagreement) -> List<Suspect> {
  var suspects = named_by(checkpoint, found)
  depth = suspects[0].subtree.depth
  var places = Map<Int, Int>()
  for at, suspect in suspects { places[suspect.subtree.index] = at }

  var input = log.reader(), meter = Meter.start(:reading, 0, checkpoint.entries)
  for done in 0..checkpoint.entries {
    // The audit found these lines whole and well formed.
    (mutation, size) = next_mutation(edit input) else fail log.error(:changed)
    meter.advance(size, entries: 1)
    at = places.get(keys.subtree_index(mutation.key, depth)) else continue
    suspects[at].entries.push(Entry { number: done + 1, mutation })
  }

  meter.log()
  suspects
}

// The suspects, with no entries yet.
fn named_by(checkpoint: Checkpoint, found: Disagreement) -> List<Suspect> {
  if found.subtrees is :differing(wrong) and not wrong.is_empty() {
    return wrong.map(difference => Suspect {
      subtree: Subtree { depth: difference.depth, index: difference.index },
      published: difference.expected,
      entries: [],
    })
  }

  [Suspect { subtree: Subtree { depth: 0, index: 0 }, published: checkpoint.root, entries: [] }]
}

// Returns what the next line does, and its size, or none if it's missing, unfinished or bad.
fn next_mutation(edit input: io.Reader) -> (Mutation, Size)? {
  size = lines.fill_line(edit input)
  line = input.buffered()[..size]
  if not line.ends_with("\n") { return none }
  mutation = mutations.parse(without_ending(line)) catch _ { return none }
  input.skip(size)
  (mutation, size)
}

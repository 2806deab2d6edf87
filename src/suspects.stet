// Reads the log again, for the entries of the subtrees whose published roots are false. The workers
// don't keep their entries, since most audits have no use for them.
part proofs/suspects

import io
import ./checkpoints { Checkpoint }
import ./compare { Difference, Disagreement, names_exactly }
import ./findings { Entry, Suspect }
import ./forms { entry_in, lines_of }
import ./hashes { Hash }
import ./keys { Subtree }
import ./lines { has_read, without_ending }
import ./progress { ExplainProgress }
import ./mutations
import ./tree { Mutation }
import ./truth { entries_of, false_roots }

// Returns each subtree that differs, from left to right, or if none does, the whole map.
pub fn read(log: io.File, checkpoint: Checkpoint, found: Disagreement) -> List<Suspect> {
  spec roots = false_roots(found, checkpoint)
  claim if succeeds { are_for(result, roots) }
  claim every file: List<u8> {
    if succeeds and io.holds(log.name, file) and are_apart(roots) {
      every suspect in result {
        suspect.entries == entries_of(suspect.subtree, lines_of(file), checkpoint.entries)
      }
    }
  }

  claim if fails error { error.reason is :changed or io.Reader.fill failed _ }

  var suspects = named_by(checkpoint, found)
  depth = suspects[0].subtree.depth
  places = places_of(suspects)

  var input = log.reader(), progress = ExplainProgress.start(:reading, 0, checkpoint.entries)
  for done in 0..checkpoint.entries {
    invariant input.name == log.name and are_for(suspects, roots)
    invariant every file: List<u8> {
      if io.holds(log.name, file) {
        done <= lines_of(file).size and has_read(input, file, lines_of(file)[..done])
      }
    }

    invariant every file: List<u8> {
      if io.holds(log.name, file) and are_apart(roots) {
        every suspect in suspects {
          suspect.entries == entries_of(suspect.subtree, lines_of(file), done)
        }
      }
    }

    // The audit found these lines well formed.
    (mutation, size) = next_mutation(edit input, proof_only(done)) else fail log.error(:changed)
    progress.advance(size, entries: 1)
    at = places.get(keys.subtree_index(mutation.key, depth)) else continue
    suspects[at].entries.push(Entry { number: done + 1, mutation })
  }

  progress.log()
  suspects
}

// Returns where each suspect is in the list, by its subtree's index.
fn places_of(suspects: [Suspect]) -> Map<Int, Int> {
  claim every suspect in suspects { result.has(suspect.subtree.index) }
  claim every index: Int {
    if result.get(index) is some(at) { suspects.get(at)?.subtree.index == index }
  }

  var places = Map<Int, Int>()
  for at, suspect in suspects { places[suspect.subtree.index] = at }
  places
}

// The suspects, with no entries yet.
fn named_by(checkpoint: Checkpoint, found: Disagreement) -> List<Suspect> {
  claim are_for(result, false_roots(found, checkpoint))
  claim every suspect in result { suspect.entries.size == 0 }

  if found.subtrees is :differing(wrong) and not wrong.is_empty() {
    return wrong.map(each => Suspect {
      subtree: each.subtree,
      published: each.expected,
      entries: [],
    })
  }

  [Suspect { subtree: keys.whole_map, published: checkpoint.root, entries: [] }]
}

// Returns what the next line does, and its size, or none if it's missing or bad.
fn next_mutation(edit input: io.Reader, done: ProofOnly<Size>) -> (Mutation, Size)? {
  claim input.name == old input.name
  claim if fails { io.Reader.fill failed _ }
  claim every file: List<u8> {
    if succeeds
        and result is some((mutation, _))
        and io.holds(input.name, file)
        and done <= lines_of(file).size
        and has_read(old input, file, lines_of(file)[..done]) {
      done < lines_of(file).size
        and entry_in(lines_of(file)[done]) == mutation
        and has_read(input, file, lines_of(file)[..done + 1])
    }
  }

  :whole(size) = lines.fill_line(edit input) else return none
  mutation = mutations.parse(without_ending(input.buffered()[..size])) catch _ { return none }
  input.skip(size)
  (mutation, size)
}

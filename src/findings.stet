// Looks for the entries that a subtree would have to leave out to have its published root.
import cores
import ./hashes { Hash }
import ./meter { Meter }
import ./omissions
import ./shares { Workers }
import ./tree { Mutation }

// The keys whose first `depth` bits spell `index`. At depth 0 that's the whole map.
pub data Subtree { depth: Int, index: Int }

// `number` is its line in the log.
pub data Entry { number: Size, mutation: Mutation }

// A subtree whose published root is false, with its entries in the log's order.
pub data Suspect { subtree: Subtree, published: Hash, entries: List<Entry> }

pub type Explanation =
  | dropped(Entry)            // It has the published root without this entry,
  | stale(List<Entry>)        // or else without these last ones, and no fewer.
  | unexplained(List<Entry>)  // Neither is so, and these are its new entries.

pub data Finding { subtree: Subtree, explanation: Explanation }

// Each worker also goes through all the entries that aren't its own, so more would only add work
// and memory.
const max_workers = 8

// Returns a finding for each suspect. The checkpoint before covers the log's first `old_entries`.
pub fn find(suspects: [Suspect], old_entries: Size, workers: Workers) -> List<Finding> {
  count = min(workers, max_workers)
  by_worker = cores.map(
    List.filled_by(count, worker => worker),
    worker => search_all(suspects, worker, count),
  )

  List.filled_by(suspects.size, at => Finding {
    subtree: suspects[at].subtree,
    explanation: suspects[at].explanation(by_worker.map(matches => matches[at]), old_entries),
  })
}

// What gives the published root, among the entries that one worker tried. It's leaving out the
// entry at index `dropped`, or all of them from index `stale_from` on.
data Matches { dropped: Int?, stale_from: Int? }

fn search_all(suspects: [Suspect], worker: Int, workers: Int) -> List<Matches> {
  var meter = Meter.start(:searching, worker, suspects.sum(suspect => suspect.entries.size))
  var found = List<Matches>()
  for suspect in suspects { found.push(suspect.search(worker, workers, edit meter)) }

  meter.log()
  found
}

// The workers divide the entries by their order and not by their keys, which the operator chose.
fn Suspect.search(self, worker: Int, workers: Int, edit meter: Meter) -> Matches {
  start = @entries.size * worker / workers
  end = @entries.size * (worker + 1) / workers
  var log = List<read Mutation>()
  for entry in @entries { log.push(entry.mutation) }

  roots = omissions.of(log, start, end, edit meter)
  Matches {
    dropped: roots.without.find(@published).map(at => start + at),
    stale_from: roots.before[..end - start].find_last(@published).map(at => start + at),
  }
}

fn Suspect.explanation(self, by_worker: [Matches], old_entries: Size) -> Explanation {
  if by_worker.filter_map(matches => matches.dropped).min() is some(at) {
    return :dropped(@entries[at])
  }

  if by_worker.filter_map(matches => matches.stale_from).max() is some(at) {
    return :stale(@entries[at..])
  }

  :unexplained(@entries.filter(entry => entry.number > old_entries))
}

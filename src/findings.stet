// Looks for the entries that a subtree would have to leave out to have its published root.
part proofs/findings

import cores
import ./hashes { Hash }
import ./progress { ExplainProgress }
import ./omissions
import ./rebuild
import ./shares { Workers }
import ./tree { Mutation }
import ./keys { Subtree }

// `number` is its line in the log.
pub data Entry { number: Size, mutation: Mutation }

// A subtree whose published root is false, with its entries in the log's order.
pub data Suspect { subtree: Subtree, published: Hash, entries: List<Entry> }

pub type Explanation =
  | dropped(Entry)            // It has the published root without this entry,
  | stale(List<Entry>)        // or else without these last ones, and no fewer.
  | unexplained(List<Entry>)  // Neither is so, and these are its new entries.

pub data Finding { subtree: Subtree, explanation: Explanation }

// Whether it's the first of the three that's true of a subtree with these entries. Two different
// entries could only give the same root if SHA-256 had a collision, and then it's the earlier.
pub spec fn Explanation.is_true(self, entries: [Entry], published: Hash, old_entries: Int) -> Bool {
  size = entries.size
  match self {
    :dropped(entry) => any at in 0..size {
      entries[at] == entry
        and root_of(entries.without(at)) == published
        and no_drop_gives(entries, published, 0, at)
    }
    :stale(last) => no_drop_gives(entries, published, 0, size)
      and 1 <= last.size <= size
      and last == entries[size - last.size..]
      and root_of(entries[..size - last.size]) == published
      and no_cut_gives(entries, published, size - last.size + 1, size)
    :unexplained(new) => no_drop_gives(entries, published, 0, size)
      and no_cut_gives(entries, published, 0, size)
      and new == entries.filter(entry => entry.number > old_entries)
  }
}

pub spec fn root_of(entries: [Entry]) -> Hash { rebuild.root(mutations_of(entries), 0) }

pub spec fn mutations_of(entries: [Entry]) -> [Mutation] { entries.map(entry => entry.mutation) }

// Whether it's no use to leave out one entry, at any index in `from..to`.
spec fn no_drop_gives(entries: [Entry], published: Hash, from: Int, to: Int) -> Bool {
  every at in 0..entries.size {
    if from <= at < to { root_of(entries.without(at)) != published }
  }
}

// Whether it's no use to leave out all the entries from an index in `from..to` on.
spec fn no_cut_gives(entries: [Entry], published: Hash, from: Int, to: Int) -> Bool {
  every at in 0..entries.size {
    if from <= at < to { root_of(entries[..at]) != published }
  }
}

// So a finding can't depend on the number of workers, or on anything else.
pub proof fn only_one_is_true(
  a: Explanation,
  b: Explanation,
  entries: [Entry],
  published: Hash,
  old_entries: Int,
) {
  require a.is_true(entries, published, old_entries), b.is_true(entries, published, old_entries)

  claim a == b
}

// Each worker also goes through all the entries that aren't its own, so more would only add work
// and memory.
const max_workers = 8

// Returns a finding for each suspect. The checkpoint before covers the log's first `old_entries`.
pub fn find(suspects: [Suspect], old_entries: Size, workers: Workers) -> List<Finding> {
  claim result.size == suspects.size
  claim every at, suspect in suspects {
    result[at].subtree == suspect.subtree
      and result[at].explanation.is_true(suspect.entries, suspect.published, old_entries)
  }

  count = min(workers, max_workers)
  by_worker = cores.map(
    List.filled_by(count, worker => worker),
    worker => search_all(suspects, worker, count),
  )

  prove every worker in 0..count { are_matches(by_worker[worker], suspects, worker, count) }
  List.filled_by(suspects.size, at => Finding {
    subtree: suspects[at].subtree,
    explanation: suspects[at].explanation(by_worker.map(matches => matches[at]), old_entries),
  })
}

// What gives the published root, among the entries that one worker tried. It's leaving out the
// entry at index `dropped`, or all of them from index `stale_from` on.
data Matches { dropped: Int?, stale_from: Int? }

fn search_all(suspects: [Suspect], worker: Int, workers: Int) -> List<Matches> {
  proved require 0 <= worker < workers

  claim are_matches(result, suspects, worker, workers)

  var progress =
    ExplainProgress.start(:searching, worker, suspects.sum(suspect => suspect.entries.size))
  var found = List<Matches>()
  for suspect in suspects { found.push(suspect.search(worker, workers, edit progress)) }

  progress.log()
  found
}

// The workers divide the entries by their order and not by their keys, which the operator chose.
fn Suspect.search(self, worker: Int, workers: Int, edit progress: ExplainProgress) -> Matches {
  proved require 0 <= worker < workers

  claim result.are_of(self, worker, workers)

  start = @entries.size * worker / workers
  end = @entries.size * (worker + 1) / workers
  var log = List<read Mutation>()
  for entry in @entries { log.push(entry.mutation) }

  prove log == mutations_of(@entries)
  roots = omissions.of(log, start, end, edit progress)
  prove every at in start..end {
    root_of(@entries.without(at)) == roots.without[at - start]
      and root_of(@entries[..at]) == roots.before[..end - start][at - start]
  } by {
    omitted_alike(@entries, at)
  }

  Matches {
    dropped: roots.without.find(@published).map(at => start + at),
    stale_from: roots.before[..end - start].find_last(@published).map(at => start + at),
  }
}

fn Suspect.explanation(self, by_worker: [Matches], old_entries: Size) -> Explanation {
  proved require by_worker.size > 0
  proved require every worker, matches in by_worker { matches.are_of(self, worker, by_worker.size) }

  claim result.is_true(@entries, @published, old_entries)

  proof every_entry_is_tried(self, by_worker, by_worker.size)
  if by_worker.filter_map(matches => matches.dropped).min() is some(at) {
    return :dropped(@entries[at])
  }

  if by_worker.filter_map(matches => matches.stale_from).max() is some(at) {
    return :stale(@entries[at..])
  }

  :unexplained(@entries.filter(entry => entry.number > old_entries))
}

// Why the workers' matches, between them, decide a finding.
part of findings

// The index of the first of `size` entries that a worker tries.
spec fn start_of(size: Int, worker: Int, workers: Int) -> Int {
  if workers > 0 { size * worker / workers } else { 0 }
}

// Whether they're the first drop and the last cut that give the published root, in a worker's span.
spec fn Matches.are_of(self, suspect: Suspect, worker: Int, workers: Int) -> Bool {
  (entries, published) = (suspect.entries, suspect.published)
  start = start_of(entries.size, worker, workers)
  end = start_of(entries.size, worker + 1, workers)
  (if @dropped is some(at) {
    0 <= at < entries.size and root_of(entries.without(at)) == published
  })
    and (if @stale_from is some(at) {
      0 <= at < entries.size and root_of(entries[..at]) == published
    })
    and no_drop_gives(entries, published, start, @dropped else end)
    and no_cut_gives(entries, published, if @stale_from is some(at) { at + 1 } else { start }, end)
}

spec fn are_matches(found: [Matches], suspects: [Suspect], worker: Int, workers: Int) -> Bool {
  found.size == suspects.size
    and every at, matches in found { matches.are_of(suspects[at], worker, workers) }
}

// Whatever gives the published root in the first `count` spans was found, or else a better one was.
proof fn every_entry_is_tried(suspect: Suspect, by_worker: [Matches], count: Int) {
  require 0 <= count <= by_worker.size
  require every worker, matches in by_worker { matches.are_of(suspect, worker, by_worker.size) }
  decreases count

  spec entries = suspect.entries
  spec end = start_of(entries.size, count, by_worker.size)
  claim every at in 0..entries.size {
    if at < end and root_of(entries.without(at)) == suspect.published {
      any matches in by_worker { matches.dropped is some(first) and first <= at }
    }
  }

  claim every at in 0..entries.size {
    if at < end and root_of(entries[..at]) == suspect.published {
      any matches in by_worker { matches.stale_from is some(last) and last >= at }
    }
  }

  if count > 0 { every_entry_is_tried(suspect, by_worker, count - 1) }
}

proof fn omitted_alike(entries: [Entry], at: Int) {
  require 0 <= at < entries.size

  claim mutations_of(entries.without(at)) == mutations_of(entries).without(at)
  claim mutations_of(entries[..at]) == mutations_of(entries)[..at]
}

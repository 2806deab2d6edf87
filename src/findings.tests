import ./model { Cheat }
import ./operator { numbered }
import ./keys

type WorkerBits = Int where 0 <= it <= 7

// Returns the kind of the map's finding, and the numbers of its entries.
fn finding_for(
  log: [model.Entry],
  old_entries: Size,
  published: Hash,
  workers: Workers,
) -> (model.Kind, List<Int>) {
  suspect = Suspect { subtree: keys.whole_map, published, entries: numbered(log) }
  [finding] = find([suspect], old_entries, workers) else panic("there's one for each suspect")
  match finding.explanation {
    :dropped(entry) => (:dropped, [entry.number])
    :stale(last) => (:stale, last.map(entry => Int(entry.number)))
    :unexplained(new) => (:unexplained, new.map(entry => Int(entry.number)))
  }
}

test "a finding is the model's, for any number of workers" (
  earlier: List<model.Entry>,
  added: List<model.Entry>,
  cheat: Cheat,
  worker_bits: WorkerBits,
) {
  log = earlier + added
  published = model.root(cheat.applied_to(log))
  expect finding_for(log, earlier.size, published, 1 << worker_bits)
    == model.finding(log, earlier.size, 0, 0, published)
}

const set_low = model.Entry { name: :lowest, value: :red }
const change_low = model.Entry { name: :lowest, value: :spaced }
const set_high = model.Entry { name: :highest, value: :red }
const delete_high = model.Entry { name: :highest, value: none }

test "one entry comes before the last few, and the fewest of those before more" {
  workers = 1 << each(0..=3)

  // The root is also the one that the map had after its first entry.
  undone = [set_low, change_low, set_high, delete_high]
  expect finding_for(undone, 4, model.root([set_low]), workers) == (:dropped, [2])

  // The map had this root after one entry, and again after three.
  repeated = [set_low, set_high, delete_high, change_low, set_high]
  expect finding_for(repeated, 4, model.root([set_low]), workers) == (:stale, [4, 5])
}

test "an empty map is explained by all its entries, and nothing explains a map with none" {
  workers = 1 << each(0..=3)
  expect finding_for([set_low, set_high], 2, hashes.empty, workers) == (:stale, [1, 2])
  expect finding_for([], 0, model.root([set_low]), workers) == (:unexplained, [])
}

test "an entry that's set twice isn't rolled back by leaving out one of them" {
  log = [set_low, change_low, change_low, set_high]
  expect finding_for(log, 3, model.root([set_low, set_high]), 2) == (:unexplained, [4])
}

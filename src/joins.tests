import ./model { Entry }

type Depth = Int where 0 <= it <= 7

test "whatever it held before, it has the roots of a single-threaded rebuild" (
  updates: List<(Entry, Depth?)>,
) {
  var joins = Joins.empty(4), log = List<Entry>(), depth = 2
  for (entry, new_depth) in updates {
    log.push(entry)
    depth = new_depth else depth
    joins.update(model.subtree_roots(log, depth))
    expect joins.root() == model.root(log)
    for above in 0..=depth {
      expect joins.level(1 << above) == model.subtree_roots(log, above)
    }
  }
}

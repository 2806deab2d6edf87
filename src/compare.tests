const a: Hash = [0xaa; 32]
const b: Hash = [0xbb; 32]
const c: Hash = [0xcc; 32]
const quarters: List<Hash> = [a, b, hashes.empty, c]
const rebuilt = joins_of(quarters)
const left = hashes.join(a, b)
const root = hashes.join(left, c)

fn joins_of(subtrees: [Hash]) -> Joins {
  var joins = Joins.empty(1)
  joins.update(subtrees)
  joins
}

fn published(map_root: Hash, subtrees: [Hash]) -> Checkpoint {
  Checkpoint { entries: 3, root: map_root, subtrees }
}

test "a checkpoint agrees only if its root and all its subtree roots are right" {
  expect agrees(published(root, []), rebuilt)
  expect agrees(published(root, [left, c]), rebuilt)
  expect agrees(published(root, quarters), rebuilt)
  expect not agrees(published(a, []), rebuilt)
  expect not agrees(published(a, [left, c]), rebuilt)
  expect not agrees(published(root, [c, left]), rebuilt)
}

test "only the smallest published root that has a key speaks for it" {
  key: Key = [0x40; 32]  // It's in the subtree whose root is b.
  expect agrees_about(key, published(root, []), rebuilt)
  expect agrees_about(key, published(a, [left, a]), rebuilt)
  expect agrees_about(key, published(a, [c, b, c, a]), rebuilt)
  expect not agrees_about(key, published(a, []), rebuilt)
  expect not agrees_about(key, published(root, [a, c]), rebuilt)
  expect not agrees_about(key, published(root, [a, a, hashes.empty, c]), rebuilt)
}

test "just the published subtrees that are wrong are named" {
  expect disagreement_of(published(a, [left, b]), rebuilt, [a]) == Disagreement {
    rebuilt_root: root,
    subtrees: :differing([
      Difference { subtree: Subtree { depth: 1, index: 1 }, expected: b, rebuilt: c },
    ]),
  }
}

test "with no published subtrees, the shares that have changed are named" {
  expect disagreement_of(published(a, []), rebuilt, [a, c]).subtrees == :changed([
    Difference { subtree: Subtree { depth: 1, index: 0 }, expected: a, rebuilt: left },
  ])
}

test "whichever published subtrees are false, they're the ones named" (is_false: [Bool; 4]) {
  subtrees = List.filled_by(4, index => if is_false[index] { root } else { quarters[index] })
  :differing(named) = disagreement_of(published(a, subtrees), rebuilt, [a]).subtrees
    else panic("expected `differing`")
  expect named == [0, 1, 2, 3].filter(index => is_false[index]).map(index => Difference {
    subtree: Subtree { depth: 2, index },
    expected: root,
    rebuilt: quarters[index],
  })
}

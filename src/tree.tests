import ./model { Entry }
import ./operator { mutation_of }

type Step = apply(Entry) | checkpoint(Levels)
type Levels = Int where 0 <= it <= 8

fn root_after(log: [Entry]) -> Hash {
  var tree = Tree.new()
  for entry in log { tree.apply(mutation_of(entry)) }
  tree.roots(0, 0)[0]
}

test "a leaf is hashed as the model's is" (name: model.Name, value: model.Value) {
  expect hashes.leaf(name.key(), value.text) == mutation_of(Entry { name, value }).leaf
}

test "a tree's roots are those of a rebuild, whenever it's asked" (steps: List<Step>) {
  var tree = Tree.new(), log = List<Entry>()
  for step in steps {
    match step {
      :apply(entry) => {
        tree.apply(mutation_of(entry))
        log.push(entry)
      }
      :checkpoint(levels) => expect tree.roots(0, levels) == model.subtree_roots(log, levels)
    }
  }

  expect tree.roots(0, 0) == [model.root(log)]
}

test "a key's last mutation decides its value" (log: List<Entry>, last: Entry) {
  others = log.filter(entry => entry.name != last.name)
  expect root_after(log + [last]) == root_after([last] + others)
}

test "a deleted key leaves no trace, but an empty value does" {
  expect root_after([Entry { name: :half, value: :red }, Entry { name: :half, value: none }])
    == hashes.empty
  expect root_after([Entry { name: :half, value: :blank }]) != hashes.empty
}

import system { FakeDisk }
import ./compare { Difference }
import ./model
import ./operator { log_text, numbered }

type PublishedDepth = Int where 1 <= it <= 8

with Fs, Disk, FileInfo, FileControl = FakeDisk.new()

const root: [u8; 32] = [1; 32]

fn suspects_in(log: [u8], entries: Size, wrong: [Difference]) -> List<Suspect> {
  io.save("log", log)
  found = Disagreement { rebuilt_root: [2; 32], subtrees: :differing(wrong) }
  read(io.open("log"), Checkpoint { entries, root }, found)
}

test "a suspect has the covered entries of its subtree, whatever follows them" (
  log: List<model.Entry>,
  rest: List<u8>,
  depth: PublishedDepth,
  names: List<model.Name>,
) {
  indexes = Set.of(names.map(name => Int(name.first_byte) >> (8 - depth))).keys().sorted()
  wrong = indexes.map(index => Difference {
    subtree: Subtree { depth, index },
    expected: [3; 32],
    rebuilt: [4; 32],
  })

  suspects = suspects_in(concat([log_text(log), rest]), log.size, wrong)

  all = numbered(log)
  expect suspects
    == if wrong.is_empty() {
      [Suspect { subtree: keys.whole_map, published: root, entries: all }]
    } else {
      indexes.map(index => Suspect {
        subtree: Subtree { depth, index },
        published: [3; 32],
        entries: all.filter(entry => Int(entry.mutation.key[0]) >> (8 - depth) == index),
      })
    }
}

test "a covered line that's no longer an entry means that the log has changed" {
  line = model.Entry { name: :half, value: :red }.line()
  log = line + each("", "junk\n", line[..68], line.replace("red", "r\0d"))
  expect suspects_in(log, 2, []) fails io.Error { reason: :changed, .. }
}

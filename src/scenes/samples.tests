// The logs that several scenes share, and the lines of roots that an operator publishes for them.
// The model works out those roots. The hashes in the reports that scenes expect are mostly written
// out, and so they check the model too.
import codec { hex }
import ../model { Entry }

pub data Sample { lines: List<Text> }

pub fn Sample.of(log: [Entry]) -> Sample { Sample { lines: log.map(entry => entry.line()) } }

pub fn Sample.text(self) -> Text { @lines.join("") }

pub fn Sample.first(self, count: Size) -> Sample { Sample { lines: @lines[..count] } }

pub fn Sample.then(self, line: Str) -> Sample { Sample { lines: @lines + [copy line] } }

pub fn Sample.root(self) -> Text { @subtrees(0)[0] }

pub fn Sample.subtrees(self, depth: Int) -> List<Text> {
  model.subtree_roots_of_lines(@lines, depth).map(root => hex(root))
}

// The checkpoint of its first `count` entries, with the subtree roots at `depth` unless that's 0.
pub fn Sample.honest_line(self, count: Size, depth: Int = 0) -> Text {
  roots_line(count, @first(count).published(depth))
}

pub fn Sample.honest_lines(self, counts: [Size], depth: Int = 0) -> Text {
  counts.map(count => @honest_line(count, depth)).join("")
}

// A checkpoint from an operator who has left entry number `without` out of its map.
pub fn Sample.false_line(self, count: Size, depth: Int = 0, without: Size) -> Text {
  kept = Sample { lines: @lines[..without - 1] + @lines[without..count] }
  roots_line(count, kept.published(depth))
}

fn Sample.published(self, depth: Int) -> List<Text> {
  if depth == 0 { [@root()] } else { [@root()] + @subtrees(depth) }
}

// A checkpoint with any roots at all.
pub fn roots_line(count: Size, roots: [Text]) -> Text { "{count} {roots.join(" ")}\n" }

// The root of a subtree with no values.
pub const nothing = "0".repeat(64)

// Its keys and values are among those that tests draw. Entry 4 deletes the first key.
pub const tiny = Sample.of([
  Entry { name: :lowest, value: :red },
  Entry { name: :highest, value: :spaced },
  Entry { name: :below_half, value: :blank },
  Entry { name: :lowest, value: none },
])

// Entry 5 deletes the first key, and entry 6 changes the second.
pub const downloaded = Sample {
  lines: [
    "set 1a978112ca1bbdcafac231b39a23dc4da786eff8147c4e72b9807785afee48bb pk-a1\n",
    "set 9c7d2c03a9507ae265ecf5b5356885a53393a2029d241394997265a1a25aefc6 pk-c1\n",
    "set ddac3e7343f016890c510e93f935261169d9e3f565436429830faf0934f4f8e4 pk-d1 rotated\n",
    "set 5b23e8160039594a33894f6564e1b1348bbd7a0088d42c4acb73eeaed59c009d pk-b1\n",
    "delete 1a978112ca1bbdcafac231b39a23dc4da786eff8147c4e72b9807785afee48bb\n",
    "set 9c7d2c03a9507ae265ecf5b5356885a53393a2029d241394997265a1a25aefc6 pk-c2\n",
  ],
}

// Entry 7 gives a key its third value.
pub const rotated = Sample {
  lines: [
    "set 1044dc15364204a80fe80e9039455cc1608281820fe2b24f1e5233ade6af1dd5 ann 1\n",
    "set c1f631ca1ddba8db3bcfcb9e057cdc98d0379f1bee00e75a545147a27dadd982 bob 1\n",
    "set e20f09c0f8bf5e7a4b063d863255f16d8ce9abe600e288d934cf313bcbff63eb cat 1\n",
    "set 506562590ef19d1045d06c4055742d38288e9e6dcd71ccde5cee80f1d5a774eb dan 1\n",
    "set c1f631ca1ddba8db3bcfcb9e057cdc98d0379f1bee00e75a545147a27dadd982 bob 2\n",
    "set 90f59c273b6e669ac32a6dd5e1b2cb63333d8b004f9696447aee2d422ce63763 eve 1\n",
    "set c1f631ca1ddba8db3bcfcb9e057cdc98d0379f1bee00e75a545147a27dadd982 bob 3\n",
    "set f35e0f649de27800fc3bcf4c118ef79f69dcb762c2e73fbb1cfce0e7a86f6b80 fay 1\n",
  ],
}

// The roots of an operator who has rolled that key back.
pub const rolled_back_roots =
  rotated.honest_line(4, depth: 2) + rotated.false_line(8, depth: 2, without: 7)

pub const ann = "49915e0d7d4b402e3017d010bc1c0e83cac6c797d6c16e66340fe3268693a6a1"
pub const bob = "81b637d8fcd2c6da6359e6963113a1170de795e4b725b84d1e0b4cfd9ec58ce9"

// The first four entries of an export whose fifth has no ending.
pub const exported = Sample {
  lines: [
    "set {ann} ann 1\n",
    "set {bob} bob 1\n",
    "set 77af778b51abd4a3c51c5ddd97204a9c3ae614ebccb75a606c3b6865aed6744e cat 1\n",
    "set ec4f2dbb3b140095550c9afbbb69b5d6fd9e814b9da82fad0b34e9fcbe56f1cb dan 1\n",
  ],
}

// Its first four keys are in different quarters of the map.
pub const six_sets = Sample {
  lines: [
    "set {"1".repeat(64)} one\n",
    "set {"5".repeat(64)} two\n",
    "set {"a".repeat(64)} three\n",
    "set {"e".repeat(64)} four\n",
    "set {"1".repeat(64)} five\n",
    "set {"a".repeat(64)} six\n",
  ],
}

// Its last value can be cut short and still be one.
pub const cat_changed = Sample {
  lines: [
    "set {"2".repeat(64)} ann 1\n",
    "set {"9".repeat(64)} cat 1\n",
    "set {"6".repeat(64)} bob 1\n",
    "set {"9".repeat(64)} cat 20\n",
  ],
}

// What an interrupted download in segments leaves, with zeros in place of some bytes.
pub fn with_gap(file: Str, from: Int, size: Int) -> Text {
  file[..from] + "\0".repeat(size) + file[from + size..]
}

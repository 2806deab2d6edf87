// Why a finding is about the root that the audit rebuilt.
part of truth

import ../shares

// With nothing left out, a subtree's entries give just that root.
pub proof fn entries_give_the_rebuilt_root(subtree: Subtree, lines: [[u8]], count: Size) {
  require count <= lines.size, 0 <= subtree.depth <= 56, 0 <= subtree.index < 1 << subtree.depth

  claim rebuild.roots(mutations_in(lines[..count]), 0, subtree.depth).get(subtree.index)
    == findings.root_of(entries_of(subtree, lines, count))

  entries_are_those_owned(subtree, lines, count)
  shares.a_subtree_has_the_root_of_its_keys(
    mutations_in(lines[..count]),
    subtree.depth,
    subtree.index,
  )
}

proof fn entries_are_those_owned(subtree: Subtree, lines: [[u8]], count: Size) {
  require count <= lines.size
  decreases count

  claim findings.mutations_of(entries_of(subtree, lines, count))
    == shares.owned(mutations_in(lines[..count]), subtree.depth, subtree.index)

  if count > 0 { entries_are_those_owned(subtree, lines, count - 1) }
}

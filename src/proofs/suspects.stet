// Why each entry goes to the suspect whose subtree has its key.
part of suspects

import ../rebuild

pub spec fn are_for(suspects: [Suspect], roots: [(Subtree, Hash)]) -> Bool {
  suspects.size == roots.size and every at, suspect in suspects {
    suspect.subtree == roots[at].0 and suspect.published == roots[at].1
  }
}

// Whether the subtrees are at one depth, and none comes twice.
pub spec fn are_apart(roots: [(Subtree, Hash)]) -> Bool {
  every later in 0..roots.size {
    every at in 0..later {
      roots[at].0.depth == roots[later].0.depth and roots[at].0.index < roots[later].0.index
    }
  }
}

pub proof fn evidence_is_apart(
  agreed: Int,
  found: Disagreement,
  lines: [[u8]],
  roots: checkpoints.Roots,
  share_depth: Int,
) {
  require truth.is_right(agreed, :disagrees(found), lines, roots, share_depth)

  claim roots.checkpoints.get(agreed) is some(checkpoint)
    and are_apart(false_roots(found, checkpoint))

  if found.subtrees is :differing(wrong) {
    spec checkpoint = roots.checkpoints[agreed]
    named_in_order(
      wrong,
      checkpoint.subtrees,
      rebuild.roots(truth.log_at(checkpoint, lines), 0, checkpoint.depth()),
    )
  }
}

proof fn named_in_order(named: [Difference], expected: [Hash], rebuilt: [Hash]) {
  require names_exactly(named, expected, rebuilt)

  claim every later in 0..named.size {
    every at in 0..later {
      named[at].subtree.depth == named[later].subtree.depth
        and named[at].subtree.index < named[later].subtree.index
    }
  }
}

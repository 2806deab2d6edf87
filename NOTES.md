# Notes

## Open questions
- **Which tree and which file formats does the operator use?** SPEC.md names none, so this program
  defines its own (README.md). Against an operator who hashes another way, every root that isn't
  empty would disagree.
- **What are the "differing subtrees" if the operator published only the map's root?** One hash
  can't say where two trees differ. So a checkpoint may also list subtree roots, and the report then
  names exactly those that differ. Without them, it says that the place can't be told, and lists the
  workers' subtrees that have changed since the last checkpoint that agreed.

## Rules that must always hold
1. Every key is in exactly one worker's share.
2. A key's value at a checkpoint is decided by its last mutation before that checkpoint.
3. The combined root is the root that a single-threaded rebuild of the same entries gives, however
   many workers there are.
4. The checkpoint that's reported is the earliest one that disagrees, whichever worker is fastest.
5. I'm never told that the roots are honest unless every one of them was rebuilt and matched.
6. A download that's cut short or can't be parsed is never reported as the operator's lie.

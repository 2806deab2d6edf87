# Notes

## Open questions
None.

## Rules that must always hold
1. Every key is in exactly one worker's share.
2. A key's value at a checkpoint is decided by its last mutation before that checkpoint.
3. However many workers there are, the combined root is the one that a single-threaded rebuild of
   the same entries gives, and the findings are the same.
4. The checkpoint that's reported is the earliest one that disagrees, whichever worker is fastest.
5. I'm never told that the roots are honest unless every one of them was rebuilt and matched. So
   roots with a bad line never pass.
6. A download that's cut short or can't be parsed is never reported as the operator's lie, and
   zeros written over any stretch of either file never make an honest checkpoint disagree.
7. Damage after a false checkpoint, in either file, never hides it. If that damage is in the log, it
   doesn't hold up the report either.
8. The memory that an audit takes doesn't grow with the length of a gap.
9. The subtrees that are named as differing are exactly the published ones that are wrong.
10. A verdict is about one whole version of the log, and never about pieces of two.
11. A pass says that the log goes on exactly when it does.
12. A log that passes still passes with its last line's ending taken off.
13. A finding is true. Leaving out just the entries that it speaks of gives the published root, and
    "isn't explained" means that no one entry does that, and no run of last entries either.
14. I'm told the verdict before explaining starts, and `--explain` never changes it. If explaining
    finishes, it doesn't change the exit code or the rest of the report either.

## Other rules
- Damage after the first disagreeing checkpoint isn't reported.
- A checkpoint that's in doubt gets exit code 2 even if it's a real lie, as when another subtree is
  false too, or an earlier checkpoint with as many entries did match. There's no option for that.
- The verdict that's logged for a bad line of the roots has a `checkpoint` field, and no `entries`.
- The checkpoints have to fit in memory, and so does any one line of the roots, as far as its first
  zero byte. The whole file is read before the audit starts, gaps and all, to count its lines.
- A roots file that's seen to be rewritten during three reads in a row is refused. One that has
  grown is judged as far as it went.
- Checkpoints and entries are numbered from 1, by their lines. Neither file may have blank lines or
  comments.
- Deleting a key that has no value changes nothing. An empty value isn't a deletion.
- The log has to be a regular file and not a pipe, since each worker reads it at its own pace.
  Renaming another file over it during the audit does no harm.
- If the log changes or a read fails only while explaining, why is logged at the level `error`, so
  it's never hidden. A last look at the log's size and time counts as such a read.
- If either half of an explained report can't be written, the exit code is 3. If it's the first,
  nothing is explained.
- A worker stops at a gap, or 16 MB into a line, until the checkpoints before that line have agreed.
  That's logged as waiting. So values longer than that, with a checkpoint after each, are hashed
  one at a time.
- A worker that's far ahead of the slowest waits for it, so memory doesn't grow with the checkpoints
  times the workers.
- Workers stop once there's a verdict, so a "worker finished" line may have `read` below `of`.
- Memory grows with the number of different keys in the log, including deleted ones. A value may
  have any length. Explaining also holds each entry of the subtrees that it explains, without its
  value.

# map-audit

A *verifiable map* is a key-value store, such as a directory of public keys, whose whole contents
are summed up in one hash, called its *root*. Whoever runs it, the *operator*, publishes a *log*,
which has an *entry* for each time that a key was set or deleted. Now and then the operator also
publishes a *checkpoint*, which says what the root was after some number of entries. It may add the
roots of the map's *subtrees*, each of which has the keys that begin with certain bits.

map-audit checks whether those checkpoints are honest. It replays the log, rebuilds the root at each
checkpoint, and reports the first one that disagrees, with the subtrees that differ. Several
*workers* do that at once, each for one subtree, which is its *share*.

## Running an audit
Build the program, and give it the log and the file of checkpoints, which is called *the roots*:

    stet build -o tmp/map-audit
    tmp/map-audit sample/log sample/roots --log-level error

The sample's operator left entry 7 out of its map, so that prints this report:

    checkpoint 2 disagrees, after 8 entries
      published 65e6073a08064ce437118ac64bdd5a92e02278571394feb21b809f52a8388dc3
      rebuilt   c1750a350235ad0d4972d5526ea8e763b4d1c9d2ea93e778a1c8800e810623f0
    subtree 11* differs
      published aa4748dab32c34f88a7ca5a2ab45e76bb034bb403fdd8237882496a0741d6d12
      rebuilt   d6c98fcac7195147d47d6d0386dea6022e78868bc61b36e04c4d3a01f7383363
    verified 1 of 3 checkpoints, covering 4 entries

`11*` means the keys whose first two bits are 1. A checkpoint disagrees if any of its roots is
wrong, even if that's only a subtree's.

If every checkpoint agrees and the log has even one byte after the last entry that they cover, the
report adds a line such as "the log goes on after 4 entries, and no checkpoint covers the rest". The
rest isn't judged, and the audit still passes.

- `--workers N` is a power of two up to 128. The default is the most that can each have a core.
- `--log-level` is `debug`, `info` (the default), `warn` or `error`. Standard error gets JSON lines
  with the verdict, and with each worker's progress and timings. `debug` adds each checkpoint that
  agrees. A worker logs about once a second and when it ends, but it logs nothing while it hashes
  one checkpoint, is inside one long line or waits for the others.

| Exit code | What it means |
|-|-|
| 0 | Every checkpoint agrees. |
| 1 | A checkpoint disagrees. |
| 2 | The arguments or the files don't let it tell, as when a checkpoint can't be checked. |
| 3 | The report couldn't be written. |
| 101 | The program panicked, which means that it has a bug. |
| 102 | The program ran out of memory, or of open files. |

## Naming the entries behind a false root
Add `--explain` to look for the entries that the operator left out:

    tmp/map-audit sample/log sample/roots --log-level error --explain

That prints the same report, with a finding just before its last line:

    subtree 11* has the published root without entry 7
      entry 7: set c2cd789a380208a9ad45f23d3b1a11df587fd2803bab6c398d88348a7eed8d14

There's a finding for each subtree that differs, from left to right, or if none does, one for
`the map` and its root. A subtree's entries are those that the checkpoint covers and whose keys are
in it. They're new if the checkpoint before doesn't cover them. The finding is the first of these
that's true:

| The finding | What it means | What it lists |
|-|-|-|
| has the published root without entry 7 | Leaving out that one entry, new or old, gives the published root. It may have been dropped, or its key rolled back | that entry |
| has the published root without its last 3 entries | Leaving out those gives it, and leaving out fewer doesn't. The root may be stale | those entries |
| isn't explained, and has 307 new entries | Neither is so | the new entries |

**A finding shows what would give the published root, which needn't be what the operator did.** A
forged value can't be explained, since the log doesn't have it.

- A finding lists its first 20 entries and counts the rest. `--max-listed N` changes that to N,
  which may be 0, and is refused without `--explain`. Values are never shown.
- Before explaining starts, the verdict is logged, and all of the report that comes before the
  findings is printed. So you have those even if it runs out of memory.
- Explaining reads the log again, as far as the checkpoint. If the log has changed by the end, or
  that read fails, the verdict and its exit code stand. The report then has no findings, and
  standard error says why.
- Up to 8 of the workers search. They log their progress as "explaining", at the level `info`.

## The files
Keys and hashes are 64 hex digits, in either case, and one space separates two fields. Every line
ends with LF or CR LF, except that the log's last line needn't.

**The log** has a line for each entry, `set KEY VALUE` or `delete KEY`. The value is all the bytes
after the space that follows the key, and may be empty. It may not have a zero byte, since that's
what a *gap* in a download looks like. A CR just before the LF belongs to the ending, never to the
value.

If the log's last line has no ending, it runs to the end of the file, even if that's a CR. It counts
as an entry if it's well formed. If it isn't, a checkpoint that covers it can't be checked: "line 5
of the log doesn't end, so it may have been cut short".

**The value of a `set` with no ending is never held against the operator,** since one that was cut
short would look just the same. A checkpoint that ends with one is *in doubt* if the published
subtree that has its key doesn't match, or the map's root where there are no subtrees. It then can't
be checked, for that same reason. If that root does match, the checkpoint is judged as usual, and so
is one that ends with a `delete`. If you know that the log is whole, audit a copy with the ending
added.

**The roots** have a line for each checkpoint, in order: `ENTRIES ROOT`, where ENTRIES is how many
of the log's entries it covers, in decimal and at most 2^56. The roots of all the subtrees at one
depth (2, 4, 8 or more of them) may follow, from left to right. Without those, nobody can tell in
which subtree a false root went wrong.

A line of the roots is bad if it has any other form, has no ending, or has fewer entries than the
one before. The checkpoints before the first bad line are audited as if they were the whole file. If
they all agree, the report says that the next can't be checked. Nothing after that line is judged,
but the report's total counts every line. A file that's empty, or whose first line is bad, is
refused with no report.

**The tree** is binary, and a key's bits are its path, with 0 for left. With SHA-256 as H:

| A subtree with | Has the root |
|-|-|
| no values | 32 zero bytes |
| one value | H(0x00, key, H(value)) |
| values in only one half | that half's root |
| values in both halves | H(0x01, left root, right root) |

## Time and memory
These figures are from four cores.
- Ten million entries with seven million keys took 7 seconds and 1.5 GB.
- Three million entries with a checkpoint after each took 4 seconds, or 13 with 128 workers. They
  took at most 0.3 GB for any number of workers, with the keys spread evenly or all in one share.
- Gaps take no memory, and those after a false checkpoint in the log don't delay its report. A gap
  before the verdict has to be read to its end, which took 10 seconds for 40 GB.
- With `--explain` and nothing to find, a million entries took 4 seconds, or 21 with keys that make
  the tree as deep as it can be. Ten million different keys took 40 seconds, and no more memory than
  their audit's 2.2 GB.

## What's proved, and what's only tested
The *verdict* is what an audit decides, and the *report* is the text that's printed for it. A
*rebuild* is what one thread would work out, with each key's last entry deciding its value.

**These are proved,** from the bytes of the two files, for any number of workers and however their
threads interleave:
- **The verdict is about the first checkpoint that isn't verified,** and the audit passes just when
  there's none. A checkpoint is verified only if its own line and the lines that it covers are well
  formed, and a rebuild of those gives all its roots.
- **"Disagrees" is true.** The lines are well formed, their rebuild doesn't match, and the
  checkpoint isn't in doubt. The verdict has exactly the published subtrees that are wrong, or if
  there were none to compare, the shares that have changed since the checkpoint before.
- **"Can't be checked" has a real cause.** A read failed, the checkpoint is in doubt, its own line
  is bad, or the verdict names the first line that it covers which is bad or missing.
- **Damaged downloads accuse nobody.** Neither a cut nor gaps, in either file, can make an honest
  checkpoint disagree. Unless a read fails, a log that passes still passes without its last ending,
  and damage to later lines of the roots can't hide a lie, so long as the log is well formed that
  far and the checkpoint isn't in doubt.
- **Findings are true.** Each is the first of the three that holds, with exactly its entries. Each
  subtree that differs gets one, unless a read fails or the log seems to have changed. The verdict
  is printed and given to the logger before explaining reads anything.
- **The exit code is the verdict's,** unless printing fails. Once the command line is accepted,
  nothing else exits with 0 or 1. The report begins with "every checkpoint agrees" just when the
  audit passes, and then says "the log goes on" just when it does.

The definitions behind these are in src/forms.stet (the files), src/rebuild.stet (a rebuild),
src/truth.stet (the verdict) and src/findings.stet (the findings). src/downloads.stet has the
promises about damaged downloads, and `stet prove --list-claims` lists every claim.

**The proofs have these limits:**
- A verdict is true of the files as you have them. **A cut can still hide a lie, and let the audit
  pass.** The roots may be cut at the end of a line, or the log's last value may be cut down to the
  one that the operator used. No signatures are checked, so other damage that leaves a line well
  formed can look like a lie.
- Apart from what's printed before explaining, they're about runs that end with a verdict. They say
  nothing about time or memory.
- They assume that neither file changes while it's read, that the mailbox which carries the workers'
  roots delivers nothing that wasn't sent, and that Stet's library keeps its claims, such as that
  its SHA-256 is SHA-256.
- A rebuild joins two roots with the program's own function. That's proved to follow the table
  above, taking 32 zero bytes to mean no values.

**These are checked as it runs:**
- If the log's size or modification time changes during the audit, there's no verdict. A change
  while explaining costs only the findings. A change that keeps both may not be noticed.
- If the roots' size or time changes while they're read, they're read again, unless the file is now
  longer. **A roots file that's written over with a longer one is taken to have grown,** and isn't
  read again, so the audit may be of pieces of both.
- If a worker handed in its roots twice or out of order, the program would panic, with no verdict.

**These are only tested:**
- A run ends, and doesn't hang or panic. Workers that wait get going again, and stop at a verdict.
- The rest of the report says what the verdict and the findings do, in its numbers, roots, bits and
  wording. So does its reason for a bad line of the roots. Whole reports are compared with a slow
  model's, for random logs, lies and damage.
- `--explain` changes nothing else in the report, and loses no findings on a log that hasn't
  changed. A well-formed last entry's ending changes nothing either, unless there's doubt.
- A log that's written over never gets a verdict on a mixture, so long as its size or time changes.
- Damage to the log after a false checkpoint doesn't hide it or hold it up, and the log isn't read
  far past the last checkpoint.
- A gap's length changes neither the report nor the memory, and only one worker holds a long line.
  Bad lines in the roots take no more memory than twice the longest of them.
- A fast worker's roots don't pile up, and close checkpoints and many workers don't multiply the
  time.
- The command line and the lines on standard error are as described, and no later checkpoint is ever
  logged first.
- The definitions say what this page does. Both parsers are compared with a separate model.

`stet prove` checks the proofs, and `stet test --scripts` runs the tests. Those in src/scenes/ run
the whole command on a simulated machine, with a file for each rule. The scripts in test/ run the
built program on millions of entries, which test/publish.py, test/forge.py and test/sweep.py write.
slow/close.sh takes minutes, and is run by hand.

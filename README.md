# map-audit

Checks whether the roots that were published for a verifiable map are honest. Several workers replay
the map's mutation log, each for the keys with certain leading bits. Their subtree roots are joined
at each checkpoint, and the first checkpoint that disagrees is reported with its differing subtrees.

    stet build -o tmp/map-audit
    tmp/map-audit sample/log sample/roots --log-level error

The sample's operator left entry 7 out of its map, so that prints:

    checkpoint 2 disagrees, after 8 entries
      published 65e6073a08064ce437118ac64bdd5a92e02278571394feb21b809f52a8388dc3
      rebuilt   c1750a350235ad0d4972d5526ea8e763b4d1c9d2ea93e778a1c8800e810623f0
    subtree 11* differs
      published aa4748dab32c34f88a7ca5a2ab45e76bb034bb403fdd8237882496a0741d6d12
      rebuilt   d6c98fcac7195147d47d6d0386dea6022e78868bc61b36e04c4d3a01f7383363
    verified 1 of 3 checkpoints, covering 4 entries

`11*` means the keys whose first two bits are 1. The exit code is 0 if every checkpoint agrees, 1 if
one disagrees, 2 if the arguments or files don't let it tell, and 3 if the report couldn't be written.
It's 102 if the program runs out of memory, or of open files.

If every checkpoint agrees and the log has even one byte after the last entry that they cover, the
report adds a line such as "the log goes on after 4 entries, and no checkpoint covers the rest". The
rest isn't judged, and the exit code is still 0.

- `--workers N` is a power of two up to 128. The default is the most that can each have a core.
- `--log-level` is `debug`, `info` (the default), `warn` or `error`. Standard error gets JSON lines
  with each worker's progress and timings, about once a second and when it ends, and the verdict.
  `debug` adds each checkpoint that agrees.

On four cores, ten million entries with seven million keys took 7 seconds and 1.5 GB. Three million
entries with a checkpoint after each took 4 seconds, or 13 with 128 workers, and at most 0.3 GB
for any number of workers, with the keys spread evenly or all in one share.

Zeros in place of part of a download take no memory, and those after a false checkpoint in the log
don't delay its report. A gap before the verdict has to be read to its end, to see whether the file
resumes, which took 10 seconds for 40 GB.

## Naming the entries behind a false root

    tmp/map-audit sample/log sample/roots --log-level error --explain

That prints the same report, with a finding just before its last line:

    subtree 11* has the published root without entry 7
      entry 7: set c2cd789a380208a9ad45f23d3b1a11df587fd2803bab6c398d88348a7eed8d14

There's a finding for each subtree that differs, from left to right, or if none does, one for
`the map` and its root. A subtree's entries are those that the checkpoint covers and whose keys are
in it. They're new if the checkpoint before doesn't cover them. The finding is the first of these
that's true:

| The finding | What it means | What it lists |
|-|-|-|
| has the published root without entry 7 | Leaving out that one entry, new or old, gives the published root. It may have been dropped, or its key rolled back | that entry |
| has the published root without its last 3 entries | Leaving out those gives it, and leaving out fewer doesn't. The root may be stale | those entries |
| isn't explained, and has 307 new entries | Neither is so | the new entries |

**A finding shows what would give the published root, which needn't be what the operator did.** A
forged value can't be explained, since the log doesn't have it.

- A finding lists its first 20 entries and counts the rest. `--max-listed N` changes that to N,
  which may be 0, and is refused without `--explain`. Values are never shown.
- Before explaining starts, the verdict is logged, and all of the report that comes before the
  findings is printed. So you have those even if it runs out of memory, with the exit code 102.
- Explaining reads the log again, as far as the checkpoint. If the log has changed by the end, or
  that read fails, the verdict stands and the exit code is still 1. The report then has no findings,
  and standard error says why.
- Up to 8 of the workers search. Each logs "explaining" about once a second, at the level `info`.

On four cores, a run with a million entries and nothing to find took 4 seconds, or 3 with 65,536
subtrees that differ, or 21 with keys chosen to make the tree as deep as it can be. Ten million
different keys took 40 seconds, and no more memory than their audit's 2.2 GB.

## The files
Keys and hashes are 64 hex digits, in either case, and one space separates two fields. Every line
ends with LF or CR LF, except that the log's last line needn't.

**The log** has a line for each entry, `set KEY VALUE` or `delete KEY`. The value is all the bytes
after the space that follows the key, and may be empty. It may not have a zero byte, since that's
what a gap in a download looks like. A CR just before the LF belongs to the ending, never to the
value.

If the log's last line has no ending, it runs to the end of the file, even if that's a CR. It counts
as an entry if it's well formed. If it isn't, a checkpoint that covers it can't be checked: "line 5
of the log doesn't end, so it may have been cut short".

**The value of a `set` with no ending is never held against the operator,** since one that was cut
short would look just the same. A checkpoint that ends with one is *in doubt* if the published
subtree that has its key doesn't match, or the map's root where there are no subtrees. It gets that
same reason, and the exit code 2. If that root does match, the checkpoint is judged as usual, and so
is one that ends with a `delete`. If you know that the log is whole, audit a copy with the ending
added.

**The roots** have a line for each checkpoint, in order: `ENTRIES ROOT`, where ENTRIES is how many of
the log's entries it covers, in decimal and at most 2^56. The roots of all the subtrees at one depth
(2, 4, 8 or more of them) may follow, from left to right. Without those, nobody can tell in which
subtree a false root went wrong.

A line of the roots is bad if it has any other form, has no ending, or has fewer entries than the
one before. The checkpoints before the first bad line are audited as if they were the whole file. If
they all agree, the report says that the next can't be checked, and the exit code is 2. Nothing
after that line is judged, but the report's total counts every line. A file that's empty, or whose
first line is bad, is refused with no report.

**The tree** is binary, and a key's bits are its path, with 0 for left. With SHA-256 as H:

| A subtree with | Has the root |
|-|-|
| no values | 32 zero bytes |
| one value | H(0x00, key, H(value)) |
| values in only one half | that half's root |
| values in both halves | H(0x01, left root, right root) |

test/publish.py plays an operator, and writes both files at any size. test/forge.py plays one whose
roots are made up, and test/sweep.py one who publishes after every entry.

## What's proved, and what's tested
The *verdict* is what an audit decides, and the *report* is the text that's printed for it. A
worker's *share* is the subtree that it replays. A *rebuild* is what one thread would work out from
the same entries, with each key's last mutation deciding its value.

**Proved,** from the bytes of the two files to the verdict and the exit code, for any number of
workers and however their threads interleave. Most of the report's text is only tested.

*Reading the files*
- Just the lines of the roots before the first bad one are audited. The file is refused for its form
  only if there are none of those. Roots with a bad line never pass.
- A line of the log counts as an entry just when it has one of the two forms, with no zero byte. Only
  the worker whose share has its key applies it.

*The verdict*
- A checkpoint is verified only if the lines that it covers are there and well formed, and a rebuild
  of just those gives its root and all its subtree roots.
- The verdict is about the first checkpoint that isn't verified. If there's none, the audit passes.
- A checkpoint "disagrees" only if those lines are well formed, their rebuild doesn't match, and it
  isn't in doubt. The verdict then has the rebuilt root, and exactly the published subtrees that are
  wrong, each with both its roots. If none were published, it has exactly the shares that have
  changed since the checkpoint before.
- A checkpoint "can't be checked" only if a read failed, it's in doubt, its line of the roots is bad,
  or a line that it covers is bad or missing. In the last case, the verdict names the first such
  line. It blames a zero byte just when that line has an ending, and its only fault is a zero in its
  value.
- The first false checkpoint is reported whatever follows its line in the roots, so long as the log
  is well formed that far, the checkpoint isn't in doubt and no read fails.

*Damaged downloads*
- Cutting either file short, at any byte, can't make an honest checkpoint disagree. Nor can zeros
  over any stretches of either file. Cutting a well-formed log can't get a right subtree named as
  differing, even in a false checkpoint.
- A log that passes still passes with its last line's ending taken off, unless a read fails. If all
  of a log's lines end, no checkpoint is in doubt.

*The report and the exit code*
- A verdict's report is printed and its exit code returned, unless printing fails. Once the command
  line is accepted, nothing else exits with 0 or 1.
- The report begins with "every checkpoint agrees" just when the audit passes. Its next line then
  begins "the log goes on" just when the log has more than the entries that were covered.

*Findings*
- All of the above holds with `--explain` too. Only then are there findings, and only for a
  checkpoint that disagrees. Each subtree that differs gets one, or the map if none does, unless a
  read has failed or the log seems to have changed, when there may be none at all.
- Before explaining reads anything, all of the report that comes before the findings has been
  printed, and the verdict has been given to the logger. That holds even of a run that then dies.
- A finding is the first of the three that's true of the subtree's entries, and has exactly the
  entries that it speaks of, with their line numbers. Only one finding fits, so it's the same for any
  number of workers.

The definitions behind these are in src/forms.stet (the files), src/rebuild.stet (a rebuild),
src/truth.stet (the verdict) and src/findings.stet (the findings).

**Where the proofs stop:**
- A verdict is true of the files as you have them. **A cut can still hide a lie, and give the exit
  code 0.** The roots may be cut at the end of a line, or the log's last value may be cut down to the
  one that the operator used. Other damage, if it leaves a line well formed, can look like a lie.
- Apart from what's printed before explaining, they're about runs that end with a verdict. That a
  run does, and doesn't hang or panic, is only tested. So is that `--explain` loses no findings on a
  log that hasn't changed. Nothing is proved about time or memory.
- They assume that neither file is changed while it's read, and that the mailbox which carries the
  workers' roots delivers nothing that wasn't sent. They rely on the claims of Stet's library, such
  as that its SHA-256 is SHA-256.
- A rebuild joins two roots with the program's own function. That's proved to follow the table of
  the tree's roots, taking 32 zero bytes to mean no values.

**Checked at run time:**
- The log has the same size and modification time after the audit as before it. If not, there's no
  verdict, and the exit code is 2. It's looked at again after explaining, and then a change costs
  only the findings. A change that keeps both may not be noticed.
- The roots weren't rewritten while they were read, going by their size and time. If they were,
  they're read again.
- Each worker hands in its roots once, in the order of the checkpoints. If they ever came twice or
  out of order, the program would panic (exit code 101) with no verdict.

**Only tested:**
- That the rest of the report says what the verdict does: the checkpoint's number, the counts, the
  roots, each subtree's bits and the wording of each reason. So is which fault a bad line of the
  roots is said to have. Whole reports are compared with a slow model's, for random logs, lies and
  damage to either file, and the built program is run against test/publish.py on two million entries.
- That the whole report is the same with and without the ending of a well-formed last entry, unless
  a checkpoint is in doubt.
- How findings are worded and cut short, and that `--explain` changes nothing else in the report.
  They're compared with those of a model that rebuilds the map for each guess. The built program
  also explains a million entries within a minute.
- That a log which is written over mid-audit never gets a verdict on a mixture of the two, so long
  as its size or modification time changes.
- That damage to the log after a false checkpoint doesn't hide it or hold it up. Simulations bound
  how far any worker reads into a long line or a gap, and the built program gets a terabyte of
  zeros.
- That the length of a gap in either file changes neither the report nor the memory, and that only
  one worker holds a long line.
- That a fast worker's roots don't pile up while others are slow, and that a worker who waits always
  gets going again.
- That close checkpoints and many workers don't multiply the time. test/close.py measures that, and
  slow/close.sh audits three million checkpoints.
- That the log isn't read far past the last checkpoint, and that a flood of bad lines in the roots
  takes no more memory than twice the longest of them.
- The command line, the lines logged on standard error, and that workers stop at a verdict.
  Simulations reorder the workers and fail their reads, and one checks at every step that no later
  checkpoint has been logged first.
- That the definitions say what this page does. Both parsers are compared with a separate model, on
  random files with a slip in them.

# map-audit

Checks whether the roots that were published for a verifiable map are honest. Several workers replay
the map's mutation log, each for the keys with certain leading bits. Their subtree roots are joined
at each checkpoint, and the first checkpoint that disagrees is reported with its differing subtrees.

    stet build -o tmp/map-audit
    tmp/map-audit sample/log sample/roots --log-level error

The sample's operator left entry 7 out of its map, so that prints:

    checkpoint 2 disagrees, after 8 entries
      published 65e6073a08064ce437118ac64bdd5a92e02278571394feb21b809f52a8388dc3
      rebuilt   c1750a350235ad0d4972d5526ea8e763b4d1c9d2ea93e778a1c8800e810623f0
    subtree 11* differs
      published aa4748dab32c34f88a7ca5a2ab45e76bb034bb403fdd8237882496a0741d6d12
      rebuilt   d6c98fcac7195147d47d6d0386dea6022e78868bc61b36e04c4d3a01f7383363
    verified 1 of 3 checkpoints, covering 4 entries

`11*` means the keys whose first two bits are 1. The exit code is 0 if every checkpoint agrees, 1 if
one disagrees, 2 if the arguments or files don't let it tell, and 3 if the report couldn't be written.

- `--workers N` is a power of two up to 128. The default is the most that can each have a core.
- `--log-level` is `debug`, `info` (the default), `warn` or `error`. Standard error gets JSON lines
  with each worker's progress and timings, about once a second and when it ends, and the verdict.
  `debug` adds each checkpoint that agrees.

On four cores, ten million entries with seven million keys took 7 seconds and 1.5 GB.

## The files
Keys and hashes are 64 hex digits, in either case, and one space separates two fields. Every line
ends with LF or CR LF, even the last.

**The log** has a line for each entry, `set KEY VALUE` or `delete KEY`. The value is all the bytes
after the space that follows the key, and may be empty.

**The roots** have a line for each checkpoint, in order: `ENTRIES ROOT`, where ENTRIES is how many of
the log's entries it covers, in decimal and at most 2^56. The roots of all the subtrees at one depth
(2, 4, 8 or more of them) may follow, from left to right. Without those, nobody can tell in which
subtree a false root went wrong.

**The tree** is binary, and a key's bits are its path, with 0 for left. With SHA-256 as H:

| A subtree with | Has the root |
|-|-|
| no values | 32 zero bytes |
| one value | H(0x00, key, H(value)) |
| values in only one half | that half's root |
| values in both halves | H(0x01, left root, right root) |

test/publish.py plays an operator, and writes both files at any size.

## What's proved, and what's tested
Proved, for calls that return:
- Every key is in exactly one worker's share. A line that parses is applied by that worker alone.
- A worker's roots are those of a rebuild of what it has applied, in which each key's last mutation
  decides its value (src/rebuild.stet). So a remembered hash is never stale.
- Joining all the shares' roots gives the root and the subtree roots of a single-threaded rebuild,
  for any number of workers.
- In whatever order the workers' roots arrive, the combiner's verdict is about the earliest
  checkpoint that they don't confirm. It finds that all agree only if each one matched, and that one
  disagrees only if every worker handed in its roots and they didn't match.

Only tested:
- Parsing the files, the hashes themselves, and which subtrees the report names. Those are compared
  with a slow rebuild in the tests, and with test/publish.py on two million entries.
- That each worker stops at the right line for each checkpoint, that its roots reach the combiner,
  and that the report and the exit code match the verdict. Simulations reorder the workers and fail
  their reads, and one checks at every step that no later checkpoint has been reported first.
- That a file which is cut short or can't be parsed is never blamed on the operator.

# Reviews

## 2027-01-07, second review, at 37ac26f
I looked where the review below didn't, and found no wrong verdict. I found three bugs. In the first
two, an unfinished download that's padded with zeros to its full size can cost the verdict.

**Tried**
- About 11,800 runs on logs of 1,023 to 40,000 entries with known answers, with lies and bad lines
  at the edges of the workers' batches, thousands of tied checkpoints, values near 64 and 128 KB,
  and 1 to 128 workers, some on one core. I compared the exit code, the checkpoint, the bad line and
  the lines logged: their order, the verdict's checkpoint and the workers' counts. All matched.
- 300,000 `debug` lines into a stalled pipe, roots from a pipe that paused for 70 seconds, signals,
  and low limits on memory and open files. None gave a false 0 or 1.
- Odd options and counts, and a log with a BOM, in UTF-16, gzipped or with only CRs.
- Twenty million entries, with and without `--explain`, and logs padded with zeros up to a terabyte.

### Bugs
The figures are from four cores and 24 GB. The padded files are sparse, so they take no disk. To
spare the machine, I ran the 40 GB cases that run out of memory under `ulimit -v 12000000`.

**1. Damage that comes after a false checkpoint can hide the lie, or delay it for minutes.**
- Input: `head -c -3 sample/log > log; truncate -s 40G log`, and then `map-audit log sample/roots`.
  Only line 12 is damaged, and the false checkpoint covers 8 entries.
- Right: "checkpoint 2 disagrees" and exit code 1, at once. NOTES.md says that the log is judged only
  as far as the verdict. The same log gets that in 0.01 s and 0.01 GB if the roots' third line is
  removed, or if its count is changed from 12 to 20000.
- Seen: "stopped: Memory" and exit code 102 at 11.6 GB, with no report and no verdict logged. Without
  the limit, it had taken 12 GB when I stopped it, with 1 worker or 4.
- With `head -n 11 sample/log > log; truncate -s 1T log`, memory stays low and the verdict is right,
  but it takes 168 s. With 20000 as the third count, it takes 0.01 s.

**2. A gap that begins inside a line takes as much memory as the gap is long.**
- Input: `python3 test/publish.py 100000 10 2; truncate -s 5000000 log; truncate -s 40G log`, and
  then `map-audit log roots`. That's an honest log whose download stopped inside a key.
- Right: "line 62484 of the log doesn't end, so it may have been cut short", 6 checkpoints verified
  and exit code 2, as without the padding. README.md gives that reason for such a line. NOTES.md lets
  a worker hold a value, but this line has none, and can't be an entry once it has a zero byte.
- Seen: "stopped: Memory" and exit code 102 at 11.2 GB, with no report. A gap of 4 GiB gets the right
  report, but takes 4.3 GB, whether it begins in a key or a value, and whether or not the log resumes
  after it. One that leaves at most 5 bytes of a `set` takes 0.01 GB.

**3. A worker logs no progress while it hashes, or while it's in one long line.** This is minor.
- Input: `python3 test/forge.py 20000000 0 random`, and then `map-audit log roots --workers 1`.
- Right: a line about once a second, as README.md says. SPEC.md says that progress matters.
- Seen: nothing for 7.8 s while it hashed. The terabyte in bug 1 logged nothing for all its 168 s.

### For the owner to decide
1. **Should `--explain` give the verdict before it starts to search?** NOTES.md says that explaining
   holds each entry, and that the verdict isn't logged until it ends. But rule 13 says that it never
   changes the verdict or the exit code. After `python3 test/forge.py 20000000 0 one`, the audit takes
   0.01 GB, and 3.2 GB with `--explain`. Under `ulimit -v 2000000`, it exits with 1 without the
   option. With it, it exits with 102, and the lie that it had found is neither printed nor logged.
2. **Should README.md list the exit code 102?** It's what running out of memory or of open files
   gives, as with `--workers 128` under `ulimit -n 256`. It accuses nobody, but a script that knows
   only 0 to 3 won't expect it.

## 2027-01-07, at 18de912
I found no wrong verdict, report or finding. I found two bugs in memory and time, both on logs with
millions of checkpoints.

**Tried**
- About 39,000 drawn pairs of files against a new model in Python, comparing the exit code and the
  whole report, apart from the reason for a bad line of the roots. They had 1 to 128 workers,
  `--explain`, up to 512 subtrees, keys that differ in one bit, tied and empty checkpoints, CRs, long
  and odd values, no last ending, cuts, zeros and stray bytes. All matched.
- Links, pipes, odd file names, swapped files, the log twice over, and full, closed or slow outputs.
  A log that was appended to, cut, removed or renamed over mid-audit. A run paused for 35 seconds.
- A value of 2.3 GB, a million false subtrees, and two million entries explained with random keys,
  consecutive keys and one key.

### Bugs
Both use this honest operator, saved as make.py. It has 65,536 keys, and publishes a root after each
of three million entries. The figures are from four cores.

    import sys
    from hashlib import sha256
    H = lambda b: sha256(b).digest()
    shift, empty = int(sys.argv[1]), bytes(32)
    tree = [empty] * 2**17
    with open("log", "w") as log, open("roots", "w") as roots:
        for n in range(1, 3_000_001):
            key, at = (n % 2**16 << shift).to_bytes(32, "big"), 2**16 + n % 2**16
            tree[at] = H(b"\0" + key + H(b"%d" % n))
            while at := at // 2:
                a, b = tree[2 * at], tree[2 * at + 1]
                tree[at] = a if b == empty else b if a == empty else H(b"\1" + a + b)
            log.write(f"set {key.hex()} {n}\n")
            roots.write(f"{n} {tree[1].hex()}\n")

**1. With unevenly spread keys, memory grows with the checkpoints times the workers.**
- Input: `python3 make.py 0`, whose keys are the numbers 0 to 65,535, as with account numbers. Then
  `map-audit log roots --workers N`.
- Right: about 0.4 GB for any N. NOTES.md says that memory grows with the number of different keys,
  and that the roots file (218 MB) has to fit. With the same number of keys spread evenly
  (`make.py 240`), 4 and 16 workers do take 0.4 GB.
- Seen: a peak of 0.4 GB with 1 worker, 1.2 GB with 4, 2.5 GB with 8, and 5.0 GB with 16, which is
  the default on 16 cores. With 32 it was 3.0 GB. The verdict was right each time, and I didn't run
  it out of memory. The operator chooses both the keys and the checkpoints.

**2. With close checkpoints, many workers take minutes where a few take seconds.**
- Input: `python3 make.py 240`, and then `map-audit log roots --workers 128`, which is the default
  on 128 cores.
- Right: seconds, as with 4 workers (4.6 s). README.md says that close checkpoints don't keep the
  workers waiting.
- Seen: 122 s, and 13 s with 16 workers. The verdict was right. A typical worker logged 0.9 s of work
  and 121 s of waiting. It isn't just a shortage of cores, since one thread was busy for 59 of the
  first 60 seconds, and no other for more than half a second.

### For the owner to decide
Each of these follows README.md or NOTES.md, and I saw each one. A is the key 1 and B is the key
2^255, so they're in different halves of the tree.

1. **Should an unended last `set` excuse a lie that no cut could explain?** This is the open question
   in NOTES.md. Take the log `set A a`, `set B b`, with no last ending. Each of these gets "line 2 of
   the log doesn't end", exit code 2 and no findings, but exit code 1 once the LF is added:
   - both subtree roots are forged, though no cut of B's value could change A's subtree
   - one checkpoint of 2 entries matches, and the next has a different root for the same 2 entries
   - entry 1 is left out of the map, and there are no subtree roots

   So an operator who controls the export can always turn a lie in the newest checkpoint into what
   looks like a bad download.
2. **Should a pass say that its last `set` had no ending?** A cut can make a false checkpoint pass.
   The log is `set A 10`, `set A 100`, and the operator ignores entry 2. Whole, it exits with 1. With
   its last two bytes lost, it prints "every checkpoint agrees" with no warning, and exits with 0.
   The ticket asks for no warning, and the cut has to leave just the value that the operator used.
3. **Should a pass that leaves entries unchecked have its own exit code?** sample/roots, cut after
   its first line, exits with 0, though checkpoint 2 is false. So does a lone checkpoint of 0
   entries, for any log. The report says that the log goes on, but a script won't see that.
4. **Is a checksum of the download wanted?** One changed byte in a value of sample/log makes honest
   checkpoint 1 disagree, with exit code 1. An edit mid-audit that keeps the log's size and time
   (`touch -r`) isn't noticed either, and got an honest checkpoint accused.

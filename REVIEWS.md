# Reviews

## 2027-01-07, at 18de912
I found no wrong verdict, report or finding. I found two bugs in memory and time, both on logs with
millions of checkpoints.

**Tried**
- About 39,000 drawn pairs of files against a new model in Python, comparing the exit code and the
  whole report, apart from the reason for a bad line of the roots. They had 1 to 128 workers,
  `--explain`, up to 512 subtrees, keys that differ in one bit, tied and empty checkpoints, CRs, long
  and odd values, no last ending, cuts, zeros and stray bytes. All matched.
- Links, pipes, odd file names, swapped files, the log twice over, and full, closed or slow outputs.
  A log that was appended to, cut, removed or renamed over mid-audit. A run paused for 35 seconds.
- A value of 2.3 GB, a million false subtrees, and two million entries explained with random keys,
  consecutive keys and one key.

### Bugs
Both use this honest operator, saved as make.py. It has 65,536 keys, and publishes a root after each
of three million entries. The figures are from four cores.

    import sys
    from hashlib import sha256
    H = lambda b: sha256(b).digest()
    shift, empty = int(sys.argv[1]), bytes(32)
    tree = [empty] * 2**17
    with open("log", "w") as log, open("roots", "w") as roots:
        for n in range(1, 3_000_001):
            key, at = (n % 2**16 << shift).to_bytes(32, "big"), 2**16 + n % 2**16
            tree[at] = H(b"\0" + key + H(b"%d" % n))
            while at := at // 2:
                a, b = tree[2 * at], tree[2 * at + 1]
                tree[at] = a if b == empty else b if a == empty else H(b"\1" + a + b)
            log.write(f"set {key.hex()} {n}\n")
            roots.write(f"{n} {tree[1].hex()}\n")

**1. With unevenly spread keys, memory grows with the checkpoints times the workers.**
- Input: `python3 make.py 0`, whose keys are the numbers 0 to 65,535, as with account numbers. Then
  `map-audit log roots --workers N`.
- Right: about 0.4 GB for any N. NOTES.md says that memory grows with the number of different keys,
  and that the roots file (218 MB) has to fit. With the same number of keys spread evenly
  (`make.py 240`), 4 and 16 workers do take 0.4 GB.
- Seen: a peak of 0.4 GB with 1 worker, 1.2 GB with 4, 2.5 GB with 8, and 5.0 GB with 16, which is
  the default on 16 cores. With 32 it was 3.0 GB. The verdict was right each time, and I didn't run
  it out of memory. The operator chooses both the keys and the checkpoints.

**2. With close checkpoints, many workers take minutes where a few take seconds.**
- Input: `python3 make.py 240`, and then `map-audit log roots --workers 128`, which is the default
  on 128 cores.
- Right: seconds, as with 4 workers (4.6 s). README.md says that close checkpoints don't keep the
  workers waiting.
- Seen: 122 s, and 13 s with 16 workers. The verdict was right. A typical worker logged 0.9 s of work
  and 121 s of waiting. It isn't just a shortage of cores, since one thread was busy for 59 of the
  first 60 seconds, and no other for more than half a second.

### For the owner to decide
Each of these follows README.md or NOTES.md, and I saw each one. A is the key 1 and B is the key
2^255, so they're in different halves of the tree.

1. **Should an unended last `set` excuse a lie that no cut could explain?** This is the open question
   in NOTES.md. Take the log `set A a`, `set B b`, with no last ending. Each of these gets "line 2 of
   the log doesn't end", exit code 2 and no findings, but exit code 1 once the LF is added:
   - both subtree roots are forged, though no cut of B's value could change A's subtree
   - one checkpoint of 2 entries matches, and the next has a different root for the same 2 entries
   - entry 1 is left out of the map, and there are no subtree roots

   So an operator who controls the export can always turn a lie in the newest checkpoint into what
   looks like a bad download.
2. **Should a pass say that its last `set` had no ending?** A cut can make a false checkpoint pass.
   The log is `set A 10`, `set A 100`, and the operator ignores entry 2. Whole, it exits with 1. With
   its last two bytes lost, it prints "every checkpoint agrees" with no warning, and exits with 0.
   The ticket asks for no warning, and the cut has to leave just the value that the operator used.
3. **Should a pass that leaves entries unchecked have its own exit code?** sample/roots, cut after
   its first line, exits with 0, though checkpoint 2 is false. So does a lone checkpoint of 0
   entries, for any log. The report says that the log goes on, but a script won't see that.
4. **Is a checksum of the download wanted?** One changed byte in a value of sample/log makes honest
   checkpoint 1 disagree, with exit code 1. An edit mid-audit that keeps the log's size and time
   (`touch -r`) isn't noticed either, and got an honest checkpoint accused.

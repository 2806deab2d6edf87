"""Plays the map's operator: writes a random log, and the roots that it publishes for it.

usage: publish.py ENTRIES CHECKPOINTS DEPTH [DROPPED_ENTRY]

It writes the files `log` and `roots`, with the subtree roots at DEPTH unless that's 0. It cheats by
leaving the entry on line DROPPED_ENTRY out of its map, and prints the leading bits of that key.
Every root is rebuilt from scratch, on one thread, by the rules in README.md.
"""
import random
import sys
from bisect import bisect_left
from hashlib import sha256

EMPTY = bytes(32)


def subtree_root(keys, leaves, prefix, depth):
    """Returns the root over those of the sorted keys whose first `depth` bits are `prefix`."""
    start = bisect_left(keys, prefix << (256 - depth))
    end = bisect_left(keys, (prefix + 1) << (256 - depth))
    return range_root(keys, leaves, start, end) if start < end else EMPTY


def range_root(keys, leaves, start, end):
    if end - start == 1:
        return leaves[keys[start]]
    bit = (keys[start] ^ keys[end - 1]).bit_length() - 1
    middle = bisect_left(keys, keys[end - 1] >> bit << bit, start, end)
    halves = range_root(keys, leaves, start, middle) + range_root(keys, leaves, middle, end)
    return sha256(b"\1" + halves).digest()


def roots_line(count, leaves, depth):
    keys = sorted(leaves)
    roots = [subtree_root(keys, leaves, 0, 0)]
    if depth > 0:
        roots += [subtree_root(keys, leaves, prefix, depth) for prefix in range(1 << depth)]
    return f"{count} {' '.join(root.hex() for root in roots)}\n"


def main(entries, checkpoints, depth, dropped=None):
    rng = random.Random(1)
    counts = {entries * n // checkpoints for n in range(1, checkpoints + 1)}
    used, leaves = [], {}
    with open("log", "w") as log, open("roots", "w") as roots:
        for count in range(1, entries + 1):
            is_new = not used or count == dropped or rng.random() < 0.7
            key = rng.getrandbits(256) if is_new else rng.choice(used)
            if is_new:
                used.append(key)
            value = f"value {count}" if is_new or rng.random() < 0.7 else None
            log.write(f"set {key:064x} {value}\n" if value else f"delete {key:064x}\n")

            if count == dropped:
                used.pop()
                print(f"{key:0256b}"[:depth])
            elif value:
                hashed = sha256(value.encode()).digest()
                leaves[key] = sha256(b"\0" + key.to_bytes(32, "big") + hashed).digest()
            else:
                leaves.pop(key, None)
            if count in counts:
                roots.write(roots_line(count, leaves, depth))


main(*map(int, sys.argv[1:]))

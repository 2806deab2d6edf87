"""Plays an honest operator who publishes a root after every entry.

usage: sweep.py ENTRIES SHIFT

It writes the files `log` and `roots`. The entries go round the keys 0 to 65,535, shifted left by
SHIFT bits. So with 240 the keys are spread evenly, and with 0 they're all in one worker's share.
"""
import sys
from hashlib import sha256

EMPTY = bytes(32)
KEYS = 2**16


def join(left, right):
    if EMPTY in (left, right):
        return right if left == EMPTY else left
    return sha256(b"\1" + left + right).digest()


def main(entries, shift):
    tree = [EMPTY] * (2 * KEYS)
    with open("log", "w") as log, open("roots", "w") as roots:
        for count in range(1, entries + 1):
            key, at = (count % KEYS << shift).to_bytes(32, "big"), KEYS + count % KEYS
            tree[at] = sha256(b"\0" + key + sha256(b"%d" % count).digest()).digest()
            while at := at // 2:
                tree[at] = join(tree[2 * at], tree[2 * at + 1])
            log.write(f"set {key.hex()} {count}\n")
            roots.write(f"{count} {tree[1].hex()}\n")


main(*map(int, sys.argv[1:]))

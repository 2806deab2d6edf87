"""Plays an operator whose roots are made up, so that a search for an explanation finds none.

usage: forge.py ENTRIES DEPTH KEYS

It writes the files `log` and `roots`, with one checkpoint, and subtree roots at DEPTH unless that's
0. KEYS is `random`, `one` for a single key, or `deep` for keys that make the tree as deep as it can
be, and are nearly all in one worker's share.
"""
import random
import sys


def main(entries, depth, keys):
    rng = random.Random(1)
    key_of = {
        "random": lambda left: rng.getrandbits(256),
        "one": lambda left: 1,
        "deep": lambda left: 1 << (255 - left) if left < 256 else left,
    }[keys]
    with open("log", "w") as log:
        for left in reversed(range(entries)):
            log.write(f"set {key_of(left):064x} value {left}\n")

    count = 1 + (1 << depth if depth > 0 else 0)
    with open("roots", "w") as roots:
        roots.write(f"{entries} {' '.join(f'{rng.getrandbits(256):064x}' for _ in range(count))}\n")


main(int(sys.argv[1]), int(sys.argv[2]), sys.argv[3])

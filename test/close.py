#!/usr/bin/env python3
"""Checks that the costs of many workers and of close checkpoints add up, and don't multiply.

It counts processor time, since other scripts run alongside this one.
"""
import os
import subprocess
import sys

ENTRIES = 400_000


def seconds_so_far():
    times = os.times()
    return times.children_user + times.children_system


def seconds_for(roots, workers):
    before = seconds_so_far()
    arguments = ["log", roots, "--workers", str(workers), "--log-level", "error"]
    subprocess.run([os.environ["PROGRAM"], *arguments], check=True, timeout=240)
    return seconds_so_far() - before


sweep = os.path.join(os.path.dirname(__file__), "sweep.py")
subprocess.run([sys.executable, sweep, str(ENTRIES), "240"], check=True)
with open("roots") as roots, open("few_roots", "w") as few_roots:
    few_roots.writelines(roots.readlines()[999::1000])

many_workers = seconds_for("few_roots", 128)
close_checkpoints = seconds_for("roots", 4)
both = seconds_for("roots", 128)
print(f"{many_workers=:.1f} {close_checkpoints=:.1f} {both=:.1f}")
sys.exit(both > 3 * (many_workers + close_checkpoints))

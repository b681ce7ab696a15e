#!/usr/bin/env python3
"""Checks that no boot needs more memory than staging its trial did.

A boot that runs out before it's counted never uses up the trial, so the device would never start
again. This measures the real program, so run it by hand: stet build && slow/memory.py tmp/main
"""
import itertools
import os
import subprocess
import sys
import tempfile

MB = 1_000_000
SIZES = [0, 30 * MB, 100 * MB]
NOISE = 2 * MB  # Two runs of one command differ by a few hundred KB.


def peak_memory(*arguments):
    """Runs a command that has to succeed, and returns the most bytes that it had in memory."""
    child = subprocess.Popen(
        [sys.argv[1], *arguments], stdout=subprocess.DEVNULL, stderr=subprocess.DEVNULL
    )
    _, status, usage = os.wait4(child.pid, 0)
    assert status == 0, f"{arguments} failed"
    return usage.ru_maxrss * 1024


def stage(folder, size):
    with open(f"{folder}/profile", "wb") as profile:
        profile.truncate(size)
    return peak_memory(f"{folder}/dev", "stage", f"{folder}/profile", "--boots", "1")


def measure(confirmed_size, trial_size):
    with tempfile.TemporaryDirectory() as folder:
        stage(folder, confirmed_size)
        peak_memory(f"{folder}/dev", "boot")
        peak_memory(f"{folder}/dev", "confirm", "1")
        staging = stage(folder, trial_size)

        # The first boot starts the trial, the second ends it, and the third finds it expired.
        return staging, max(peak_memory(f"{folder}/dev", "boot") for _ in range(3))


has_failed = False
for confirmed_size, trial_size in itertools.product(SIZES, SIZES):
    staging, booting = measure(confirmed_size, trial_size)
    fits = booting <= staging + NOISE
    has_failed |= not fits
    print(
        f"{'ok  ' if fits else 'FAIL'} {trial_size // MB} MB on trial beside {confirmed_size // MB}"
        f" MB: staged in {staging // MB} MB, booted in {booting // MB} MB"
    )

sys.exit(has_failed)

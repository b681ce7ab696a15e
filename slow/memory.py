#!/usr/bin/env python3
"""Checks that no boot needs more memory than staging did, even beside a huge damaged slot.

A boot that runs out before it's counted never uses up the trial, so the device would never start
again. This measures the real program, so run it by hand: stet build && slow/memory.py tmp/main
"""
import fcntl
import itertools
import os
import subprocess
import sys
import tempfile

KB = 1024
SIZES = [1, 300 * KB, 1_048_576]
DAMAGED_SIZE = 400 * KB * KB
NOISE = 512 * KB  # Two runs of one command differ by a few hundred KB.


def peak_memory(*arguments):
    """Runs a command that has to succeed, and returns the most bytes that it had in memory."""
    # This uses GNU time, since a child of Python's would count Python's own memory, which is more.
    run = subprocess.run(
        ["time", "-f", "%M", sys.argv[1], *arguments], capture_output=True, check=True
    )
    return int(run.stderr.split()[-1]) * KB


def stage(folder, size):
    with open(f"{folder}/profile", "wb") as profile:
        profile.truncate(size)
    return peak_memory(f"{folder}/dev", "stage", f"{folder}/profile", "--boots", "1")


def boot_locked_out(folder):
    lock = os.open(f"{folder}/dev", os.O_RDONLY)
    fcntl.flock(lock, fcntl.LOCK_SH)
    peak = peak_memory(f"{folder}/dev", "boot")
    os.close(lock)
    return peak


def measure(confirmed_size, trial_size):
    with tempfile.TemporaryDirectory() as folder:
        stage(folder, confirmed_size)
        peak_memory(f"{folder}/dev", "boot")
        peak_memory(f"{folder}/dev", "confirm", "1")
        staging = stage(folder, trial_size)
        locked_out = boot_locked_out(folder)

        # The first boot starts the trial, the second ends it, and the third finds it expired.
        return staging, max(locked_out, *(peak_memory(f"{folder}/dev", "boot") for _ in range(3)))


def measure_damaged(command):
    with tempfile.TemporaryDirectory() as folder:
        stage(folder, SIZES[-1])
        peak_memory(f"{folder}/dev", "boot")
        peak_memory(f"{folder}/dev", "confirm", "1")
        staging = stage(folder, SIZES[-1])
        os.truncate(f"{folder}/dev/slot-b", DAMAGED_SIZE)
        return staging, peak_memory(f"{folder}/dev", *command.format(folder=folder).split())


has_failed = False
for confirmed_size, trial_size in itertools.product(SIZES, SIZES):
    staging, booting = measure(confirmed_size, trial_size)
    fits = booting <= staging + NOISE
    has_failed |= not fits
    print(
        f"{'ok  ' if fits else 'FAIL'} {trial_size // KB} KB on trial beside {confirmed_size // KB}"
        f" KB: staged in {staging // KB} KB, booted in {booting // KB} KB"
    )

for command in ["boot", "status", "show 1", "confirm 1", "stage {folder}/profile", "erase b"]:
    staging, peak = measure_damaged(command)
    fits = peak <= staging + NOISE
    has_failed |= not fits
    print(f"{'ok  ' if fits else 'FAIL'} {command.split()[0]} beside damage: {peak // KB} KB")

sys.exit(has_failed)

#!/usr/bin/env python3
"""Checks that a matrix with a great many tiles doesn't make each operation slow.

In tiles of one number, nearly all of a run's time is bookkeeping. Times are the processor's, and
are only compared with each other, so the machine's speed and load hardly matter.
"""
import os
import re
import resource
import subprocess

PROGRAM = os.environ["PROGRAM"]
BYTES_PER_HELD_TILE = 522


def seconds_used():
    usage = resource.getrusage(resource.RUSAGE_CHILDREN)
    return usage.ru_utime + usage.ru_stime


def least_memory(path):
    refusal = subprocess.run([PROGRAM, "factor", path, "--memory", "1"], capture_output=True)
    return 1024 * int(re.search(rb"--memory (\d+)K", refusal.stderr)[1])


def microseconds_per_operation(rows, spare_tiles):
    table = "\n".join(",".join("1" if i == j else "0.5" for j in range(rows)) for i in range(rows))
    subprocess.run([PROGRAM, "import", "-", "m", "--tile", "1"], input=table, text=True, check=True)
    memory = least_memory("m") + spare_tiles * BYTES_PER_HELD_TILE
    start = seconds_used()
    subprocess.run([PROGRAM, "factor", "m", "--memory", str(memory)], check=True)
    seconds = seconds_used() - start
    os.remove("m")
    return seconds * 1e6 / (rows * (rows + 1) * (rows + 2) // 6)


# Whether memory holds a few tiles, a third of them or all, 16 times the tiles are about as quick.
growths = []
for spare_of_few, spare_of_many in [(100, 100), (400, 6400), (2000, 32000)]:
    few = microseconds_per_operation(50, spare_of_few)
    many = microseconds_per_operation(200, spare_of_many)
    print(f"room for {spare_of_many}: {few:.1f} microseconds an operation became {many:.1f}")
    growths.append(many / few)
assert max(growths) < 2

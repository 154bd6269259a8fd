#!/usr/bin/env python3
"""Checks that a matrix with a great many tiles doesn't make each operation slow.

In tiles of one number, nearly all of a run's time is bookkeeping. Times are the processor's, and
are only compared with each other, so the machine's speed and load hardly matter.
"""
import os
import resource
import subprocess

PROGRAM = os.environ["PROGRAM"]


def seconds_used():
    usage = resource.getrusage(resource.RUSAGE_CHILDREN)
    return usage.ru_utime + usage.ru_stime


def microseconds_per_operation(rows):
    table = "\n".join(",".join("1" if i == j else "0.5" for j in range(rows)) for i in range(rows))
    subprocess.run([PROGRAM, "import", "-", "m", "--tile", "1"], input=table, text=True, check=True)
    start = seconds_used()
    subprocess.run([PROGRAM, "factor", "m"], check=True)
    seconds = seconds_used() - start
    os.remove("m")
    return seconds * 1e6 / (rows * (rows + 1) * (rows + 2) // 6)


few, many = microseconds_per_operation(50), microseconds_per_operation(200)
print(f"{few:.1f} microseconds an operation, and with 16 times the tiles, {many:.1f}")
assert many < 2 * few

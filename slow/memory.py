#!/usr/bin/env python3
"""Measures the built program's peak memory against its allowance. It needs GNU time.

The figures depend on the machine, so run it by hand, in an empty folder, with PROGRAM set.
"""
import os
import random
import subprocess
import sys
from subprocess import DEVNULL, PIPE

sys.path.append(os.path.join(os.path.dirname(__file__), "..", "test"))
from tables import import_decaying_table

PROGRAM = os.environ["PROGRAM"]
KB_FOR_PROGRAM = 3 * 1024


def make_factor(rows, side):
    import_decaying_table("m", rows, 0.99, side)
    subprocess.run([PROGRAM, "factor", "m", "--memory", "1G"], stdout=DEVNULL, check=True)


def peak_kb(command, allowance_kb):
    timed = ["time", "-f", "%M", PROGRAM, command, "m", "v.csv", "--memory", f"{allowance_kb}K"]
    return int(subprocess.run(timed, stdout=DEVNULL, stderr=PIPE, check=True).stderr)


def keeps_to(allowance_kb, rows, side, vectors):
    make_factor(rows, side)
    with open("v.csv", "w") as file:
        file.writelines(["1," * (rows - 1) + "1\n"] * vectors)
    over = max(peak_kb(command, allowance_kb) for command in ["multiply", "solve"]) - allowance_kb
    print(f"{rows} rows, tile {side}, {vectors} vectors: {allowance_kb}K {over:+}K", flush=True)
    os.remove("m")
    os.remove("v.csv")
    return over <= KB_FOR_PROGRAM


def drawn_case(chance):
    """The allowance is from about the least that will do to 128M more, and is filled thrice."""
    rows = round(2 ** chance.uniform(0, 11))
    side = min(rows, max(1 + rows // 60, round(2 ** chance.uniform(0, 11))))
    allowance_kb = (31 * side * side + 10 * rows) // 1024 + 128 + round(2 ** chance.uniform(0, 17))
    spare_kb = allowance_kb - 30 * side * side // 1024
    return allowance_kb, rows, side, 3 + 3 * spare_kb * 1024 // (8 * (rows + 2 * side) + 128)


chance = random.Random(1)
cases = [(128 << 10, 50, 256, 1_000_000), (1 << 20, 1281, 32, 200_000)]
cases += [drawn_case(chance) for _ in range(150)]
assert all([keeps_to(*case) for case in cases])

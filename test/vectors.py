#!/usr/bin/env python3
"""Multiplies and solves more vectors than the allowance holds, with the built program.

The table's correlation between rows i and j is DECAY ** |i - j|, so each answer has a formula.
To try another size by hand, set PROGRAM, and pass the number of rows. At 10,000, the allowance is
the default one.
"""
import math
import os
import random
import subprocess
import sys
from subprocess import PIPE

from tables import import_decaying_table

PROGRAM = os.environ["PROGRAM"]
ROWS = int(sys.argv[1]) if len(sys.argv) > 1 else 2000
MEMORY = str((64 << 20) * ROWS // 10_000)
VECTORS = 1000
DECAY = 0.9


def make_factor(path, side):
    import_decaying_table(path, ROWS, DECAY, side)
    subprocess.run([PROGRAM, "factor", path], check=True)
    os.chmod(path, 0o444)


def multiplied(vector):
    answer = vector[:1]
    for number in vector[1:]:
        answer.append(DECAY * answer[-1] + math.sqrt(1 - DECAY**2) * number)
    return answer


def solved(vector):
    """The table's inverse has just three diagonals."""
    padded = [DECAY * vector[0], *vector, DECAY * vector[-1]]
    return [
        ((1 + DECAY**2) * number - DECAY * (before + after)) / (1 - DECAY**2)
        for before, number, after in zip(padded, padded[1:], padded[2:])
    ]


def expect_near(lines, formula):
    assert len(lines) == VECTORS
    for at in [*range(0, VECTORS, 37), VECTORS - 1]:
        found = [float(cell) for cell in lines[at].split(",")]
        expected = formula([float(cell) for cell in draws[at].split(",")])
        assert len(found) == ROWS and all(abs(x - y) < 1e-10 for x, y in zip(found, expected)), at


def bytes_read():
    """This includes the children that have ended."""
    with open("/proc/self/io") as counts:
        return int(counts.readline().split()[1])


chance = random.Random(1)
draws = [",".join(repr(chance.random() - 0.5) for _ in range(ROWS)) for _ in range(VECTORS)]
with open("draws.csv", "w") as file:
    file.write("\n".join(draws))
make_factor("m", 256)
make_factor("other_tiles", 100)

for command, formula, most_readings in [("multiply", multiplied, 6), ("solve", solved, 12)]:
    before = bytes_read()
    output = subprocess.check_output([PROGRAM, command, "m", "draws.csv", "--memory", MEMORY])
    from_matrix = bytes_read() - before - os.path.getsize("draws.csv") - len(output)
    readings = from_matrix / os.path.getsize("m")
    print(f"{command} read the factor {readings:.1f} times")
    assert readings <= most_readings
    lines = output.decode().splitlines()
    expect_near(lines, formula)

    # An auditor reruns a few, in another order, with other tiles and memory, on one core.
    chosen = [VECTORS - 1, 0, 617]
    rerun = subprocess.check_output(
        [PROGRAM, command, "other_tiles", "-", "--memory", "1M"],
        input="\n".join(draws[at] for at in chosen),
        text=True,
        env={**os.environ, "STET_CORES": "1"},
    )
    assert rerun.splitlines() == [lines[at] for at in chosen]

with subprocess.Popen([PROGRAM, "multiply", "m", "draws.csv"], stdout=PIPE) as first:
    piped = subprocess.check_output([PROGRAM, "solve", "m", "-"], stdin=first.stdout, text=True)
assert first.returncode == 0
expect_near(piped.splitlines(), lambda vector: solved(multiplied(vector)))

# A line that never ends is refused, and not gathered up.
endless = subprocess.run([PROGRAM, "solve", "m", "/dev/zero"], capture_output=True, timeout=60)
assert endless.returncode == 2 and b"vector 1" in endless.stderr, endless
assert sorted(os.listdir()) == ["draws.csv", "m", "other_tiles"]

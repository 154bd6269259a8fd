#!/usr/bin/env python3
"""Factors a table many times the memory allowance with the built program, killing it on the way.

The table's correlation between rows i and j is DECAY ** |i - j|, whose factor has a formula.
To try another size by hand, set PROGRAM, and pass the number of rows.
"""
import filecmp
import math
import os
import random
import shutil
import subprocess
import sys
import time

from tables import import_decaying_table

PROGRAM = os.environ["PROGRAM"]
ROWS = int(sys.argv[1]) if len(sys.argv) > 1 else 4000
DECAY = 0.999


def factor_undisturbed(path):
    """Also watches the file, which may only grow by the undo log's eighth."""
    size = os.path.getsize(path)
    with subprocess.Popen([PROGRAM, "factor", path]) as run:
        while run.poll() is None:
            assert os.path.getsize(path) <= size + size // 8
            time.sleep(0.002)
    assert run.returncode == 0 and os.path.getsize(path) == size


def factor_with_kills(path):
    """Kills each run soon after it has saved some tiles, and returns the number of kills."""
    chance = random.Random(1)
    kills = 0
    while True:
        memory = chance.choice(["4M", "8M", "1G"])
        command = [PROGRAM, "factor", path, "--trace", "--memory", memory]
        environment = {**os.environ, "STET_CORES": chance.choice(["1", "4"])}
        with subprocess.Popen(command, stdout=subprocess.PIPE, text=True, env=environment) as run:
            saves_left = chance.randint(1, 1 + (ROWS // 1000) ** 2)
            for line in run.stdout:
                saves_left -= line.startswith("save")
                if saves_left == 0:
                    time.sleep(chance.random() / 100)
                    run.kill()
                    break
        if run.returncode == 0:
            return kills
        assert run.returncode == -9
        kills += 1


def expected(row, column):
    if column > row:
        return 0
    return DECAY ** (row - column) * (math.sqrt(1 - DECAY * DECAY) if column > 0 else 1)


def check_factor(path):
    with subprocess.Popen([PROGRAM, "export", path], stdout=subprocess.PIPE, text=True) as run:
        for row, line in enumerate(run.stdout):
            if row % 37 == 0 or row == ROWS - 1:
                numbers = [float(cell) for cell in line.split(",")]
                assert len(numbers) == ROWS
                assert all(abs(x - expected(row, at)) < 1e-11 for at, x in enumerate(numbers)), row
    assert run.returncode == 0 and row == ROWS - 1


import_decaying_table("undisturbed", ROWS, DECAY)
shutil.copy("undisturbed", "killed")
factor_undisturbed("undisturbed")
kills = factor_with_kills("killed")
print(kills, "kills")
assert kills > 0
assert filecmp.cmp("undisturbed", "killed", shallow=False)
check_factor("killed")

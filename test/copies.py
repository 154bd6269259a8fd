#!/usr/bin/env python3
"""Copies one table's file over another's with the real cp, while the built program factors it."""
import os
import shutil
import subprocess
from subprocess import PIPE

from tables import import_decaying_table

PROGRAM = os.environ["PROGRAM"]
ROWS = 1500
TRIES = 20
FACTOR = [PROGRAM, "factor", "--memory", "1M"]


def contents(path):
    with open(path, "rb") as file:
        return file.read()


def factor_of(path):
    shutil.copy(path, "undisturbed")
    subprocess.run([*FACTOR, "undisturbed"], check=True)
    return contents("undisturbed")


import_decaying_table("a", ROWS, 0.99, side=32)
import_decaying_table("b", ROWS, 0.9, side=32)
factor_of_b = factor_of("b")
for attempt in range(TRIES):
    shutil.copy("a", "m")
    command = [*FACTOR, "m", "--trace"]
    with subprocess.Popen(command, stdout=PIPE, stderr=PIPE, text=True) as run:
        # The rest of the trace doesn't fit in the pipe, so the run can't end before the copy does.
        for _ in range(1 + 300 * attempt):
            run.stdout.readline()
        subprocess.run(["cp", "b", "m"], check=True)
        _, message = run.communicate()
    assert run.returncode == 4 and "damaged" in message, (run.returncode, message)

    # The copy is whole, unless the run was just then writing.
    resumed = subprocess.run([*FACTOR, "m"], capture_output=True, text=True)
    if resumed.returncode == 0:
        assert contents("m") == factor_of_b
    else:
        assert resumed.returncode == 4 and "damaged" in resumed.stderr, resumed

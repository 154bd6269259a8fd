#!/usr/bin/env python3
"""Factors a table that needs --ridge with the built program, killing it on the way.

The correlation between rows i and j is cos(i - j), as if from just two observations.
To try another size by hand, set PROGRAM, and pass the number of rows.
"""
import filecmp
import hashlib
import math
import os
import shutil
import subprocess
import sys
from subprocess import PIPE

from tables import import_table

PROGRAM = os.environ["PROGRAM"]
ROWS = int(sys.argv[1]) if len(sys.argv) > 1 else 2000
AMOUNT = "1e-8"


def import_cosines(path, diagonal):
    import_table(path, ROWS, lambda distance: math.cos(distance) if distance else diagonal)


def factor(path, *options):
    return subprocess.run([PROGRAM, "factor", path, *options]).returncode


def kill_after_a_save(path, *options):
    command = [PROGRAM, "factor", path, "--trace", "--memory", "4M", *options]
    with subprocess.Popen(command, stdout=PIPE, text=True) as run:
        assert any(line.startswith("save") for line in run.stdout)
        run.kill()


def digest_of_export(path):
    digest = hashlib.sha256()
    with subprocess.Popen([PROGRAM, "export", path], stdout=PIPE) as run:
        for line in run.stdout:
            digest.update(line)
    assert run.returncode == 0
    return digest.digest()


import_cosines("undisturbed", 1.0)
import_cosines("sums", 1.0 + float(AMOUNT))
for path in ["plain", "killed"]:
    shutil.copy("undisturbed", path)

# The table has no factor of its own, and once that's been found, it's too late for an amount.
assert factor("plain") == 1
assert factor("plain", "--ridge", AMOUNT) == 2

assert factor("undisturbed", "--ridge", AMOUNT) == 0
assert factor("sums") == 0
assert digest_of_export("undisturbed") == digest_of_export("sums")

kill_after_a_save("killed", "--ridge", AMOUNT)
assert factor("killed", "--ridge", "1e-7") == 2
assert factor("killed") == 2
assert factor("killed", "--ridge", AMOUNT) == 0
assert filecmp.cmp("undisturbed", "killed", shallow=False)

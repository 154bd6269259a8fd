#!/usr/bin/env python3
"""Removes, replaces and moves a file while the built program factors it."""
import filecmp
import os
import shutil
import subprocess
from subprocess import PIPE

from tables import import_decaying_table

PROGRAM = os.environ["PROGRAM"]
ROWS = 640
LOST = "cholesky: the file was removed or replaced during the run, so the work is lost\n"


def factor_during(change, lines_before):
    shutil.copy("imported", "w")
    command = [PROGRAM, "factor", "w", "--memory", "1M", "--trace"]
    with subprocess.Popen(command, stdout=PIPE, stderr=PIPE, text=True) as run:
        # The rest of the trace doesn't fit in the pipe, so the run can't end before the change.
        for _ in range(lines_before):
            run.stdout.readline()
        change()
        _, message = run.communicate()
    return run.returncode, message


def is_same(first, second):
    filecmp.clear_cache()
    return filecmp.cmp(first, second, shallow=False)


def link_and_remove():
    os.link("w", "linked")
    os.remove("w")


import_decaying_table("imported", ROWS, 0.9, side=16)
shutil.copy("imported", "factored")
subprocess.run([PROGRAM, "factor", "factored"], check=True)

for lines in range(1, 4000, 200):
    shutil.copy("imported", "other")
    result = factor_during(lambda: os.rename("other", "w"), lines)
    assert result == (3, LOST) and is_same("w", "imported"), result
    result = factor_during(lambda: os.remove("w"), lines)
    assert result == (3, LOST) and not os.path.exists("w"), result

assert factor_during(lambda: os.rename("w", "moved"), 100) == (0, "")
assert factor_during(link_and_remove, 100) == (0, "")
assert is_same("moved", "factored") and is_same("linked", "factored")

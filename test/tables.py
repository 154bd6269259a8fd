"""Imports large tables for the scripts in test/ and slow/, a row at a time."""
import os
import subprocess
from subprocess import DEVNULL, PIPE


def import_table(path, rows, cell_at, side=None):
    """Imports the table whose cell in row i and column j is cell_at(|i - j|)."""
    cells = [repr(cell_at(abs(distance))) for distance in range(1 - rows, rows)]
    command = [os.environ["PROGRAM"], "import", "-", path]
    if side is not None:
        command += ["--tile", str(side)]
    with subprocess.Popen(command, stdin=PIPE, stdout=DEVNULL, text=True) as run:
        for row in range(rows):
            run.stdin.write(",".join(cells[rows - 1 - row:][:rows]) + "\n")
    assert run.returncode == 0


def import_decaying_table(path, rows, decay, side=None):
    """The correlation between rows i and j is decay ** |i - j|, so the factor has a formula."""
    import_table(path, rows, lambda distance: decay**distance, side)

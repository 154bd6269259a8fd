#!/usr/bin/env python3
"""Checks that no command waits for a matrix file that's a stream, though a CSV may be one."""
import os
import subprocess

PROGRAM = os.environ["PROGRAM"]


def run(*arguments):
    return subprocess.run([PROGRAM, *arguments], capture_output=True, text=True, timeout=20)


def expect_refused(path, exit_code, message):
    for command, *csv in [["factor"], ["status"], ["export"], ["multiply", "-"], ["solve", "-"]]:
        result = run(command, path, *csv)
        assert (result.returncode, result.stdout) == (exit_code, ""), result
        assert message in result.stderr, result


os.mkfifo("pipe")
os.symlink("pipe", "link")
for name in ["pipe", "link"]:
    expect_refused(name, 3, "it's a pipe")

silent_writer = os.open("pipe", os.O_RDWR)
expect_refused("pipe", 3, "it's a pipe")
os.close(silent_writer)

_, terminal = os.openpty()
expect_refused(os.ttyname(terminal), 3, "invalid")
expect_refused(os.devnull, 4, "it isn't a matrix file")

with subprocess.Popen(["timeout", "20", "sh", "-c", r"printf '4,2\n2,10' > pipe"]):
    assert run("import", "pipe", "m").stdout == "imported 2 by 2, in tiles of 2 by 2\n"

assert run("factor", "m").returncode == 0
with subprocess.Popen(["timeout", "20", "sh", "-c", "printf 6,12 > pipe"]):
    assert run("solve", "m", "pipe").stdout == "1,1\n"

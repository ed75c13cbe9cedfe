#!/usr/bin/env python3
"""Sends the built program's output everywhere that it can go, and checks that the input survives.

A simulated machine can't redirect standard output, so this has to be a script.
"""
import itertools
import os
import pty
import socket
import subprocess
import tempfile
import tty
from pathlib import Path

from program import QUIET_SUCCESS, printed, refusal, run

GOOD = b"id,region\n1,north\n2,south\n"
SAMPLE = ["-n2", "-bregion"]
PLAN = SAMPLE + ["--plan"]
INPUT = Path("in")

INPUT.write_bytes(GOOD)
os.symlink("in", "soft")
os.link("in", "hard")
os.symlink(".", "here")
NAMES = ["in", "soft", "hard", "here/soft", INPUT.absolute()]


def run_into(stdout, name, options):
    """No run may change the input."""
    before = INPUT.read_bytes()
    with open(INPUT, "rb") as stdin:
        result = run(name, "-s1", *options, stdin=stdin, stdout=stdout)
    assert INPUT.read_bytes() == before, f"{name} with {options} wrote into its input"
    return result


# The input is refused under any two names, and opened as by `>>`, `1<>` or `>`. That comes before
# any warning, or any complaint about the request or the file.
REFUSAL = refusal(2, "standard output is the input file")
for name, target, mode, (text, options) in itertools.product(
    NAMES + ["/dev/stdin"],
    NAMES,
    ["ab", "r+b", "wb"],
    [
        (GOOD, SAMPLE),
        (GOOD, PLAN),
        (GOOD, ["-n1", "-bregion", "-v"]),
        (GOOD, ["-n3"]),
        (GOOD, ["-n1", "-bgrant"]),
        (GOOD + b"3\n", SAMPLE),
        (b'"id\n', PLAN),
    ],
):
    INPUT.write_bytes(text)
    with open(target, mode) as stdout:
        assert run_into(stdout, name, options) == REFUSAL, (name, target, mode, text, options)

INPUT.write_bytes(GOOD)
for options in [SAMPLE, PLAN]:
    expected = printed("in", "-s1", *options)

    # The link that was opened may be gone by now.
    os.link("in", "gone")
    with open("gone", "ab") as stdout:
        os.remove("gone")
        assert run_into(stdout, "in", options) == REFUSAL, options

    # With --out, only that has to be another file.
    with open(INPUT, "ab") as stdout:
        for out in NAMES + ["/dev/stdout", "/dev/fd/1"]:
            result = run_into(stdout, "in", options + ["-o", out])
            assert result == refusal(2, "--out is the input file"), (options, out)
        assert run_into(stdout, "in", options + ["-o", "out"]) == QUIET_SUCCESS, options
        assert Path("out").read_bytes() == expected, options

    # Any other file is printed to, even a copy of the input or one with no name.
    for stdout in [open("copy", "w+b"), tempfile.TemporaryFile()]:
        with stdout:
            stdout.write(GOOD)
            stdout.flush()
            assert run_into(stdout, "in", options) == QUIET_SUCCESS, options
            stdout.seek(0)
            assert stdout.read() == GOOD + expected, options

    # So are a pipe, a socket, a terminal and a device.
    terminal = pty.openpty()
    tty.setraw(terminal[1])
    for reader, writer in [os.pipe(), [end.detach() for end in socket.socketpair()], terminal]:
        assert run_into(writer, "in", options) == QUIET_SUCCESS, options
        with open(reader, "rb") as received:
            assert received.read(len(expected)) == expected, options
        os.close(writer)
    assert run_into(subprocess.DEVNULL, "in", options) == QUIET_SUCCESS, options

# Standard input can lead to an unfinished save, and so can a name that isn't UTF-8.
UNFINISHED = refusal(2, "the input looks like an unfinished save, so rename it first")
for leftover, destination in itertools.product(
    [b".sample.csv.eca9e6b77ba866c5.saving~", b".\xff.saving~"],
    ["--out=sample.csv", "--out-dir=."],
):
    with open(leftover, "w+b", buffering=0) as stdin:
        stdin.write(GOOD)

        def save(name):
            return run(name, "-s1", *SAMPLE, destination, stdin=stdin)

        assert save(leftover) == save("/dev/stdin") == UNFINISHED, (leftover, destination)

        # Once it has no name, there's nothing for a save to delete.
        os.remove(leftover)
        assert save("/dev/stdin") == QUIET_SUCCESS, (leftover, destination)

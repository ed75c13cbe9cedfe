#!/usr/bin/env python3
"""Tries the built program on a plain request, and on a pipe, a folder and a full device."""
import os
from pathlib import Path

from program import printed, run

Path("in").write_bytes(b"id,region\n1,north\n2,south\n")
output = printed("in", "-n", "2", "-s", "1", "-b", "region")
rows = [line.split(b",") for line in output.splitlines()]
kept = [b",".join([row[0], *row[4:6]]) for row in rows]
assert kept == [b"pick,id,region", b"sample,1,north", b"sample,2,south"], rows
assert b"usage" in printed("--help")

os.mkfifo("pipe")
os.mkdir("folder")
for arguments, complaint in [
    (["pipe"], "a pipe, a socket or a device"),
    (["folder"], "a folder"),
    (["in", "-o", "/dev/full"], "/dev/full"),
]:
    result = run(*arguments, "-n", "1", "-s", "1")
    assert result.code == 3 and complaint in result.messages, (arguments, result)

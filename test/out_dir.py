#!/usr/bin/env python3
"""Tries the built program's --out-dir on real links and pipes, under its limits in package.stet."""
import fcntl
import itertools
import os
import shutil
import time
from pathlib import Path

from program import QUIET_SUCCESS, finish, printed, refusal, run, start

TEXT = b"id,region\n1,north\n2,south\n"
OPTIONS = ["-n2", "-s1", "-bregion"]
INPUT, AUDIT = Path("in"), Path("audit")
SAMPLE, PLAN = AUDIT / "sample.csv", AUDIT / "plan.csv"


def save(name=INPUT, folder=AUDIT, options=OPTIONS):
    """A run prints nothing, and spares other files."""
    others = {path: path.read_bytes() for path in [INPUT, AUDIT / "notes.txt"]}
    words = [name, *options, "--out-dir", folder]
    result = run(*words)
    assert result.output == b"" and all(path.read_bytes() == others[path] for path in others), words
    return result


def reset():
    shutil.rmtree(AUDIT, ignore_errors=True)
    AUDIT.mkdir()
    for path in [SAMPLE, PLAN, AUDIT / "notes.txt"]:
        path.write_bytes(b"old\n")


def other_of(path):
    return PLAN if path == SAMPLE else SAMPLE


INPUT.write_bytes(TEXT)
os.symlink(AUDIT, "shortcut")
expected = {SAMPLE: printed(INPUT, *OPTIONS), PLAN: printed(INPUT, *OPTIONS, "--plan")}


def are_both_saved():
    return all(path.read_bytes() == text for path, text in expected.items())


# The folder can have any name, and the input can be a link in it that leads elsewhere.
for name, folder in itertools.product([INPUT, "audit/in"], [AUDIT, "shortcut", AUDIT.absolute()]):
    reset()
    os.symlink("../in", "audit/in")
    assert save(name, folder) == QUIET_SUCCESS and are_both_saved(), (name, folder)

# A link in the folder can also be on the way to the input, or to the folder itself.
os.symlink("audit/up/in", "back")
for name, folder in itertools.product(["audit/up/in", "back"], ["audit/.", "audit/up/audit"]):
    reset()
    os.symlink("..", "audit/up")
    assert save(name, folder) == QUIET_SUCCESS and are_both_saved(), (name, folder)


def launch(options):
    return start(INPUT, *options, "--out-dir", AUDIT)


# A run saves nothing while the folder is locked, and carries on once it isn't.
reset()
holder = os.open(AUDIT, os.O_RDONLY)
fcntl.flock(holder, fcntl.LOCK_EX)
waiting = launch(OPTIONS)
time.sleep(0.5)
assert waiting.poll() is None and SAMPLE.read_bytes() == PLAN.read_bytes() == b"old\n"
os.close(holder)
assert finish(waiting) == QUIET_SUCCESS and are_both_saved()

# Runs that start together leave the files of one of them, and no others.
rivals = [[f"-n{size}", "-s1"] for size in range(3)]
pairs = [(printed(INPUT, *options), printed(INPUT, *options, "--plan")) for options in rivals]
for _ in range(100):
    assert all(finish(process).code == 0 for process in list(map(launch, rivals)))
    assert (SAMPLE.read_bytes(), PLAN.read_bytes()) in pairs
    assert sorted(os.listdir(AUDIT)) == ["notes.txt", "plan.csv", "sample.csv"]

# Two hard links to one file become two files. The runtime remarks on that, but only in the
# development build that `stet test --scripts` makes without --thorough.
RUNTIME_NOTE = (
    "A saved file had other names (hard links), which still have the old contents."
    " (said once an hour)\n"
)
reset()
PLAN.unlink()
os.link(SAMPLE, PLAN)
result = save()
assert result.code == 0 and result.messages in ["", RUNTIME_NOTE] and are_both_saved(), result

# Neither file may be the input, by any link.
for path, link in itertools.product([SAMPLE, PLAN], [os.link, os.symlink]):
    reset()
    path.unlink()
    link(INPUT.absolute(), path)
    assert save() == refusal(2, f"{path.name} in --out-dir is the input file"), (path, link)
    assert other_of(path).read_bytes() == b"old\n", (path, link)

# Standard output isn't used, so it may be the input.
reset()
with open(INPUT, "ab") as stdout:
    assert run(INPUT, *OPTIONS, "--out-dir", AUDIT, stdout=stdout) == QUIET_SUCCESS
assert INPUT.read_bytes() == TEXT and are_both_saved()

# If either name isn't a plain file's, a run leaves both alone, and writes nothing through it.
for path in [SAMPLE, PLAN]:
    targets = [other_of(path).name, "notes.txt", "missing", "../missing", "/dev/null", "/dev/stdout"]
    obstacles = [(os.mkdir, "folder"), (os.mkfifo, "pipe")]
    obstacles += [(lambda at, to=to: os.symlink(to, at), "link") for to in targets]
    for number, (make, kind) in enumerate(obstacles):
        reset()
        path.unlink()
        make(path)
        code, _, message = save()
        assert code == 3 and f'"{path}"' in message and kind in message, (path, number, message)
        assert other_of(path).read_bytes() == b"old\n", (path, number)
        assert sorted(os.listdir(AUDIT)) == ["notes.txt", "plan.csv", "sample.csv"], (path, number)
        assert not os.path.exists("missing"), (path, number)


def bytes_read():
    """Returns how much this script and its finished children have read, where Linux says."""
    counts = Path("/proc/self/io")
    return int(counts.read_text().split()[1]) if counts.exists() else 0


# The plan costs no reading, and is the same even if the sample takes more passes.
LARGE = Path("large")
LARGE.write_text("id,region\n" + "".join(f"{i},{i * i % 40_009}\n" for i in range(1_000_000)))
for more in [["--minimum=2"], ["--margin=0"]]:
    options = ["-n100000", "-s1", "-bregion", *more]
    reset()
    before = bytes_read()
    printed(LARGE, *options, "--out=alone")
    between = bytes_read()
    assert save(LARGE, options=options) == QUIET_SUCCESS, more
    extra = (bytes_read() - between) - (between - before)
    assert extra < LARGE.stat().st_size / 100, (more, extra)
    assert SAMPLE.read_bytes() == printed(LARGE, *options), more
    assert PLAN.read_bytes() == printed(LARGE, *options, "--plan"), more

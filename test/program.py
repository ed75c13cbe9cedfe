"""Starts the built program for the scripts beside it. This has no #!, so it isn't run as one."""
import os
import subprocess
from typing import NamedTuple

TIME_LIMIT = 60  # seconds for one run


class Result(NamedTuple):
    code: int
    output: bytes  # empty if standard output was sent elsewhere
    messages: str


QUIET_SUCCESS = Result(0, b"", "")


def refusal(code, message):
    return Result(code, b"", f"evensample: {message}\n")


def start(*arguments, stdin=None, stdout=subprocess.PIPE, cores=None):
    """Starts a run. Its messages are always kept, so that a script only prints what went wrong."""
    environment = os.environ if cores is None else dict(os.environ, STET_CORES=str(cores))
    words = [os.environ["PROGRAM"], *arguments]
    return subprocess.Popen(
        words, stdin=stdin, stdout=stdout, stderr=subprocess.PIPE, env=environment
    )


def finish(process):
    try:
        output, messages = process.communicate(timeout=TIME_LIMIT)
    finally:
        process.kill()
    return Result(process.returncode, output or b"", messages.decode())


def run(*arguments, **options):
    return finish(start(*arguments, **options))


def printed(*arguments, **options):
    """Returns the output of a run that has to succeed."""
    result = run(*arguments, **options)
    assert result.code == 0, (arguments, result.code, result.messages)
    return result.output

"""Starts the built program, $PROGRAM, for the scripts beside this file."""
import contextlib
import os
import subprocess
from subprocess import DEVNULL, PIPE

from fixture import listen, serve

PORT = int(os.environ["PORT"])
BLOCK = 4096


@contextlib.contextmanager
def started(*arguments, stdout=PIPE):
    command = [os.environ["PROGRAM"], *arguments]
    with subprocess.Popen(command, stdin=PIPE, stdout=stdout, stderr=PIPE, text=True) as program:
        try:
            yield program
        finally:
            program.kill()  # A test that fails or times out mustn't leave it running.


def run(*arguments, input=""):
    """Returns the exit code, the output and the errors."""
    with started(*arguments) as program:
        output, errors = program.communicate(input, timeout=60)
    return program.returncode, output, errors


def shift_arguments(reports):
    return ["--fixture", f"127.0.0.1:{PORT}", "--reports", reports]


def run_shift(reports, boards, *options, on_release, stdout=DEVNULL):
    """Runs a shift of these boards on the simulated fixture. Returns the exit code and the errors.

    The fixture calls on_release(program, serial, verdict) before it lets each board go."""
    with (
        listen(PORT) as listener,
        started(*shift_arguments(reports), *options, stdout=stdout) as program,
    ):
        serve(listener, boards, lambda serial, verdict: on_release(program, serial, verdict))
        errors = program.communicate(timeout=60)[1]
    return program.returncode, errors

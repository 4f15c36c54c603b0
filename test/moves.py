#!/usr/bin/env python3
"""Runs the built program, $PROGRAM, while a job moves its reports away as fast as it can."""
import contextlib
import itertools
import multiprocessing
import os
import subprocess
import time
import unittest
from pathlib import Path

from fixture import Board, listen, serve

PORT = int(os.environ["PORT"])


def board(serial, column):
    """Its one key is silent, so both of its files differ from those of a board with another column."""
    return Board(serial, "0" * (column - 1) + "1", cut_off={(1, column)})


def whole_test(tested):
    key = f"R1C{len(tested.layout)}"
    return {
        "report.txt": f"FAIL {tested.serial}: 1 fault\n  open trace: {key} doesn't read when pressed\n",
        "scans.txt": f"idle: nothing\npress {key}: nothing\nidle: nothing\n",
    }


def move(source, target):
    with contextlib.suppress(FileNotFoundError):
        os.rename(source, target)


# A job is called over and over, with the reports folder, the archive and a count of its rounds.


def move_boards(reports, archive, round):
    for name in os.listdir(reports):
        if not name.startswith("."):
            os.mkdir(f"{archive}/{round}-{name}")
            move(f"{reports}/{name}", f"{archive}/{round}-{name}/{name}")


@contextlib.contextmanager
def running(job, reports, archive):
    def work():
        deadline = time.monotonic() + 120
        for round in itertools.count():
            if is_over.value or time.monotonic() > deadline:
                return
            job(str(reports), str(archive), round)

    forks = multiprocessing.get_context("fork")
    is_over = forks.RawValue("b", False)
    worker = forks.Process(target=work)
    worker.start()
    try:
        yield
    finally:
        is_over.value = True
        worker.join()
    assert worker.exitcode == 0


class Moves(unittest.TestCase):
    def setUp(self):
        self.cases = (Path(self._testMethodName, str(number)) for number in itertools.count())

    def shift(self, job, boards):
        """Expects every board to be released. Returns the tests that are filed, here or there."""
        case = next(self.cases)
        reports, archive, released = case / "reports", case / "archive", []
        reports.mkdir(parents=True)
        archive.mkdir()
        command = [os.environ["PROGRAM"], "--fixture", f"127.0.0.1:{PORT}", "--reports", reports]
        with running(job, reports, archive), listen(PORT) as listener, subprocess.Popen(
            command, stdout=subprocess.DEVNULL, stderr=subprocess.PIPE, text=True
        ) as program:
            serve(listener, boards, lambda serial, verdict: released.append(serial))
            errors = program.communicate(timeout=60)[1]
        self.assertEqual((program.returncode, errors, len(released)), (0, "", len(boards)))

        tests = {}
        for top in [reports, archive]:
            for folder in top.glob("**/KB-*/[0-9]*"):
                files = {file.name: file.read_text() for file in folder.iterdir()}
                tests.setdefault(folder.relative_to(top), {}).update(files)
        return list(tests.values())

    def test_a_board_is_retested_while_its_folder_is_moved_away(self):
        boards = [board("KB-1", column) for column in range(1, 201)]
        self.assertCountEqual(self.shift(move_boards, boards), map(whole_test, boards))


unittest.main()

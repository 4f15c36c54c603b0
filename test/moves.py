#!/usr/bin/env python3
"""Runs the built program, $PROGRAM, while a job moves its reports away as fast as it can.

Some of these jobs don't skip the shift's two names. So on an overloaded machine, a file can very rarely
go astray as README.md's Limits describe."""
import contextlib
import itertools
import multiprocessing
import os
import random
import time
import unittest
from pathlib import Path

from fixture import Board
from harness import BLOCK, run_shift


def board(serial, column):
    """Its one key is silent, so both of its files differ from those of a board with another column."""
    return Board(serial, "0" * (column - 1) + "1", cut_off={(1, column)})


def drawn_boards(draw):
    return [board(f"KB-{draw.choice([1, 1, 2, column])}", column) for column in range(1, 151)]


def whole_test(tested):
    key = f"R1C{len(tested.layout)}"
    return {
        "report.txt": f"FAIL {tested.serial}: 1 fault\n  open trace: {key} doesn't read when pressed\n",
        "scans.txt": f"idle: nothing\npress {key}: nothing\nidle: nothing\n",
    }


def move(source, target):
    with contextlib.suppress(FileNotFoundError):
        os.rename(source, target)
        return True


# A job is called over and over, with the reports folder, the archive and a count of its rounds.


def move_boards(reports, archive, round):
    for name in os.listdir(reports):
        if not name.startswith("."):
            os.mkdir(f"{archive}/{round}-{name}")
            move(f"{reports}/{name}", f"{archive}/{round}-{name}/{name}")


def snatch_one_board(reports, archive, round):
    """It doesn't look first, so it takes the folder the moment that it's made."""
    os.mkdir(f"{archive}/{round}")
    for _ in range(1000):
        if move(f"{reports}/KB-1", f"{archive}/{round}/KB-1"):
            return


def move_tests_and_prune(reports, archive, round):
    for name in os.listdir(reports):
        if not name.startswith("."):
            for number in os.listdir(f"{reports}/{name}"):
                os.makedirs(f"{archive}/{round}/{name}", exist_ok=True)
                move(f"{reports}/{name}/{number}", f"{archive}/{round}/{name}/{number}")
            with contextlib.suppress(OSError):
                os.rmdir(f"{reports}/{name}")


def each_file(reports, archive):
    """Gives every file, and the same path in the archive."""
    for folder, _, files in os.walk(reports):
        for name in files:
            os.makedirs(archive + folder.removeprefix(reports), exist_ok=True)
            yield f"{folder}/{name}", f"{archive}{folder.removeprefix(reports)}/{name}"


def move_files(reports, archive, _):
    for source, target in each_file(reports, archive):
        move(source, target)


def move_some_files(reports, archive, _):
    for source, target in each_file(reports, archive):
        if random.random() < 0.2:
            move(source, target)


def move_scans(reports, archive, _):
    for source, target in each_file(reports, archive):
        if source.endswith("scans.txt"):
            move(source, target)


def copy_files_and_delete(reports, archive, _):
    """This is how files move to another disk."""
    for source, target in each_file(reports, archive):
        with contextlib.suppress(FileNotFoundError):
            Path(target).write_bytes(Path(source).read_bytes())
            os.remove(source)


def move_files_and_prune(reports, archive, round):
    move_files(reports, archive, round)
    for folder, _, _ in os.walk(reports, topdown=False):
        if folder != reports:
            with contextlib.suppress(OSError):
                os.rmdir(folder)


def move_all_below_the_top(reports, archive, round):
    """It doesn't spare the names that start with a dot."""
    for name in os.listdir(reports):
        with contextlib.suppress(FileNotFoundError):
            for inner in os.listdir(f"{reports}/{name}"):
                os.makedirs(f"{archive}/{round}/{name}", exist_ok=True)
                move(f"{reports}/{name}/{inner}", f"{archive}/{round}/{name}/{inner}")


@contextlib.contextmanager
def running(job, reports, archive, longest_pause):
    def work():
        deadline = time.monotonic() + 120
        for round in itertools.count():
            if is_over.value or time.monotonic() > deadline:
                return
            job(str(reports), str(archive), round)
            if longest_pause:
                time.sleep(random.uniform(0, longest_pause))

    forks = multiprocessing.get_context("fork")
    is_over = forks.RawValue("b", False)
    worker = forks.Process(target=work)
    worker.start()
    try:
        yield
    finally:
        is_over.value = True
        worker.join()
    assert worker.exitcode == 0


class Moves(unittest.TestCase):
    def setUp(self):
        self.cases = (Path(self._testMethodName, str(number)) for number in itertools.count())

    def run_beside(self, job, boards, longest_pause=0, room_for=1000):
        """Returns the exit code, the errors and how many boards were released."""
        self.case = next(self.cases)
        reports, archive, released = self.case / "reports", self.case / "archive", []
        reports.mkdir(parents=True)
        archive.mkdir()
        limit = ["--max-folder-bytes", str(room_for * 4 * BLOCK)]

        def on_release(_program, serial, _verdict):
            """The next board waits until the job has made room for it."""
            released.append(serial)
            deadline = time.monotonic() + 60
            while len(os.listdir(reports)) >= room_for and time.monotonic() < deadline:
                pass

        with running(job, reports, archive, longest_pause):
            code, errors = run_shift(reports, boards, *limit, on_release=on_release)
        return code, errors, len(released)

    def filed_beside(self, job, boards, longest_pause=0, room_for=1000):
        """Expects every board to be released. Returns the tests that are filed, here or there."""
        self.assertEqual(self.run_beside(job, boards, longest_pause, room_for), (0, "", len(boards)))
        tests = {}
        for top in [self.case / "reports", self.case / "archive"]:
            for folder in top.glob("**/KB-*/[0-9]*"):
                files = {file.name: file.read_text() for file in folder.iterdir()}
                tests.setdefault(folder.relative_to(top), {}).update(files)
        return list(tests.values())

    def test_a_board_is_retested_while_its_folder_is_moved_away(self):
        boards = [board("KB-1", column) for column in range(1, 201)]
        self.assertCountEqual(self.filed_beside(move_boards, boards), map(whole_test, boards))

    def test_each_test_is_filed_once_and_whole_however_boards_are_moved_away(self):
        jobs = [move_boards, snatch_one_board]
        for seed, (job, pause) in enumerate(itertools.product(jobs, [0, 0.003])):
            with self.subTest(job=job.__name__, pause=pause):
                boards = drawn_boards(random.Random(seed))
                self.assertCountEqual(self.filed_beside(job, boards, pause), map(whole_test, boards))

    def test_a_folder_that_seems_full_is_counted_again_while_it_is_emptied(self):
        boards = [board(f"KB-{column}", column) for column in range(1, 501)]
        filed = self.filed_beside(move_boards, boards, longest_pause=0.002, room_for=3)
        self.assertCountEqual(filed, map(whole_test, boards))

    def expect_each_filed(self, job, boards, longest_pause=0):
        filed = self.filed_beside(job, boards, longest_pause)
        self.assertEqual([tested.serial for tested in boards if whole_test(tested) not in filed], [])

    def test_each_board_has_its_report_while_every_file_is_moved_away(self):
        self.expect_each_filed(move_files, [board(f"KB-{column}", column) for column in range(1, 101)])

    def test_each_board_has_its_report_however_files_are_moved_away(self):
        jobs = [move_files, move_some_files, copy_files_and_delete, move_all_below_the_top]
        jobs += [move_tests_and_prune]
        for seed, (job, pause) in enumerate(itertools.product(jobs, [0, 0.003])):
            with self.subTest(job=job.__name__, pause=pause):
                self.expect_each_filed(job, drawn_boards(random.Random(seed)), pause)

    # A retest would start again from 1, and this job would move it on top of the first test.
    def test_each_board_has_its_report_while_emptied_folders_are_removed_too(self):
        boards = [board(f"KB-{column}", column) for column in range(1, 151)]
        self.expect_each_filed(move_files_and_prune, boards)

    def test_the_folder_fills_no_further_than_its_limit_while_files_are_taken(self):
        boards = [board(f"KB-{column % 5}", column) for column in range(1, 101)]
        code, errors, _ = self.run_beside(move_scans, boards, room_for=25)
        self.assertEqual(code, 1)
        self.assertIn("the reports folder is full", errors)
        # Each folder and each of these files takes one block.
        self.assertLessEqual(len(list((self.case / "reports").rglob("*"))), 25 * 4)


unittest.main()

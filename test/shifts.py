#!/usr/bin/env python3
"""Runs the built program, $PROGRAM, against the simulated fixture, and looks at the real files."""
import math
import os
import random
import resource
import signal
import unittest
from pathlib import Path
from subprocess import DEVNULL

from fixture import SAMPLES, Board, listen
from harness import BLOCK, PORT, run, run_shift, shift_arguments, started

CUT_NOTICE = "[CUT: the rest didn't fit within the size limit]\n"

# A shift that says this got as far as calling the fixture.
UNREACHED = "matrix-short-finder: can't reach the fixture: connection refused\n"

# All that a killed shift can leave, and the type that contents() gives it.
HALF_WRITTEN = {
    ".incoming": type(None),
    ".incoming/scans.txt": bytes,
    ".incoming/report.txt": bytes,
    ".incoming-board": type(None),
    ".incoming-board/1": type(None),
    ".incoming-board/1/scans.txt": bytes,
    ".incoming-board/1/report.txt": bytes,
}


def square(size):
    return "/".join(["1" * size] * size)


def shorted(serial, size):
    """A square board whose rows are all joined, and so are its columns."""
    lines = set(range(1, size + 1))
    return Board(serial, square(size), joined_rows=lines, joined_columns=lines)


def write_map(path, size, optional=()):
    """Maps a square board, whose rows are fed from the right and whose columns from the top."""
    lines = range(1, size + 1)
    Path(path).write_text(
        "".join(f"row {r}: {' '.join(f'K{r}.{c}' for c in reversed(lines))}\n" for r in lines)
        + "".join(f"column {c}: {' '.join(f'K{r}.{c}' for r in lines)}\n" for c in lines)
        + "".join(f"optional: K{r}.{c}\n" for r, c in optional)
    )
    return path


def explain(board_map, scans, *options):
    return run("--map", board_map, "--explain", scans, *options)


def space_taken(folder):
    return sum(
        BLOCK if path.is_dir() else math.ceil(path.stat().st_size / BLOCK) * BLOCK
        for path in folder.rglob("*")
    )


def contents(folder):
    """All that's in a folder: a file's bytes, a link's target, or None for a folder."""
    return {
        str(path.relative_to(folder)):
            path.readlink() if path.is_symlink() else None if path.is_dir() else path.read_bytes()
        for path in folder.rglob("*")
    }


def plant(draw, path, depth):
    """Puts a drawn file, link or tree at path, with names like those that a shift uses."""
    match draw.choice(["file", "link"] + ["folder"] * 3 * depth):
        case "file":
            path.write_text("mine")
        case "link":
            path.symlink_to(draw.choice(["gone", "..", "../OLD/1", "../OLD/1/report.txt"]))
        case "folder":
            path.mkdir()
            for name in draw.sample(["scans.txt", "report.txt", "1", "\udcfc"], draw.randrange(3)):
                plant(draw, path / name, depth - 1)


def descendants(pid):
    for child in Path(f"/proc/{pid}/task/{pid}/children").read_text().split():
        yield int(child)
        yield from descendants(child)


class Station:
    """Runs shifts that file in one folder. The program is given `path`, if that's another way there."""

    def __init__(self, reports="reports", path=None):
        self.reports = Path(reports)
        self.path = path or self.reports
        self.released = []  # Each board's verdict, and its report as it was on the disk just then.
        self.pid = None  # The program's, from a shift's first release on.

    def shift(self, boards, *options, at_release=lambda: None, stdout=DEVNULL):
        """Returns the exit code and the errors."""

        def on_release(program, serial, verdict):
            latest = max((self.reports / serial).glob("[0-9]*"), key=lambda test: int(test.name))
            self.released.append((verdict, (latest / "report.txt").read_text()))
            self.pid = program.pid
            at_release()

        return run_shift(self.path, boards, *options, on_release=on_release, stdout=stdout)

    def start_alone(self, *options):
        """Starts a shift, and serves it no fixture. Returns the exit code and the errors."""
        code, output, errors = run(*shift_arguments(self.path), *options)
        assert output == "", output
        return code, errors


class InItsOwnFolder(unittest.TestCase):
    """Each test runs in an empty folder of its own."""

    def setUp(self):
        self.addCleanup(os.chdir, os.getcwd())
        os.mkdir(self._testMethodName)
        os.chdir(self._testMethodName)


class Filing(InItsOwnFolder):
    """What's filed, and under which names."""

    def test_each_report_is_on_disk_when_its_board_is_released(self):
        station = Station()
        self.assertEqual(station.shift(SAMPLES), (0, ""))
        self.assertEqual(station.released, [
            ("PASS", "PASS KB-1001\n"),
            ("REWORK", "FAIL KB-1002: 2 faults\n"
                       "  row short: rows 2, 3 are joined\n"
                       "  stuck switch: R5C7 is closed with nothing pressed\n"),
            ("REWORK", "FAIL KB-1003: 2 faults\n"
                       "  column short: columns 4, 5 are joined\n"
                       "  open trace: row 1 doesn't reach R1C12 R1C13 R1C14\n"),
        ])

    def test_huge_ruined_boards_are_cut_to_the_limit(self):
        station = Station()
        lines = range(1, 33)
        diagonal = {(line, line) for line in lines}
        boards = [shorted("SHORTED", 32), Board("STUCK", square(32), stuck=diagonal)]
        self.assertEqual(station.shift(boards, "--max-file-bytes", "1000"), (0, ""))
        numbers = ", ".join(map(str, lines))
        self.assertEqual(station.released[0][1], "FAIL SHORTED: 2 faults\n"
                         f"  row short: rows {numbers} are joined\n"
                         f"  column short: columns {numbers} are joined\n")
        self.assertTrue(station.released[1][1].startswith("FAIL STUCK: 32 faults\n"))
        for name in ["SHORTED/1/scans.txt", "STUCK/1/scans.txt", "STUCK/1/report.txt"]:
            self.assertLessEqual((station.reports / name).stat().st_size, 1000)
            self.assertTrue((station.reports / name).read_text().endswith(CUT_NOTICE))

    def test_a_retest_keeps_the_first_and_clears_what_a_crash_left(self):
        station = Station()
        self.assertEqual(station.shift([Board("KB-1", "11", cut_off={(1, 2)})]), (0, ""))
        (station.reports / ".incoming").mkdir()
        (station.reports / ".incoming/scans.txt").write_text("idle: no")
        (station.reports / ".incoming-board/1").mkdir(parents=True)
        (station.reports / ".incoming-board/1/scans.txt").write_text("idle: nothing\n")
        (station.reports / ".incoming-board/1/report.txt").write_text("PA")
        self.assertEqual(station.shift([Board("KB-1", "11")]), (0, ""))
        files = {
            str(path.relative_to(station.reports)): path.read_text()
            for path in station.reports.rglob("*.txt")
        }
        self.assertEqual(files, {
            "KB-1/1/report.txt":
                "FAIL KB-1: 1 fault\n  open trace: R1C2 doesn't read when pressed\n",
            "KB-1/1/scans.txt":
                "idle: nothing\npress R1C1: R1C1\npress R1C2: nothing\nidle: nothing\n",
            "KB-1/2/report.txt": "PASS KB-1\n",
            "KB-1/2/scans.txt":
                "idle: nothing\npress R1C1: R1C1\npress R1C2: R1C2\nidle: nothing\n",
        })

    def test_a_retest_overwrites_nothing_after_an_earlier_one_is_moved_away(self):
        station = Station()
        first, second = Board("KB-1", "1", cut_off={(1, 1)}), Board("KB-1", "1", stuck={(1, 1)})
        self.assertEqual(station.shift([first, second]), (0, ""))
        (station.reports / "KB-1/1").rename("archived-test")
        self.assertEqual(station.shift([Board("KB-1", "1")]), (0, ""))
        self.assertEqual(sorted(os.listdir(station.reports / "KB-1")), ["2", "3"])
        self.assertIn("stuck switch", (station.reports / "KB-1/2/report.txt").read_text())

    def test_a_folder_with_an_older_encoding_is_left_alone_and_not_counted(self):
        station = Station()
        (station.reports / "KB%231001/7").mkdir(parents=True)
        (station.reports / "KB%231001/7/report.txt").write_text("PASS KB#1001\n")
        self.assertEqual(station.shift([Board("KB#1001", "1")]), (0, ""))
        filed = sorted(str(path.relative_to(station.reports)) for path in station.reports.glob("*/*/*"))
        self.assertEqual(
            filed, ["KB#1001/1/report.txt", "KB#1001/1/scans.txt", "KB%231001/7/report.txt"]
        )

    def test_output_that_is_lost_loses_no_report(self):
        station = Station()
        with open("/dev/full", "w") as full:
            code, _ = station.shift(SAMPLES, stdout=full)
        self.assertEqual((code, len(station.released)), (101, 3))

    def test_a_second_shift_is_refused_the_folder_and_touches_nothing(self):
        station = Station()

        def start_second():
            (station.reports / ".incoming").mkdir()  # The first could be halfway through a test.
            code, errors = station.start_alone()
            self.assertTrue((station.reports / ".incoming").exists())
            self.assertEqual(code, 1)
            self.assertIn("another shift is filing there", errors)

        self.assertEqual(station.shift(SAMPLES[:1], at_release=start_second), (0, ""))


class FailedFiling(InItsOwnFolder):
    """A board whose report can't be filed stays in the fixture."""

    def expect_held(self, station, board, sabotage, reason):
        """Files one good board and calls sabotage. The next board must stay, and leave nothing."""
        station.released.clear()
        code, errors = station.shift([Board("GOOD", "1"), board], at_release=sabotage)
        self.assertEqual((code, station.released), (1, [("PASS", "PASS GOOD\n")]))
        self.assertIn(f"{board.serial} stays in the fixture", errors)
        self.assertIn(reason, errors)
        self.assertEqual([path.name for path in station.reports.iterdir() if path.is_dir()], ["GOOD"])

    def test_a_write_that_fails_partway_keeps_the_board_in_the_fixture(self):
        station = Station()

        # The filer runs in a process below the command's, and couldn't start under this limit.
        def limit_writes():
            for pid in descendants(station.pid):
                resource.prlimit(pid, resource.RLIMIT_FSIZE, (50, 50))

        # Only the first board's scans are over 50 bytes, and only the second one's report.
        self.expect_held(station, Board("KB-1", "111"), limit_writes, "scans.txt: file too large")
        open_board = Board("KB-2", "1", cut_off={(1, 1)})
        self.expect_held(station, open_board, limit_writes, "report.txt: file too large")

    def test_a_board_whose_folder_cannot_be_made_stays_in_the_fixture(self):
        station = Station()
        file, link = station.reports / "KB-1", station.reports / "KB-2"
        self.expect_held(station, Board("KB-1", "1"), lambda: file.write_text("mine"),
                         "not a directory")
        self.expect_held(station, Board("KB-2", "1"), lambda: link.symlink_to("gone"), "file exists")
        self.expect_held(station, Board("K" * 256, "1"), lambda: None, "file name too long")
        self.assertEqual(file.read_text(), "mine")

    # The filer's sandbox holds it to a folder's mode, even for root.
    def test_a_rename_that_fails_keeps_the_board_in_the_fixture(self):
        station = Station()
        (station.reports / "KB-1").mkdir(mode=0o555, parents=True)
        code, errors = station.shift([Board("KB-1", "1")])
        self.assertEqual((code, station.released), (1, []))
        self.assertRegex(errors, "KB-1 stays in the fixture.*: rename .*: permission denied")
        self.assertEqual(list(station.reports.rglob("*")), [station.reports / "KB-1"])

    def test_a_folder_that_cannot_be_synced_keeps_the_board_in_the_fixture(self):
        station = Station()
        boards = [Board("KB-1", "1"), Board("KB-2", "1")]
        code, errors = station.shift(boards, at_release=lambda: station.reports.chmod(0o300))
        station.reports.chmod(0o700)
        self.assertEqual((code, station.released), (1, [("PASS", "PASS KB-1\n")]))
        self.assertRegex(errors, f"KB-2 stays in the fixture.*{station.reports}: permission denied")

    def test_a_filer_that_is_killed_keeps_the_board_in_the_fixture(self):
        station = Station()

        def kill_filer():
            os.kill(list(descendants(station.pid))[-1], signal.SIGKILL)

        code, _ = station.shift(SAMPLES, at_release=kill_filer)
        self.assertEqual((code, station.released), (101, [("PASS", "PASS KB-1001\n")]))


class Clearing(InItsOwnFolder):
    """A shift clears away a half-written test, and nothing else."""

    def drawn_trees(self):
        """Gives each case a reports folder with one filed test, and a name to plant a tree at."""
        names = [".incoming", ".incoming", ".incoming.old", "KB-1"] * 30 + [".incoming-board"] * 60
        for seed, name in enumerate(names):
            station = Station(f"reports/{seed}")
            (station.reports / "OLD/1").mkdir(parents=True)
            (station.reports / "OLD/1/report.txt").write_text("PASS OLD\n")
            yield station, random.Random(seed), name

    def test_a_file_of_the_owners_that_is_in_the_way_is_named_and_kept(self):
        station = Station()
        mine = station.reports / ".incoming/old/mine.txt"
        mine.parent.mkdir(parents=True)
        mine.write_text("mine")
        message = ("matrix-short-finder: can't use the reports folder: "
                   f"{mine} is in the way, as a shift keeps .incoming for itself\n")
        self.assertEqual(station.start_alone(), (1, message))
        self.assertEqual(mine.read_text(), "mine")

    def test_scans_that_are_in_the_way_are_kept_and_can_be_explained(self):
        station = Station()
        scans = station.reports / ".incoming-board/2/scans.txt"
        scans.parent.mkdir(parents=True)
        scans.write_text("idle: nothing\npress R1C1: nothing\nidle: nothing\n")
        code, errors = station.start_alone()
        self.assertEqual(code, 1)
        self.assertIn(f"{scans} is in the way", errors)
        self.assertEqual(explain(write_map("single.map", 1), scans),
                         (0, "  open trace: K1.1 doesn't read when pressed\n", ""))

    def test_a_shift_starts_by_removing_a_half_written_test_or_nothing(self):
        for station, draw, name in self.drawn_trees():
            plant(draw, station.reports / name, 2)
            before = contents(station.reports)
            reserved = {path for path in before if path.split("/")[0] in HALF_WRITTEN}
            others = [path for path in reserved if type(before[path]) != HALF_WRITTEN.get(path)]
            with self.subTest(before=before):
                if others:
                    code, errors = station.start_alone()
                    self.assertEqual((code, contents(station.reports)), (1, before))
                    named = errors.partition(f"{station.reports}/")[2].partition(" is in the way")[0]
                    self.assertIn(named.replace("?", "\udcfc"), others)
                else:
                    self.assertEqual(station.start_alone(), (1, UNREACHED))
                    kept = {path: before[path] for path in before.keys() - reserved}
                    self.assertEqual(contents(station.reports), kept)

    def test_nothing_that_is_put_there_during_a_shift_is_removed_or_changed(self):
        for station, draw, name in self.drawn_trees():
            before = {}

            def plant_once():
                if not before:
                    plant(draw, station.reports / name, 2)
                    before.update(contents(station.reports))

            serials = ["OLD", *draw.sample(["OLD", "KB-1"], 2)]
            station.shift([Board(serial, "1") for serial in serials], at_release=plant_once)
            with self.subTest(before=before):
                self.assertLessEqual(before.items(), contents(station.reports).items())


class Space(InItsOwnFolder):
    """The reports folder keeps to its limit."""

    def test_a_full_folder_keeps_the_board_in_the_fixture(self):
        station = Station()
        code, errors = station.shift(SAMPLES, "--max-folder-bytes", "40000")
        self.assertEqual((code, len(station.released)), (1, 2))
        self.assertIn("KB-1003 stays in the fixture", errors)
        self.assertEqual(sorted(os.listdir(station.reports)), ["KB-1001", "KB-1002"])

    def test_badly_shorted_boards_fill_the_folder_no_further_than_its_limit(self):
        station = Station()
        # Each takes 19 blocks: two folders, a report, and scans that are cut at the default 64 KiB.
        boards = [shorted(f"KB-{number}", 12) for number in range(1, 5)]
        for limit, filed in [(57 * BLOCK - 1, 2), (57 * BLOCK - 1, 2), (57 * BLOCK, 3)]:
            waiting = boards[len(station.released):]
            code, errors = station.shift(waiting, "--max-folder-bytes", str(limit))
            self.assertEqual((code, len(station.released)), (1, filed))
            self.assertIn("the reports folder is full", errors)
            self.assertEqual(space_taken(station.reports), filed * 19 * BLOCK)

    def test_the_default_limit_is_1_gib_and_counts_what_others_put_there(self):
        station = Station()
        (station.reports / "notes").mkdir(parents=True)
        with open(station.reports / "notes/sparse", "wb") as other:
            other.truncate(2**30 - 5 * BLOCK)
        boards = [Board("KB-1", "1"), Board("KB-2", "1")]
        code, errors = station.shift(boards)
        self.assertEqual((code, len(station.released)), (1, 1))
        self.assertIn(f"{2**30} of its {2**30} bytes are used", errors)

    def test_a_folder_named_in_latin_1_does_not_stop_the_shift(self):
        station = Station()
        (station.reports / os.fsdecode(b"Pr\xfcfung")).mkdir(parents=True)
        self.assertEqual(station.shift([Board("KB-1", "1")]), (0, ""))

    def test_all_that_others_put_there_is_counted_whatever_its_name(self):
        station = Station()
        draw, folders = random.Random(1), [station.reports]
        for byte in set(range(1, 256)) - set(b"/"):
            name = os.fsdecode(bytes([byte]))
            folder = draw.choice(folders) / f"{name}folder"
            folder.mkdir(parents=True)
            folders.append(folder)
            (draw.choice(folders) / f"{name}file").write_bytes(bytes(draw.randrange(3 * BLOCK)))
        limit = space_taken(station.reports) + 4 * BLOCK
        boards = [Board("KB-1", "1"), Board("KB-2", "1")]
        code, errors = station.shift(boards, "--max-folder-bytes", str(limit))
        self.assertEqual((code, len(station.released)), (1, 1))
        self.assertIn(f"{limit} of its {limit} bytes are used", errors)

    def test_moving_reports_away_makes_room_during_a_shift(self):
        station = Station()

        def archive():
            for board in list(station.reports.iterdir()):
                board.rename(f"archived-{board.name}")

        result = station.shift(SAMPLES, "--max-folder-bytes", "20000", at_release=archive)
        self.assertEqual(result, (0, ""))


class Paths(InItsOwnFolder):
    """The reports folder may have any path."""

    def test_a_reports_path_may_go_up_from_a_link(self):
        station = Station("reports", path="link/../../reports")
        Path("reports/KB-0").mkdir(parents=True)
        Path("link").symlink_to("reports/KB-0")
        code, _ = station.shift([Board("KB-1", "1")])
        self.assertEqual((code, station.released), (0, [("PASS", "PASS KB-1\n")]))

    def test_a_link_that_is_changed_during_a_shift_moves_no_reports(self):
        def point_elsewhere():
            link.unlink()
            link.symlink_to("tomorrow")

        link = Path("today")
        station = Station("reports", path=link)
        station.reports.mkdir()
        Path("tomorrow").mkdir()
        link.symlink_to(station.reports)
        self.assertEqual(station.shift(SAMPLES, at_release=point_elsewhere), (0, ""))
        self.assertEqual((len(station.released), os.listdir("tomorrow")), (3, []))

    def test_the_reports_path_may_be_in_latin_1_or_have_a_newline(self):
        for path in [b"Pr\xfcfung/reports", b"line\n2/reports"]:
            with self.subTest(path=path):
                station = Station(os.fsdecode(path))
                self.assertEqual(station.start_alone(), (1, UNREACHED))
                self.assertEqual(station.shift([Board("KB-1", "1")]), (0, ""))
                self.assertEqual(station.released.pop(), ("PASS", "PASS KB-1\n"))

    def test_a_shift_files_in_just_the_folder_that_it_was_given_whatever_its_path(self):
        every_byte = bytes(set(range(1, 256)) - set(b"/"))
        pieces = [b"a", b" ", b"/a", b"\n", b"\xfc", b"\xc3", b"\xc3\xbc", b"\\x{fc}", b"\\x0a"]
        pieces += [chr(point).encode() for point in [0xFFFD, 0x10FE2F, 0x10FE80, 0x10FEFC, 0x10FF00]]
        draw = random.Random(1)
        names = [every_byte, every_byte.replace(b"\n", b""), *pieces]
        names += [b"".join(draw.choices(pieces, k=4)) for _ in range(20)]
        for number, name in enumerate(names):
            with self.subTest(name=name):
                parent = (Path.cwd() if number % 2 else Path()) / str(number)
                station = Station(parent / os.fsdecode(b"r" + name))
                self.assertEqual(station.start_alone(), (1, UNREACHED))
                self.assertEqual(station.shift([Board("KB-1", "1")]), (0, ""))
                ends = {path for path in parent.rglob("*") if not any(path.glob("*"))}
                test = station.reports / "KB-1/1"
                self.assertEqual(ends, {test / "report.txt", test / "scans.txt"})

    def test_the_options_work_alike_whatever_the_reports_path(self):
        Path("unfinished.map").write_text("row 1: ESC\n")
        board_map = write_map("single.map", 1)
        boards = [Board(serial, "1", stuck={(1, 1)}) for serial in ["KB-1", "KB-2"]]
        report = "FAIL KB-1: 1 fault\n  stuck switch: K1.1 is closed with nothing pressed\n"
        for name in ["plain", "Pr\udcfcfung", "line\n2"]:
            with self.subTest(name=name):
                station = Station(f"reports/{name}")
                for bad_map, reason in [
                    ("unfinished.map", "line 1: ESC is in no column"),
                    ("gone.map", '"gone.map": no such file or folder'),
                ]:
                    self.assertEqual(station.start_alone("--map", bad_map),
                                     (2, f"matrix-short-finder: can't use the map: {reason}\n"))
                self.assertEqual(station.start_alone(), (1, UNREACHED))
                limit = ["--max-folder-bytes", str(4 * BLOCK)]
                code, errors = station.shift(boards, "--map", board_map, *limit, "--")
                self.assertEqual((code, station.released.pop()), (1, ("REWORK", report)))
                self.assertIn("the reports folder is full", errors)

    def test_files_are_cut_to_the_limit_whatever_the_reports_path(self):
        station = Station("line\n2")
        self.assertEqual(station.shift([shorted("KB-1", 4)], "--max-file-bytes", "512"), (0, ""))
        self.assertTrue((station.reports / "KB-1/1/scans.txt").read_text().endswith(CUT_NOTICE))

    def test_an_ipv6_fixture_is_called_whatever_the_reports_path(self):
        options = ["--fixture", f"[::1]:{PORT}", "--reports"]
        self.assertEqual(run(*options, "line\n2"), run(*options, "plain"))

    def test_a_map_may_come_down_a_pipe_whatever_the_reports_path(self):
        board_map = Path(write_map("large.map", 100)).read_text()  # More than a pipe holds at once.
        for name in ["plain", "line\n2"]:
            with self.subTest(name=name):
                result = run(*shift_arguments(name), "--map", "/dev/stdin", input=board_map)
                self.assertEqual(result, (1, "", UNREACHED))

    def test_the_folder_is_made_even_if_the_map_or_the_options_are_refused(self):
        Path("bad.map").write_text("row 1: ESC\n")
        for name in ["plain", "line\n2"]:
            for number, options in enumerate([["--map", "bad.map"], ["--explain", "gone.txt"], []]):
                with self.subTest(name=name, options=options):
                    code, _, _ = run("--reports", f"{name}/{number}", *options)
                    self.assertEqual((code, os.listdir(f"{name}/{number}")), (2, []))

    def test_a_signal_ends_the_whole_shift_whatever_the_reports_path(self):
        for name in ["plain", "line\n2"]:
            with (
                self.subTest(name=name),
                listen(PORT) as listener,
                started(*shift_arguments(name)) as program,
                listener.accept()[0] as connection,
            ):
                connection.settimeout(60)
                self.assertEqual(connection.recv(100), b"NEXT\n")
                program.terminate()
                self.assertEqual((program.wait(60), connection.recv(100)), (-signal.SIGTERM, b""))


class Maps(InItsOwnFolder):
    """Shifts that are given --map."""

    def test_a_bad_map_is_refused_before_the_fixture_or_the_filed_reports_are_touched(self):
        station = Station()
        Path("bad.map").write_text("row 1: ESC\n")
        (station.reports / ".incoming").mkdir(parents=True)  # A shift would clear this.
        with listen(PORT) as listener:
            code, errors = station.start_alone("--map", "bad.map")
            listener.setblocking(False)
            self.assertRaises(BlockingIOError, listener.accept)
        self.assertEqual(code, 2)
        self.assertIn("ESC", errors)
        self.assertEqual(os.listdir(station.reports), [".incoming"])

    def test_the_wrong_board_stays_in_the_fixture_and_nothing_is_filed_for_it(self):
        station = Station()
        boards = [Board("KB-1", "11/11"), Board("KB-2", "11/01"), Board("KB-3", "11/11")]
        code, errors = station.shift(boards, "--map", write_map("two.map", 2))
        self.assertEqual((code, station.released), (1, [("PASS", "PASS KB-1\n")]))
        self.assertRegex(errors, "KB-2 stays in the fixture.* R2C1")
        self.assertEqual(os.listdir(station.reports), ["KB-1"])

    def test_variants_share_a_shift_until_a_board_lacks_a_required_key(self):
        station = Station()
        board_map = write_map("variants.map", 3, optional=[(2, 2), (3, 3)])
        boards = [
            Board("ANSI", "111/101/111"),
            Board("ISO", "111/111/110"),
            Board("BROKEN", "111/101/110", cut_off={(2, 1), (2, 3)}),
            Board("OTHER", "111/101/011"),
        ]
        code, errors = station.shift(boards, "--map", board_map)
        fault = ("  open trace: row 2 is broken between its contact and K2.3, "
                 "and doesn't reach K2.3 K2.1\n")
        self.assertEqual((code, station.released), (1, [
            ("PASS", "PASS ANSI\n"),
            ("PASS", "PASS ISO\n"),
            ("REWORK", "FAIL BROKEN: 1 fault\n" + fault),
        ]))
        self.assertRegex(errors, "OTHER stays in the fixture.* R3C1")
        self.assertEqual(sorted(os.listdir(station.reports)), ["ANSI", "BROKEN", "ISO"])
        for serial, lines in [("ANSI", "no faults\n"), ("ISO", "no faults\n"), ("BROKEN", fault)]:
            scans = station.reports / serial / "1/scans.txt"
            self.assertEqual(explain(board_map, scans), (0, lines, ""))

    def test_a_board_with_no_keys_gets_no_verdict_even_if_every_key_is_optional(self):
        station = Station()
        board_map = write_map("one.map", 1, optional=[(1, 1)])
        code, errors = station.shift([Board("KB-1", "0")], "--map", board_map)
        self.assertEqual((code, station.released, os.listdir(station.reports)), (1, [], []))
        self.assertIn("BOARD KB-1 0", errors)


class Explaining(InItsOwnFolder):
    """--explain, on real files."""

    def test_filed_scans_explain_as_their_shift_reported_and_no_file_is_written(self):
        station = Station()
        board_map = write_map("three.map", 3)
        board = Board("KB-1", "1110/1110/1110", stuck={(3, 4), (1, 1)}, cut_off={(2, 1), (2, 2)})
        self.assertEqual(station.shift([board], "--map", board_map), (0, ""))
        faults = ("  open trace: row 2 is broken between K2.3 and K2.2, and doesn't reach K2.2 K2.1\n"
                  "  stuck switch: K1.1 is closed with nothing pressed\n"
                  "  unexplained: row 3 reached column 4 when it shouldn't\n")
        self.assertEqual(station.released, [("REWORK", "FAIL KB-1: 3 faults\n" + faults)])
        before = {path: path.lstat().st_mtime_ns for path in Path().rglob("*")}
        self.assertEqual(explain(board_map, station.reports / "KB-1/1/scans.txt"), (0, faults, ""))
        self.assertEqual({path: path.lstat().st_mtime_ns for path in Path().rglob("*")}, before)

    def test_a_cut_report_is_explained_in_full_but_cut_scans_are_not(self):
        station = Station()
        Path("long.map").write_text(f"row 1: {'Ü' * 600}\ncolumn 1: {'Ü' * 600}\n", "utf-8")
        limit = ["--max-file-bytes", "512"]
        board = Board("KB-1", "1", stuck={(1, 1)})
        self.assertEqual(station.shift([board], "--map", "long.map", *limit), (0, ""))
        self.assertEqual(station.released, [("REWORK", "FAIL KB-1: 1 fault\n" + CUT_NOTICE)])
        self.assertEqual(explain("long.map", station.reports / "KB-1/1/scans.txt", *limit),
                         (0, f"  stuck switch: {'Ü' * 600} is closed with nothing pressed\n", ""))

        self.assertEqual(station.shift([shorted("KB-2", 4)], *limit), (0, ""))
        code, output, errors = explain(write_map("four.map", 4), station.reports / "KB-2/1/scans.txt")
        self.assertEqual((code, output), (1, ""))
        self.assertIn("it was cut", errors)

    def test_a_huge_dead_board_is_explained(self):
        lines = range(1, 301)
        presses = "".join(f"press R{r}C{c}: nothing\n" for r in lines for c in lines)
        Path("dead.txt").write_text(f"idle: nothing\n{presses}idle: nothing\n")
        self.assertEqual(explain(write_map("huge.map", 300), "dead.txt"), (0, "".join(
            f"  open trace: row {r} is broken between its contact and K{r}.300, and doesn't reach "
            f"{' '.join(f'K{r}.{c}' for c in reversed(lines))}\n" for r in lines
        ), ""))

    def test_a_huge_dead_board_that_lacks_half_of_its_keys_is_explained(self):
        lines, columns = range(1, 301), range(1, 301, 2)
        board_map = write_map("half.map", 300, optional=[(r, c) for r in lines for c in lines])
        presses = "".join(f"press R{r}C{c}: nothing\n" for r in lines for c in columns)
        Path("half.txt").write_text(f"idle: nothing\n{presses}idle: nothing\n")
        self.assertEqual(explain(board_map, "half.txt"), (0, "".join(
            f"  open trace: column {c} is broken between its contact and K1.{c}, and doesn't reach "
            f"{' '.join(f'K{r}.{c}' for r in lines)}\n" for c in columns
        ), ""))


unittest.main()

// Runs a shift: tests each board, files its report, and only then lets it go.
import ./board_map { BoardMap }
import ./diagnosis { diagnose }
import ./filed_scans { scans_text }
import ./filer { Filer }
import ./fixture { Board, Fixture, Verdict, no_answer }
import ./limit { FileLimit, fit }
import ./report { report_text }
import ./scan { Key }
import ./walk { walk }

pub data NotFiled { serial: Text, reason: Text }

// The board doesn't fit the map at this crossing, and does at each one before it.
pub data WrongBoard { serial: Text, at: Key }

// Any failure ends the shift, since the board in the fixture can't be let go.
pub fn run_shift(edit filer: Filer, limit: FileLimit, map: BoardMap?) {
  // A board is tested just as the fixture described it, so none of its keys is skipped.
  claim before test_board(board, _, board_limit, board_map) {
    last Fixture.next_board returned :clamped(offered)
      and board == offered
      and board_limit == limit
      and identical(board_map, map)
  }

  // A test that broke off isn't tried again, and no board is left untested.
  claim before test_board(_, _, _, _) { test_board never failed }
  claim before Fixture.next_board { Fixture.next_board.calls.size == test_board.calls.size }
  claim if succeeds {
    test_board never failed and last Fixture.next_board returned :shift_over
  }

  claim if fails {
    test_board failed
      or (last Fixture.next_board returned reply and reply is not :clamped(_) | :shift_over)
  }

  var passed = 0, reworked = 0
  while next_board() is some(board) {
    match test_board(board, edit filer, limit, map) {
      :pass => passed += 1
      :rework => reworked += 1
    }
  }

  Console.print("shift over: {passed} passed, {reworked} sent to rework")
}

pub fn test_board(board: Board, edit filer: Filer, limit: FileLimit, map: BoardMap?) -> Verdict {
  // What's filed is this board's own report, and it fits the limit.
  claim before Filer.file(_, serial, scans_file, report_file) {
    serial == board.serial
      and scans_file.size <= limit
      and report_file.size <= limit
      and last walk(board.layout) returned scans
      and scans_file == fit(scans_text(scans), limit)
      and report_file
        == fit(report_text(serial, diagnose(board.layout.keys(), scans, map), map), limit)
  }

  claim before Fixture.release(serial, _) { last Filer.file(_, serial) returned :ok(_) }

  // No bad board passes, and no good one goes to rework.
  claim before Fixture.release(_, verdict) {
    last walk(board.layout) returned scans
      and (verdict == :pass) == every scan in scans { scan.is_right() }
  }

  // The report and the verdict come from the same scans, and a board gets no second chance.
  claim walk.walk.calls.size <= 1

  claim if succeeds { Fixture.release(board.serial, result) returned :done }

  // A board that the map doesn't fit isn't touched, and gets no report and no verdict.
  claim if is_wrong_board(board, map) {
    fails WrongBoard
      and Fixture.hold never called
      and Filer.file never called
      and Fixture.release never called
  }

  // Any other is only held back if the fixture or the filer failed.
  claim if fails {
    is_wrong_board(board, map)
      or walk.walk failed
      or (last Filer.file returned filed and filed is not :ok(_))
      or (last Fixture.release returned released and released is not :done)
  }

  keys = board.layout.keys()
  if map?.first_difference(keys) is some(at) { fail WrongBoard { serial: board.serial, at } }

  scans = walk(board.layout)
  faults = diagnose(keys, scans, map)
  report = fit(report_text(board.serial, faults, map), limit)
  place = match filer.file(board.serial, fit(scans_text(scans), limit), report) {
    :ok(folder) => folder
    :failed(e) => fail NotFiled { serial: board.serial, reason: e.message }
    :timed_out | :canceled | :malformed => fail NotFiled {
      serial: board.serial,
      reason: "the filer didn't answer",
    }
  }

  Console.print("{report}  filed in {place}")
  verdict: Verdict = if faults.is_empty() { :pass } else { :rework }
  match Fixture.release(board.serial, verdict) {
    :done => verdict
    :failed(e) => fail e
    :timed_out | :canceled | :malformed | :cut_short(_) => fail no_answer()
  }
}

// It has a key that the map doesn't, or lacks one that's required.
spec fn is_wrong_board(board: Board, map: BoardMap?) -> Bool {
  map is some(given) and any key: Key {
    (board.layout.has(key) and not given.has(key))
      or (given.has(key) and not given.is_optional(key) and not board.layout.has(key))
  }
}

fn next_board() -> Board? {
  match Fixture.next_board() {
    :clamped(board) => board
    :shift_over => none
    :failed(e) => fail e
    :timed_out | :canceled | :malformed => fail no_answer()
  }
}

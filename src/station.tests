// These tests run shifts on the simulated fixture, with the real Go filer.
import glue
import grants
import system { FakeStdout }
import ./circuit { Circuit, Defect, key }
import ./filer { Filing }
import ./fixture { FixtureError }
import ./sample_map { pad, pad_layout, pad_with_optional }
import ./simulated_fixture { SimulatedFixture }

fn three_boards() -> List<Circuit> {
  [
    Circuit("11/11", []),
    Circuit("111/111/101", [:rows_touch(0, 1), :pads_touch(key(2, 2))]),
    Circuit("111", []),
  ]
}

with Fixture = SimulatedFixture { circuits: three_boards() }, Stdout, Console = FakeStdout.new()

fn shift(max_folder_bytes: Int = 1 << 20, map: BoardMap? = none) {
  var filer = Filer.open(grants.writable("reports"), 512, max_folder_bytes)
  run_shift(edit filer, 512, map)
}

test "each board's report is filed before it's released" {
  shift()
  expect before Fixture.release(board, _) { Filer.file(serial: board) returned :ok(_) }
  expect Fixture.released == [:pass, :rework, :pass]
  expect Stdout.out.lines() == [
    "PASS KB-1",
    "  filed in KB-1/1",
    "FAIL KB-2: 2 faults",
    "  row short: rows 1, 2 are joined",
    "  stuck switch: R3C3 is closed with nothing pressed",
    "  filed in KB-2/1",
    "PASS KB-3",
    "  filed in KB-3/1",
    "shift over: 2 passed, 1 sent to rework",
  ]
}

test "a switch that sticks once it's pressed is named, even if it's the last" {
  (sticky, name) = each((key(2, 2), "R3C3"), (key(1, 1), "R2C2"))
  Fixture.circuits = [Circuit("111/111/111", [:pads_stick(sticky)])]
  shift()
  expect Filer.file.calls[0].args.report
    == "FAIL KB-1: 1 fault\n  stuck switch: {name} is closed with nothing pressed\n"
  expect Fixture.released == [:rework]
}

test "a board whose report may not have been filed stays in the fixture" {
  Filer.file.answer_next(
    each(:failed(glue.LibraryError { message: "no space" }), :canceled, :malformed)
  )
  expect shift() fails NotFiled { serial: "KB-1", .. }
  expect Fixture.release never called
  expect Stdout.out == ""
}

test "a full folder stops the shift at the first board that doesn't fit" {
  expect shift(max_folder_bytes: 5 * 4096) fails NotFiled { serial: "KB-2", .. }
  expect Fixture.released == [:pass]
}

test "a fixture that fails during a test gives no verdict" {
  Fixture.drive.answer_next(each(:failed(FixtureError { reason: "jammed" }), :timed_out))
  expect shift() fails FixtureError { .. }
  expect Filer.file never called and Fixture.release never called
}

// The first board has 6 scans of 2 rows.
test "a fixture that fails late in a test gives no verdict either" {
  if each(true, false) {
    for _ in 0..each(1..12) { Fixture.drive.answer_next(:read([false, false])) }
    Fixture.drive.answer_next(:timed_out)
  } else {
    for _ in 0..each(0..6) { Fixture.hold.answer_next(:done) }
    Fixture.hold.answer_next(:failed(FixtureError { reason: "jammed" }))
  }

  expect shift() fails FixtureError { .. }
  expect Filer.file never called and Fixture.release never called
}

test "a release that isn't confirmed ends the shift" {
  Fixture.release.answer_next(each(:failed(FixtureError { reason: "jammed" }), :timed_out))
  expect shift() fails FixtureError { .. }
  expect Fixture.next_board.calls.size == 1
}

test "a badly shorted board's files are cut, say so, and keep the verdict" {
  stuck = List.filled_by(12, at => Defect.pads_touch(key(at / 4, at % 4)))
  Fixture.circuits = [Circuit("1111/1111/1111", stuck)]
  shift()
  filed = Filer.file.calls[0].args
  expect filed.report.starts_with("FAIL KB-1: 12 faults\n")
  for text in [filed.report, filed.scans] {
    expect text.size <= 512 and text.ends_with("didn't fit within the size limit]\n")
  }

  expect Fixture.released == [:rework]
}

test "a board that the map doesn't fit stops the shift untouched, at the first difference" {
  (layout, at) = each(
    ("1111/1111/0111", key(2, 0)),
    ("1111/1111", key(2, 0)),
    ("111/111/111", key(0, 3)),
    ("1111/1111/1111/0010", key(3, 2)),
    ("11110/11111/01110", key(1, 4)),
    ("11110/10110/11111", key(1, 1)),
  )

  Fixture.circuits = [Circuit(layout, [])]
  expect shift(map: pad()) fails WrongBoard { serial: "KB-1", at: found } and found == at
  expect Fixture.hold never called and Fixture.drive never called
  expect Filer.file never called and Fixture.release never called
  expect Stdout.out == ""
}

test "rows and columns without keys don't matter to the map, and each board is checked" {
  Fixture.circuits = [
    Circuit(pad_layout, []),
    Circuit("11110/11110/11110/00000", []),
    Circuit("11110/11110/11110/00001", []),
  ]

  expect shift(map: pad()) fails WrongBoard { serial: "KB-3", .. }
  expect Fixture.released == [:pass, :pass]
}

test "a map names the keys in the report, and leaves the filed scans as they were" {
  circuit = Circuit(pad_layout, [:pads_touch(key(0, 3))])
  Fixture.circuits = [circuit]
  shift(map: pad())
  Fixture.circuits.push(circuit)
  shift()
  (mapped, plain) = (Filer.file.calls[0].args, Filer.file.calls[1].args)
  expect mapped.report == "FAIL KB-1: 1 fault\n  stuck switch: E is closed with nothing pressed\n"
  expect mapped.scans == plain.scans and mapped.scans.starts_with("idle: R1C4\n")
}

// TAB is R2C1, and C is R3C4.
test "boards with any mix of the optional keys share a shift, and each of their keys is judged" {
  Fixture.circuits = [
    Circuit("1111/0111/1111", []),
    Circuit("1111/1111/1110", []),
    Circuit("1111/0111/1110", []),
    Circuit(pad_layout, []),
    Circuit("1111/1111/1110", [:pad_lifted(key(1, 0))]),
    Circuit("1111/0111/1111", [:pads_stick(key(2, 3))]),
    Circuit("1111/0111/1111", [:pad_lifted(key(1, 1)), :pad_lifted(key(1, 2))]),
  ]

  shift(map: pad_with_optional("TAB C"))
  expect Fixture.released == [:pass, :pass, :pass, :pass, :rework, :rework, :rework]
  expect Filer.file.calls[4..].map(call => copy call.args.report.lines()[1]) == [
    "  open trace: TAB doesn't read when pressed",
    "  stuck switch: C is closed with nothing pressed",
    "  open trace: row 2 is broken between D and S, and doesn't reach S A",
  ]
}

test "a board may lack a whole row or column of optional keys" {
  Fixture.circuits = [Circuit("1111/1111", []), Circuit("111/111/111", []), Circuit("111/111", [])]
  shift(map: pad_with_optional("SHIFT Z X C E D"))
  expect Fixture.released == [:pass, :pass, :pass]
}

test "the first difference that stops a shift is never an optional key" {
  (layout, at) = each(
    ("1111/0111/0111", key(2, 0)),
    ("1111/0111/1110/0100", key(3, 1)),
    ("11110/01111/01110", key(1, 4)),
    ("11110/00110/11101", key(1, 1)),
  )

  Fixture.circuits = [Circuit("1111/0111/1110", []), Circuit(layout, [])]
  expect shift(map: pad_with_optional("TAB C")) fails WrongBoard { serial: "KB-2", at: found }
    and found == at
  expect Fixture.hold.calls.size == 12  // Those are the first board's 10 keys and 2 idle scans.
  expect Filer.file.calls.size == 1 and Fixture.released == [:pass]
}

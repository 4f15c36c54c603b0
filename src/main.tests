// These tests run the real main on a simulated network, and play the fixture's side line by line.
import server/scenarios {
  CommandResult, HostProcess, listen_at, run_command, start_command, write, write_bytes, write_file,
  close,
}
import ./sample_map { pad_text }
import ./sample_scans { good_scans, pad_key, pad_scans }

fn with_shift(scene: fn(HostProcess), options: Str = "") {
  scenarios.run(main, autostart: false, () => {
    write_file("pad.map", pad_text)
    listen_at("fixture", 7000)
    process = start_command("--fixture 127.0.0.1:7000 --reports reports {options}")
    expect answer("") == "NEXT\n"
    scene(process)
  })
}

// Sends a reply, and returns the next request.
fn answer(reply: Str) -> Text { write("fixture", reply, 1s)[0].body }

test "a board is tested and released in the fixture's own words" with scenarios {
  (reading, verdict) = each(("01", "PASS"), ("11", "REWORK"))
  with_shift(process => {
    expect answer("BOARD KB-1 01\n") == "LIFT\n"
    expect answer("OK\n") == "DRIVE 1\n"
    expect answer("00\r\n") == "PRESS 1 2\n"
    expect answer("OK\n") == "DRIVE 1\n"
    expect answer("{reading}\n") == "LIFT\n"
    expect answer("OK\n") == "DRIVE 1\n"
    expect answer("00\n") == "RELEASE KB-1 {verdict}\n"
    expect answer("OK\n") == "NEXT\n"
    _ = answer("END\n")
    expect process.wait_for_exit(1s) == 0
  })
}

fn expect_stop(process: HostProcess, message: Str) {
  expect process.wait_for_exit(1m) == 1
  expect process.stderr() == "matrix-short-finder: the fixture failed: {message}\n"
  expect process.stdout() == ""
}

test "a reply that isn't expected stops the shift, and is shown" with scenarios {
  with_shift(process => {
    expect answer("BOARD KB-1 01\n") == "LIFT\n"
    expect answer("ERROR robot jammed\n") == ""
    expect_stop(process, `it answered LIFT with "ERROR robot jammed"`)
  })
}

test "a fixture that hangs up hasn't ended the shift" with scenarios {
  with_shift(process => {
    close("fixture")
    expect_stop(process, "it hung up at NEXT")
  })
}

test "a fixture that hangs up partway through a reply has hung up" with scenarios {
  with_shift(process => {
    _ = answer("END")
    close("fixture")
    expect_stop(process, "it hung up at NEXT")
  })
}

test "a reply that isn't UTF-8 is shown too, and is never taken for a board" with scenarios {
  (start, end) = each(("ERROR T", "r offen"), ("BOARD KB-", " 1"))
  with_shift(process => {
    _ = write_bytes("fixture", concat([start, [0xfc], end, "\n"]), 1s)
    expect_stop(process, "it answered NEXT with \"{start}\u{fffd}{end}\"")
  })
}

test "a reply that never ends stops the shift" with scenarios {
  with_shift(process => {
    _ = answer("0".repeat(2 << 20))
    expect_stop(process, "its reply to NEXT is too long")
  })
}

// The fixture's side of a shift with one good board: each reply, and the request that it answers.
const dialogue: List<(Text, Text)> = [
  ("NEXT", "BOARD KB-1 1"),
  ("LIFT", "OK"),
  ("DRIVE 1", "0"),
  ("PRESS 1 1", "OK"),
  ("DRIVE 1", "1"),
  ("LIFT", "OK"),
  ("DRIVE 1", "0"),
  ("RELEASE KB-1 PASS", "OK"),
  ("NEXT", "END"),
]

test "no request takes a reply of more than 1 MiB, whether or not it ends" with scenarios {
  step = each(0..dialogue.size)
  ending = each("0", "\n")
  with_shift(process => {
    for (_, reply) in dialogue[..step] { _ = answer("{reply}\n") }
    _ = answer("0".repeat(1 << 20) + ending)
    expect process.wait_for_exit(1s) == 1
    expect process.stderr()
      == "matrix-short-finder: the fixture failed: its reply to {dialogue[step].0} is too long\n"
  })
}

test "a reply of exactly 1 MiB is taken" with scenarios {
  with_shift(_ => {
    start = "BOARD KB-1 1"
    expect answer(start.pad_end((1 << 20) - 1, '0') + "\n") == "LIFT\n"
  })
}

test "the next board can take hours, but a move can't" with scenarios {
  with_shift(process => {
    expect process.wait_for_exit(3h) is none
    expect answer("BOARD KB-1 01\n") == "LIFT\n"
    expect_stop(process, "it didn't answer")
  })
}

test "a fixture that can't be reached, and a limit that's too small" with scenarios {
  scenarios.run(main, autostart: false, () => {
    arguments = "--fixture 127.0.0.1:7000 --reports reports"
    unreached = run_command(arguments)
    expect unreached.exit_code == 1 and unreached.stderr.contains("can't reach the fixture")
    too_small = run_command("{arguments} --max-file-bytes 511")
    expect too_small.exit_code == 2 and too_small.stderr.contains("must be at least 512")
  })
}

test "the wrong board for the map is named, and the fixture is asked nothing more" with scenarios {
  with_shift(options: "--map pad.map", scene: process => {
    expect answer("BOARD KB-1 1111/1111/0111\n") == ""
    expect process.wait_for_exit(1s) == 1
    expect process.stdout() == ""
    expect process.stderr()
      == "matrix-short-finder: KB-1 stays in the fixture, as its keys differ from the map's at R3C1\n"
  })
}

test "a map that can't be used is refused before the fixture is tried" with scenarios {
  (file, reason) = each(
    ("missing.map", `"missing.map": no such file or folder`),
    ("bad.map", `line 1: A\x1b isn't one word of printable characters`),
  )

  scenarios.run(main, autostart: false, () => {
    write_file("bad.map", "row 1: A\x1b\n")
    refused = run_command("--fixture 127.0.0.1:7000 --reports reports --map {file}")
    expect refused.exit_code == 2 and refused.stdout == ""
    expect refused.stderr == "matrix-short-finder: can't use the map: {reason}\n"
  })
}

const explaining = "--map pad.map --explain P-1/1/scans.txt"

fn with_files(scans: Str, map: Str, scene: fn()) {
  scenarios.run(main, autostart: false, () => {
    write_file("pad.map", map)
    write_file("P-1/1/scans.txt", scans)
    scene()
  })
}

fn expect_explained(scans: Str, lines: [Str], map: Str = pad_text) {
  with_files(scans, map, () => {
    expect run_command(explaining)
      == CommandResult { exit_code: 0, stdout: lines.join("\n") + "\n" }
  })
}

fn expect_refused(arguments: Str, exit_code: Int, message: Str) {
  refused = run_command(arguments)
  expect refused.exit_code == exit_code and refused.stdout == ""
  expect refused.stderr == "matrix-short-finder: {message}\n"
}

test "a good board's scans are explained as no faults" with scenarios {
  expect_explained(good_scans(), ["no faults"])
}

test "a break and a stuck switch are explained" with scenarios {
  expect_explained(pad_scans([:pads_touch(pad_key("E"))], silent: "A TAB"), [
    "  open trace: row 2 is broken between S and A, and doesn't reach A TAB",
    "  stuck switch: E is closed with nothing pressed",
  ])
}

test "two lifted pads near the contact are explained as just that" with scenarios {
  expect_explained(pad_scans(silent: "ESC Q"), [
    "  open trace: ESC doesn't read when pressed",
    "  open trace: Q doesn't read when pressed",
  ])
}

test "the longest run is explained first, and its keys count for no other" with scenarios {
  expect_explained(pad_scans(silent: "W S SHIFT Z X C"), [
    "  open trace: column 3 is broken between its contact and X, and doesn't reach X S W",
    "  open trace: row 3 is broken between its contact and Z, and doesn't reach Z SHIFT",
    "  open trace: C doesn't read when pressed",
  ])
}

test "a short is explained before two runs that tie" with scenarios {
  expect_explained(pad_scans([:columns_touch(0, 1)], silent: "W E S"), [
    "  column short: columns 1, 2 are joined",
    "  open trace: row 1 is broken between Q and W, and doesn't reach W E",
    "  open trace: S doesn't read when pressed",
  ])
}

test "a stuck switch on shorted rows is explained with a suspect on each" with scenarios {
  expect_explained(pad_scans([:rows_touch(0, 2), :pads_touch(pad_key("ESC"))]), [
    "  row short: rows 1, 3 are joined",
    "  stuck switch: at least one of ESC SHIFT, which a short makes read alike",
  ])
}

test "a row short is explained first, and separate column shorts stay apart" with scenarios {
  expect_explained(pad_scans([:columns_touch(1, 3), :columns_touch(0, 2), :rows_touch(1, 2)]), [
    "  row short: rows 2, 3 are joined",
    "  column short: columns 1, 3 are joined",
    "  column short: columns 2, 4 are joined",
  ])
}

test "a switch that only the last idle scan shows is explained as stuck" with scenarios {
  expect_explained(pad_scans([:pads_stick(pad_key("C"))]), [
    "  stuck switch: C is closed with nothing pressed",
  ])
}

test "scans that press a key twice aren't explained" with scenarios {
  press = "press R1C2: R1C2\n"
  with_files(good_scans().replace(press, "{press}press R1C2: nothing\n"), pad_text, () => {
    expect_refused(explaining, 1, "can't explain the scans file: line 4 isn't as a shift files it")
  })
}

test "scans that were cut aren't explained" with scenarios {
  shorted =
    pad_scans([:rows_touch(0, 1), :rows_touch(1, 2), :columns_touch(0, 1), :columns_touch(1, 2)])
  cut = "{shorted.lines()[..9].join("\n")}\n[CUT: the rest didn't fit within the size limit]\n"
  with_files(cut, pad_text, () => {
    expect_refused(explaining, 1, "can't explain the scans file: it was cut at the size limit")
  })
}

test "scans that lack one of the map's keys aren't explained" with scenarios {
  with_files(pad_scans(lacking: "SHIFT"), pad_text, () => {
    reason = "the keys that it presses differ from the map's at R3C1"
    expect_refused(explaining, 1, "can't explain the scans file: {reason}")
  })
}

test "nothing is explained with a map that lacks a label's column" with scenarios {
  with_files(good_scans(), pad_text.replace("TAB SHIFT", "TAB"), () => {
    expect_refused(explaining, 2, "can't use the map: line 4: SHIFT is in no column")
  })
}

const variants_text = "{pad_text}\noptional: TAB C\n"

test "the scans of any variant are explained" with scenarios {
  (lacking, silent, line) = each(
    ("TAB C", "", "no faults"),
    ("C", "TAB", "  open trace: TAB doesn't read when pressed"),
    ("TAB", "S A", "  open trace: row 2 is broken between D and S, and doesn't reach S A"),
  )

  expect_explained(pad_scans(silent: silent, lacking: lacking), [line], variants_text)
}

test "a variant's short is explained, wherever the map lists its optional keys" with scenarios {
  scans = pad_scans([:columns_touch(0, 1)], lacking: "C")
  map = "optional: C\noptional:\n{pad_text}optional: TAB\n"
  expect_explained(scans, ["  column short: columns 1, 2 are joined"], map)
}

test "a reading where a variant has no key is unexplained, with a map from Windows" with scenarios {
  scans = pad_scans([:pads_touch(pad_key("TAB"))], lacking: "TAB")
  map = "\u{feff}{pad_text}optional:\tTAB\n".replace("\n", "\r\n")
  expect_explained(scans, ["  unexplained: row 2 reached column 1 when it shouldn't"], map)
}

test "scans that lack a required key, or press an extra one, aren't a variant's" with scenarios {
  (scans, at) = each(
    (pad_scans(lacking: "TAB SHIFT"), "R3C1"),
    (pad_scans(lacking: "TAB").replace("press R3C4: R3C4", "press R4C2: R4C2"), "R4C2"),
  )

  with_files(scans, variants_text, () => {
    reason = "the keys that it presses differ from the map's at {at}"
    expect_refused(explaining, 1, "can't explain the scans file: {reason}")
  })
}

test "nothing is explained if an optional label has no place, or is listed twice" with scenarios {
  (lines, reason) = each(
    ("optional: TAB F13\n", "line 12: F13 is in no row"),
    ("optional: TAB C\noptional: TAB\n", "line 13: TAB is listed as optional twice"),
  )

  with_files(good_scans(), "{pad_text}\n{lines}", () => {
    expect_refused(explaining, 2, "can't use the map: {reason}")
  })
}

test "--explain needs a map and a file, and a shift needs a fixture and a folder" with scenarios {
  clash = "--explain can't be used with --fixture or --reports (see --help)"
  with_files(good_scans(), pad_text, () => {
    expect_refused("--explain P-1/1/scans.txt", 2, "--explain needs --map (see --help)")
    expect_refused("{explaining} --fixture 127.0.0.1:7000", 2, clash)
    expect_refused("{explaining} --reports reports", 2, clash)
    expect_refused("--map pad.map", 2, "--fixture is needed (see --help)")
    expect_refused("--fixture 127.0.0.1:7000", 2, "--reports is needed (see --help)")
    missing = `can't read the scans file: "gone.txt": no such file or folder`
    expect_refused("--map pad.map --explain gone.txt", 1, missing)
  })
}

// These tests run the real main on a simulated network, and play the fixture's side line by line.
import server/scenarios {
  HostProcess, listen_at, run_command, start_command, write, write_bytes, write_file, close,
}
import ./sample_map { pad_text }

fn with_shift(scene: fn(HostProcess), options: Str = "") {
  scenarios.run(main, autostart: false, () => {
    write_file("pad.map", pad_text)
    listen_at("fixture", 7000)
    process = start_command("--fixture 127.0.0.1:7000 --reports reports {options}")
    expect answer("") == "NEXT\n"
    scene(process)
  })
}

// Sends a reply, and returns the next request.
fn answer(reply: Str) -> Text { write("fixture", reply, 1s)[0].body }

test "a board is tested and released in the fixture's own words" with scenarios {
  (reading, verdict) = each(("01", "PASS"), ("11", "REWORK"))
  with_shift(process => {
    expect answer("BOARD KB-1 01\n") == "LIFT\n"
    expect answer("OK\n") == "DRIVE 1\n"
    expect answer("00\r\n") == "PRESS 1 2\n"
    expect answer("OK\n") == "DRIVE 1\n"
    expect answer("{reading}\n") == "LIFT\n"
    expect answer("OK\n") == "DRIVE 1\n"
    expect answer("00\n") == "RELEASE KB-1 {verdict}\n"
    expect answer("OK\n") == "NEXT\n"
    _ = answer("END\n")
    expect process.wait_for_exit(1s) == 0
  })
}

fn expect_stop(process: HostProcess, message: Str) {
  expect process.wait_for_exit(1m) == 1
  expect process.stderr() == "matrix-short-finder: the fixture failed: {message}\n"
  expect process.stdout() == ""
}

test "a reply that isn't expected stops the shift, and is shown" with scenarios {
  with_shift(process => {
    expect answer("BOARD KB-1 01\n") == "LIFT\n"
    expect answer("ERROR robot jammed\n") == ""
    expect_stop(process, `it answered LIFT with "ERROR robot jammed"`)
  })
}

test "a fixture that hangs up hasn't ended the shift" with scenarios {
  with_shift(process => {
    close("fixture")
    expect_stop(process, "it hung up at NEXT")
  })
}

test "a fixture that hangs up partway through a reply has hung up" with scenarios {
  with_shift(process => {
    _ = answer("END")
    close("fixture")
    expect_stop(process, "it hung up at NEXT")
  })
}

test "a reply that isn't UTF-8 is shown too, and is never taken for a board" with scenarios {
  (start, end) = each(("ERROR T", "r offen"), ("BOARD KB-", " 1"))
  with_shift(process => {
    _ = write_bytes("fixture", concat([start, [0xfc], end, "\n"]), 1s)
    expect_stop(process, "it answered NEXT with \"{start}\u{fffd}{end}\"")
  })
}

test "a reply that never ends stops the shift" with scenarios {
  with_shift(process => {
    _ = answer("0".repeat(2 << 20))
    expect_stop(process, "its reply to NEXT is too long")
  })
}

// The fixture's side of a shift with one good board: each reply, and the request that it answers.
const dialogue: List<(Text, Text)> = [
  ("NEXT", "BOARD KB-1 1"),
  ("LIFT", "OK"),
  ("DRIVE 1", "0"),
  ("PRESS 1 1", "OK"),
  ("DRIVE 1", "1"),
  ("LIFT", "OK"),
  ("DRIVE 1", "0"),
  ("RELEASE KB-1 PASS", "OK"),
  ("NEXT", "END"),
]

test "no request takes a reply of more than 1 MiB, whether or not it ends" with scenarios {
  step = each(0..dialogue.size)
  ending = each("0", "\n")
  with_shift(process => {
    for (_, reply) in dialogue[..step] { _ = answer("{reply}\n") }
    _ = answer("0".repeat(1 << 20) + ending)
    expect process.wait_for_exit(1s) == 1
    expect process.stderr()
      == "matrix-short-finder: the fixture failed: its reply to {dialogue[step].0} is too long\n"
  })
}

test "a reply of exactly 1 MiB is taken" with scenarios {
  with_shift(_ => {
    start = "BOARD KB-1 1"
    expect answer(start.pad_end((1 << 20) - 1, '0') + "\n") == "LIFT\n"
  })
}

test "the next board can take hours, but a move can't" with scenarios {
  with_shift(process => {
    expect process.wait_for_exit(3h) is none
    expect answer("BOARD KB-1 01\n") == "LIFT\n"
    expect_stop(process, "it didn't answer")
  })
}

test "a fixture that can't be reached, and a limit that's too small" with scenarios {
  scenarios.run(main, autostart: false, () => {
    arguments = "--fixture 127.0.0.1:7000 --reports reports"
    unreached = run_command(arguments)
    expect unreached.exit_code == 1 and unreached.stderr.contains("can't reach the fixture")
    too_small = run_command("{arguments} --max-file-bytes 511")
    expect too_small.exit_code == 2 and too_small.stderr.contains("must be at least 512")
  })
}

test "the wrong board for the map is named, and the fixture is asked nothing more" with scenarios {
  with_shift(options: "--map pad.map", scene: process => {
    expect answer("BOARD KB-1 1111/1111/0111\n") == ""
    expect process.wait_for_exit(1s) == 1
    expect process.stdout() == ""
    expect process.stderr()
      == "matrix-short-finder: KB-1 stays in the fixture, as its keys differ from the map's at R3C1\n"
  })
}

test "a map that can't be used is refused before the fixture is tried" with scenarios {
  (file, reason) = each(
    ("missing.map", `"missing.map": no such file or folder`),
    ("bad.map", `line 1: A\x1b isn't one word of printable characters`),
  )

  scenarios.run(main, autostart: false, () => {
    write_file("bad.map", "row 1: A\x1b\n")
    refused = run_command("--fixture 127.0.0.1:7000 --reports reports --map {file}")
    expect refused.exit_code == 2 and refused.stdout == ""
    expect refused.stderr == "matrix-short-finder: can't use the map: {reason}\n"
  })
}

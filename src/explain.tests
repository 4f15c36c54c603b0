import grants
import system { FakeStdout }
import ./circuit { Circuit, Plan, key, plant }
import ./filed_scans { scans_text }
import ./filer { Filer, Filing }
import ./fixture { Fixture }
import ./sample_map { DrawnVariant, pad, pad_with_optional }
import ./sample_scans { good_scans }
import ./simulated_fixture { SimulatedFixture }
import ./station { run_shift }

with Fixture = SimulatedFixture {}, Stdout, Console = FakeStdout.new()

test "a map keeps any variant's verdict and scans, which explain as its shift reported" (
  drawn: DrawnVariant,
  plan: Plan,
) {
  (board_map, bits) =
    each((drawn.design.map(), drawn.design.layout()), (drawn.map(), drawn.layout()))

  // The board has a fifth row and a fifth column, which have no keys.
  circuit = plant(bits.replace("/", "0/") + "0/00000", plan)
  var filer = Filer.open(grants.writable("reports"), 65_536, 1 << 20)
  for map in [some(board_map), none] {
    Fixture.circuits.push(circuit)
    run_shift(edit filer, 65_536, map)
  }

  (mapped, plain) = (Filer.file.calls[0].args, Filer.file.calls[1].args)
  expect Fixture.released[0] == Fixture.released[1] and mapped.scans == plain.scans
  (verdict, faults) = mapped.report.cut('\n')
  expect explain(board_map, mapped.scans)
    == if verdict == "PASS KB-1" { some("no faults\n") } else { faults }
}

// TAB is R2C1, which this board lacks.
test "a key that the board lacks is never a suspect, even if its crossing reads" {
  map = pad_with_optional("TAB")
  bridged = Circuit("1111/0111/1111", [:pads_touch(key(1, 0))])
  expect explain(map, scans_text(bridged.scans()))
    == "  unexplained: row 2 reached column 1 when it shouldn't\n"

  shorted = Circuit("1111/0111/1111", [:rows_touch(0, 1), :pads_touch(key(0, 0))])
  expect explain(map, scans_text(shorted.scans()))
    == "  row short: rows 1, 2 are joined\n  stuck switch: ESC is closed with nothing pressed\n"
}

test "scans that press no key are refused, even if every key is optional" {
  map = BoardMap.parse("row 1: A\ncolumn 1: A\noptional: A\n")
  expect explain(map, "idle: nothing\nidle: nothing\n") fails BadScans { reason }
    and reason == "it presses no key"
}

test "scans that press other keys than the map's are refused, at the first that differs" {
  (lost, added, at) = each(
    ("press R1C1: R1C1\n", "", "R1C1"),
    ("press R3C4: R3C4\n", "press R3C4: R3C4\npress R10C1: R10C1\npress R4C2: R4C2\n", "R4C2"),
    ("press R3C4: R3C4\n", "press R2C5: R2C5\n", "R2C5"),
    ("press R1C3: R1C3\n", "press R2C5: R2C5\n", "R1C3"),
  )

  expect explain(pad(), good_scans().replace(lost, added)) fails BadScans { reason }
    and reason == "the keys that it presses differ from the map's at {at}"
}

test "a second press, a press out of order and an idle scan in between are refused" {
  (lost, added, line) = each(
    ("press R1C2: R1C2\n", "press R1C2: R1C2\npress R1C2: nothing\n", 4),
    ("press R3C4: R3C4\n", "press R3C4: R3C4\npress R3C4: nothing\n", 14),
    ("press R1C1: R1C1\npress R1C2: R1C2\n", "press R1C2: R1C2\npress R1C1: R1C1\n", 2),
    ("press R1C2: R1C2\n", "press R1C2: R1C2\nidle: nothing\n", 4),
    ("press R3C4: R3C4\n", "press R3C4: R3C4\nidle: nothing\n", 14),
  )

  map = each(pad(), pad_with_optional("ESC Q C"))
  expect explain(map, good_scans().replace(lost, added)) fails BadScans { reason }
    and reason == "line {line} isn't as a shift files it"
}

test "a row or a column with a huge number takes no room" {
  far = "R5000000000C7000000000"
  map = BoardMap.parse("row 5000000000: A\ncolumn 7000000000: A\n")
  expect explain(map, "idle: nothing\npress {far}: {far}\nidle: nothing\n") == "no faults\n"
}

import ./circuit { Circuit, grid, key }
import ./limit { fit }

test "each scan is a line of the crossings that read" {
  circuit = Circuit("11/10", [:rows_touch(0, 1), :pad_lifted(key(1, 0))])
  expect scans_text(circuit.scans())
    == "idle: nothing\npress R1C1: R1C1 R2C1\npress R1C2: R1C2 R2C2\npress R2C1: nothing\n"
      + "idle: nothing\n"
}

test "a scan of a large board names every crossing that read" {
  named = List.filled_by(40, at => "R100C{at + 1}").join(" ")
  bits = grid(("0".repeat(40) + "/").repeat(99) + "1".repeat(40))
  expect scans_text([Scan { pressed: none, read: bits.keys() }]) == "idle: {named}\n"
}

fn refusal(text: Str) -> Text {
  _ = parse_scans(text) catch e { return e.reason }
  "accepted"
}

type Crossings = List<Key> where it.size <= 5

fn drawn_scan(pressed: Key?, read: Crossings) -> Scan {
  Scan { pressed, read: Set.of(read).keys().sorted() }
}

test "scans read back just as they were filed" (
  first: Crossings,
  presses: List<(Key, Crossings)>,
  last: Crossings,
) {
  scans = [drawn_scan(none, first)]
    + presses.map(((pressed, read)) => drawn_scan(pressed, read))
    + [drawn_scan(none, last)]
  expect parse_scans(scans_text(scans)) == scans
}

test "a file that was cut is refused as cut, wherever that was" {
  text = scans_text(
    Circuit("11111/11111/11111/11111", [:rows_touch(0, 1), :pads_touch(key(0, 0))]).scans()
  )
  expect refusal(fit(text, each(512..text.size))) == "it was cut at the size limit"
  expect refusal(fit("x".repeat(600), 512)) == "it was cut at the size limit"
}

test "a line that no shift would write is named" {
  line = each(
    "",
    "PASS KB-1",
    "press R1C1",
    "press R1C1:",
    "press R1C1: ",
    "press R1C1: R1C1 ",
    "press R1C1: R1C1\r",
    "press R1C1:  R1C1",
    "press R1C1: R1C1 nothing",
    "press R1C1: R1C1 R1C1",
    "press R1C1: R1C2 R1C1",
    "press R1C1: R10C1 R9C2",
    "press R1C1: R01C1",
    "press R0C1: nothing",
    "press R1C+1: nothing",
    "press R1: nothing",
    "press ESC: ESC",
    "press R1C1: R99999999999999999999C1",
  )

  expect refusal("idle: nothing\n{line}\nidle: nothing\n") == "line 2 isn't as a shift files it"
}

// Its last line could have lost a key, or the last digit of one.
expect refusal("idle: nothing\npress R1C1: R1C1\nidle: R1C1") == "line 3 isn't as a shift files it"

test "there has to be an idle scan at each end" {
  text = each(
    "",
    "idle: nothing\n",
    "idle: nothing\npress R1C1: R1C1\n",
    "press R1C1: R1C1\nidle: nothing\n",
  )

  expect refusal(text) == "it doesn't have an idle scan first and another last"
}

import ./circuit { key }
import ./sample_map { pad, pad_text }

test "each line is a branch, with its keys in the order that they're written" {
  expect pad().branches == [
    Branch { trace: :row(0), keys: [key(0, 0), key(0, 1), key(0, 2), key(0, 3)] },
    Branch { trace: :row(1), keys: [key(1, 3), key(1, 2), key(1, 1), key(1, 0)] },
    Branch { trace: :row(2), keys: [key(2, 1), key(2, 0)] },
    Branch { trace: :row(2), keys: [key(2, 2), key(2, 3)] },
    Branch { trace: :column(0), keys: [key(0, 0), key(1, 0), key(2, 0)] },
    Branch { trace: :column(1), keys: [key(0, 1), key(1, 1), key(2, 1)] },
    Branch { trace: :column(2), keys: [key(2, 2), key(1, 2), key(0, 2)] },
    Branch { trace: :column(3), keys: [key(0, 3), key(1, 3), key(2, 3)] },
  ]
}

test "line endings, spacing, comments and a byte-order mark don't change a map" {
  file = each(
    concat([pad_text.replace("\n", "\r\n")]),
    concat([pad_text.replace(" ", " \t").replace("\n", " \n  \n ")]),
    concat([pad_text.trim()]),
    concat(["\u{feff}", pad_text]),
    concat(["# Pr", [0xfc], "fung\n", pad_text]),
  )

  expect BoardMap.parse(file) == pad()
}

test "any printable word is a label" {
  label = each("#", ":", "a", "row", "R9C9", "nothing", "optional:", "Ü", "←")
  map = BoardMap.parse("column 7: {label}\nrow 3: A {label}\ncolumn 2: A\nrow 4:\n")
  expect map.labels == Map.of_pairs([(key(2, 1), "A"), (key(2, 6), copy label)])
}

fn refusal(file: [u8]) -> Text {
  _ = BoardMap.parse(file) catch e { return e.reason }
  "accepted"
}

test "a label that breaks a rule is named" {
  (file, reason) = each(
    ("row 1: A B\ncolumn 1: A", "line 1: B is in no column"),
    ("row 1: A\ncolumn 1: A B", "line 2: B is in no row"),
    ("row 1: A A\ncolumn 1: A", "line 1: A is among the rows twice"),
    ("row 1: A\nrow 1: A\ncolumn 1: A", "line 2: A is among the rows twice"),
    ("row 1: A\nrow 2: A\ncolumn 1: A", "line 2: A is among the rows twice"),
    ("row 1: A\ncolumn 1: A\ncolumn 2: A", "line 3: A is among the columns twice"),
    ("row 1: A B\ncolumn 2: B A", "line 1: A and B are both at R1C2"),
    ("row 1: A\nrow 1: B\ncolumn 2: B\ncolumn 2: A", "line 2: A and B are both at R1C2"),
    ("row 1: A\x1bB\ncolumn 1: A\x1bB", "line 1: A\x1bB isn't one word of printable characters"),
    ("row 1: A\u{a0}B", "line 1: A\u{a0}B isn't one word of printable characters"),
  )

  expect refusal(file) == reason
}

expect refusal(concat(["\nrow 1: A", [0xfc]])) == "line 2: A\u{fffd} isn't UTF-8"

test "a line that gives no trace is named, counting the lines that are skipped" {
  line = each(
    "row 1 A",
    "row 1",
    "row: A",
    "row 0: A",
    "row -1: A",
    "row +1: A",
    "row 1 2: A",
    "col 1: A",
    "row 99999999999999999999: A",
    "optional",
    "optional A",
    "optional 1: A",
    "Optional: A",
  )

  expect refusal("# Pad\n\n{line}\ncolumn 1: A\n")
    == `line 3: expected "row N:" or "column N:", with N counted from 1, or "optional:"`
}

test "optional keys may be listed on any lines, anywhere, and change nothing else" {
  map = BoardMap.parse(
    each(
      "{pad_text}optional: TAB C",
      "optional: C\noptional:\n{pad_text}optional: TAB\n",
      pad_text.replace("row 3: X", " optional\t:C \t TAB\r\n# optional: Q\nrow 3: X"),
    )
  )

  expect map == BoardMap { ..pad(), optional: Set.of([key(1, 0), key(2, 3)]) }
}

expect BoardMap.parse("optional:\n{pad_text}") == pad() and pad().optional.is_empty()

test "an optional label that has no place, or is listed twice, is named" {
  (file, reason) = each(
    ("optional: A", "line 1: A is in no row"),
    ("row 1: A\ncolumn 1: A\noptional: A a", "line 3: a is in no row"),
    ("optional: B\nrow 1: A B\ncolumn 1: A", "line 2: B is in no column"),
    ("optional: B\nrow 1: A\ncolumn 1: A B", "line 3: B is in no row"),
    ("row 1: A\ncolumn 1: A\noptional: A A", "line 3: A is listed as optional twice"),
    ("optional: A\nrow 1: A\ncolumn 1: A\noptional: A", "line 4: A is listed as optional twice"),
    ("optional: A\x1bB", "line 1: A\x1bB isn't one word of printable characters"),
  )

  expect refusal(file) == reason
}

test "a map needs a key" {
  expect refusal(each("", "# Pad\n\n", "row 1:\ncolumn 1:\n", "optional:\n")) == "it has no keys"
}

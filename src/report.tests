import ./circuit { key }
import ./sample_map { pad }

expect report_text("KB-1", []) == "PASS KB-1\n"

test "each kind of fault has its own line, with rows and columns counted from 1" {
  faults: [Fault] = [
    :row_short([0, 2]),
    :column_short([1, 2, 11]),
    :open(:trace(:row(3), [key(3, 4), key(3, 5)])),
    :open(:trace(:column(6), [key(0, 6), key(1, 6)])),
    :open(:key(key(1, 0))),
    :stuck([key(1, 3)]),
    :stuck([key(0, 4), key(2, 4)]),
    :unexplained(key(4, 7)),
  ]

  expect report_text("KB-2", faults).lines() == [
    "FAIL KB-2: 8 faults",
    "  row short: rows 1, 3 are joined",
    "  column short: columns 2, 3, 12 are joined",
    "  open trace: row 4 doesn't reach R4C5 R4C6",
    "  open trace: column 7 doesn't reach R1C7 R2C7",
    "  open trace: R2C1 doesn't read when pressed",
    "  stuck switch: R2C4 is closed with nothing pressed",
    "  stuck switch: at least one of R1C5 R3C5, which a short makes read alike",
    "  unexplained: row 5 reached column 8 when it shouldn't",
  ]
}

test "with a map, keys have their labels, and rows and columns keep their numbers" {
  faults: [Fault] = [
    :row_short([0, 2]),
    :column_short([1, 2]),
    :open(:key(key(1, 0))),
    :stuck([key(1, 3)]),
    :stuck([key(0, 0), key(2, 0)]),
    :unexplained(key(0, 1)),
  ]

  expect report_text("KB-2", faults, pad()).lines() == [
    "FAIL KB-2: 6 faults",
    "  row short: rows 1, 3 are joined",
    "  column short: columns 2, 3 are joined",
    "  open trace: TAB doesn't read when pressed",
    "  stuck switch: D is closed with nothing pressed",
    "  stuck switch: at least one of ESC SHIFT, which a short makes read alike",
    "  unexplained: row 1 reached column 2 when it shouldn't",
  ]
}

test "a fault on a large board names every one of its rows, columns or keys" {
  traces: List<Size> = List.filled_by(40, at => at)
  keys = traces.map(column => key(99, column))
  listed = List.filled_by(40, at => "{at + 1}").join(", ")
  named = List.filled_by(40, at => "R100C{at + 1}").join(" ")
  faults: [Fault] = [
    :row_short(traces),
    :column_short(traces),
    :open(:trace(:row(99), keys)),
    :stuck(keys),
  ]

  expect report_text("KB-3", faults).lines() == [
    "FAIL KB-3: 4 faults",
    "  row short: rows {listed} are joined",
    "  column short: columns {listed} are joined",
    "  open trace: row 100 doesn't reach {named}",
    "  stuck switch: at least one of {named}, which a short makes read alike",
  ]
}

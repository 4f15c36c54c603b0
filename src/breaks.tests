import ./board_map { BoardMap }
import ./circuit { Circuit, Defect, grid, key }
import ./diagnosis { diagnose }
import ./report { report_text }
import ./sample_map { DrawnMap, DrawnVariant, pad, pad_layout, pad_with_optional }

// The report's lines on open traces, for a board on which just these keys are silent.
fn reported(map: BoardMap, layout: Str, silent: [Key]) -> List<Text> {
  circuit = Circuit(layout, silent.map(at => Defect.pad_lifted(at)))
  report = report_text("KB-1", diagnose(circuit.layout.keys(), circuit.scans(), map), map)
  report.lines()[1..].map(line => copy line.trim_prefix("  open trace: "))
}

fn on_pad(silent: Str, map: BoardMap = pad(), layout: Str = pad_layout) -> List<Text> {
  labels = silent.words().list()
  keys = grid(layout).keys().filter(at => map.label(at) is some(label) and labels.has(label))
  reported(map, layout, keys)
}

test "a break is placed after the last key that reads, or at the contact" {
  expect on_pad("A TAB") == ["row 2 is broken between S and A, and doesn't reach A TAB"]
  expect on_pad("X S W")
    == ["column 3 is broken between its contact and X, and doesn't reach X S W"]
}

test "a trace isn't blamed for one key, nor for keys that come before one that reads" {
  expect on_pad("E") == ["E doesn't read when pressed"]
  expect on_pad("D S A") == ["A", "S", "D"].map(label => "{label} doesn't read when pressed")
  expect on_pad("ESC W E")
    == ["row 1 is broken between Q and W, and doesn't reach W E", "ESC doesn't read when pressed"]
}

test "each branch of a fork is broken by itself, and the earlier line wins a tie" {
  expect on_pad("Z SHIFT X C") == [
    "row 3 is broken between its contact and Z, and doesn't reach Z SHIFT",
    "row 3 is broken between its contact and X, and doesn't reach X C",
  ]

  expect on_pad("S W E")
    == ["row 1 is broken between Q and W, and doesn't reach W E", "S doesn't read when pressed"]

  columns_first = BoardMap.parse(sample_map.pad_text.lines().reversed().join("\n"))
  expect on_pad("S W E", columns_first)
    == ["column 3 is broken between X and S, and doesn't reach S W", "E doesn't read when pressed"]
}

test "a run is listed whole, even if an earlier break explains part of it" {
  expect on_pad("D S A TAB X W") == [
    "row 2 is broken between its contact and D, and doesn't reach D S A TAB",
    "column 3 is broken between its contact and X, and doesn't reach X S W",
  ]
}

test "two lifted pads only get a trace blamed if they're the last two on a branch" {
  keys = grid(pad_layout).keys()
  pairs = keys.flat_map(a => keys.filter(b => a < b).map(b => [a, b]))
  expect pairs.count(pair => reported(pad(), pad_layout, pair).size == 1) == pad().branches.size
}

// Row 2 runs D S A TAB, from its last column to its first.
test "a run passes over the keys that the board lacks, wherever they are" {
  (row_2, silent, line) = each(
    ("0111", "S A", "row 2 is broken between D and S, and doesn't reach S A"),
    ("1011", "S TAB", "row 2 is broken between D and S, and doesn't reach S TAB"),
    ("1101", "A TAB", "row 2 is broken between D and A, and doesn't reach A TAB"),
    ("1100", "A TAB", "row 2 is broken between its contact and A, and doesn't reach A TAB"),
    ("0111", "A", "A doesn't read when pressed"),
    ("0000", "E", "E doesn't read when pressed"),
  )

  expect on_pad(silent, pad_with_optional("D S A TAB"), "1111/{row_2}/1111") == [copy line]
}

test "an optional key that's on the board ends a run, or is part of it, like any other" {
  map = pad_with_optional("TAB")
  expect on_pad("S A", map) == ["A doesn't read when pressed", "S doesn't read when pressed"]
  expect on_pad("A TAB", map) == ["row 2 is broken between S and A, and doesn't reach A TAB"]
}

// A plain model of which breaks are blamed. It works on labels, and shares nothing with
// locate_breaks. A line's run is its silent keys from the far end back to the first that isn't
// silent, passing over those that the board lacks. The run with the most keys not yet explained is
// blamed, two at least, and the earlier line on a tie, until there's none. Each is reported in that
// order, with its whole run, and the other silent keys follow.
fn by_the_rule(lines: [(Text, List<Text>)], silent: [Text], lacking: [Text] = []) -> List<Text> {
  var said = List<Text>(), left = copy silent
  loop {
    var most = 1, blamed: (Text, List<Text>)? = none
    for (trace, labels) in lines {
      var run = List<Text>(), before = "its contact"
      for _, label in reverse labels {
        if lacking.has(label) { continue }
        if not silent.has(label) {
          before = label
          break
        }

        run.insert(0, label)
      }

      fresh = run.count(label => left.has(label))
      if fresh > most {
        most = fresh
        place = "between {before} and {run[0]}"
        blamed = ("{trace} is broken {place}, and doesn't reach {run.join(" ")}", run)
      }
    }

    (words, explained) = blamed else break
    said.push(words)
    left.retain(label => not explained.has(label))
  }

  said + left.map(label => "{label} doesn't read when pressed")
}

test "any silent keys on any map are reported by the rule" (drawn: DrawnMap, dead: [Bool; 16]) {
  silent = grid(drawn.layout()).keys().filter(at => dead[at.row * 4 + at.column])
  expect reported(drawn.map(), drawn.layout(), silent)
    == by_the_rule(drawn.lines(), silent.map(sample_map.label_at))
}

test "any silent keys on any variant of a board are reported by the rule" (
  drawn: DrawnVariant,
  dead: [Bool; 16],
) {
  keys = grid(drawn.layout()).keys()
  silent = keys.filter(at => dead[at.row * 4 + at.column])
  lacking = grid(drawn.design.layout()).keys().filter(at => not keys.has(at))
  expect reported(drawn.map(), drawn.layout(), silent) == by_the_rule(
    drawn.design.lines(),
    silent.map(sample_map.label_at),
    lacking.map(sample_map.label_at),
  )
}

// A map of a board: the label that's printed by each key, the order in which each trace reaches its
// keys, and which of them a board may lack. README.md has the format.
import ./opens { Trace }
import ./scan { Key, parse_position }

// One line of a map. Its keys are in order from the fixture's contact outward.
pub data Branch { trace: Trace, keys: List<Key> }

pub spec fn Branch.is_on_its_trace(self) -> Bool {
  every key in @keys { @trace.holds(key) }
}

pub type BoardMap {
  pub readonly branches: List<Branch>,
  labels: Map<Key, Text>,
  optional: Set<Key>,
}
  claim every branch in @branches { branch.is_on_its_trace() }

pub data BadMap { reason: Text }

// A line as it's written, before its labels have been placed.
data Line { number: Int, trace: Trace, labels: List<Text> }

pub spec fn BoardMap.has(self, key: Key) -> Bool { @labels.has(key) }

pub spec fn BoardMap.is_optional(self, key: Key) -> Bool { @optional.has(key) }

// A board with these keys has one here that the map doesn't, or lacks one that isn't optional.
spec fn BoardMap.differs_at(self, keys: [Key], at: Key) -> Bool {
  if keys.has(at) { not @has(at) } else { @has(at) and not @is_optional(at) }
}

pub spec fn BoardMap.fits(self, keys: [Key]) -> Bool {
  every key: Key { not @differs_at(keys, key) }
}

pub fn BoardMap.label(self, key: Key) -> Text? { @labels.get(key) }

// The branches as they run on a board that has just these keys. They pass over any that it lacks.
pub fn BoardMap.branches_through(self, keys: [Key]) -> List<Branch> {
  claim result.size == @branches.size and every at, branch in @branches {
    result[at].trace == branch.trace and result[at].keys == branch.keys.filter(key => keys.has(key))
  }

  claim every branch in result { branch.is_on_its_trace() }

  given = Set.of(keys)
  @branches.map(branch => {
    Branch { trace: branch.trace, keys: branch.keys.filter(key => given.has(key)) }
  })
}

// Returns the first crossing, by row and then column, that keeps these keys from fitting the map.
pub fn BoardMap.first_difference(self, keys: [Key]) -> Key? {
  claim (result is none) == @fits(keys)
  claim if result is some(first) {
    @differs_at(keys, first) and every key: Key {
      if key.row < first.row or (key.row == first.row and key.column < first.column) {
        not @differs_at(keys, key)
      }
    }
  }

  given = Set.of(keys)
  extra = keys.filter(key => not @labels.has(key))
  missing = @labels.keys().filter(key => not given.has(key) and not @optional.has(key))
  (extra + missing).min()
}

pub fn BoardMap.parse(file: [u8]) -> BoardMap {
  contents = file.strip_prefix("\u{feff}") else file
  var lines = List<Line>(), optional_labels = List<(Int, Text)>()
  for index, bytes in contents.lines() {
    line = bytes.trim()
    if line.is_empty() or line.starts_with("#") { continue }

    number = index + 1
    if line.cut(':') is (head, some(words)) and head.trim() == "optional" {
      for label in parse_labels(number, words) { optional_labels.push((number, label)) }
    } else {
      lines.push(parse_line(number, line))
    }
  }

  places = Places.of(lines)
  var branches = List<Branch>(), labels = Map<Key, Text>()
  for line in lines {
    var keys = List<Key>()
    for label in line.labels {
      invariant every key in keys { line.trace.holds(key) }

      key = places.key_of(line.number, label)
      if labels.put(key, label) is some(other) and other != label {
        fail bad_line(line.number, "{other} and {label} are both at {key.name()}")
      }

      keys.push(key)
    }

    branches.push(Branch { trace: line.trace, keys })
  }

  var optional = Set<Key>()
  for (number, label) in optional_labels {
    key = places.key_of(number, label)
    if optional.has(key) { fail bad_line(number, "{label} is listed as optional twice") }
    optional.add(key)
  }

  if labels.is_empty() { fail BadMap { reason: "it has no keys" } }
  BoardMap { branches, labels, optional }
}

// The row and the column that each label is listed in.
data Places { rows: Map<Text, Size>, columns: Map<Text, Size> }

spec fn Places.has(self, label: Text, trace: Trace) -> Bool {
  match trace {
    :row(row) => @rows.get(label) == row
    :column(column) => @columns.get(label) == column
  }
}

spec fn Places.has_all(self, lines: [Line]) -> Bool {
  every line in lines {
    every label in line.labels { @has(label, line.trace) }
  }
}

fn Places.of(lines: [Line]) -> Places {
  claim if succeeds { result.has_all(lines) }

  var places = Places { rows: Map(), columns: Map() }
  for lines_done, line in lines {
    for done, label in line.labels {
      invariant places.has_all(lines[..lines_done])
      invariant every placed in line.labels[..done] { places.has(placed, line.trace) }

      (earlier, among) = match line.trace {
        :row(row) => (places.rows.put(label, row), "rows")
        :column(column) => (places.columns.put(label, column), "columns")
      }

      if earlier is not none {
        fail bad_line(line.number, "{label} is among the {among} twice")
      }
    }
  }

  places
}

// `number` is the line to blame if the label has no place.
fn Places.key_of(self, number: Int, label: Text) -> Key {
  row = @rows.get(label) else fail bad_line(number, "{label} is in no row")
  column = @columns.get(label) else fail bad_line(number, "{label} is in no column")
  Key { row, column }
}

// Reads a line such as "row 2: D S A TAB".
fn parse_line(number: Int, bytes: [u8]) -> Line {
  (head, rest) = bytes.cut(':')
  (some(trace), some(words)) = (parse_trace(head), rest) else fail bad_line(
    number,
    `expected "row N:" or "column N:", with N counted from 1, or "optional:"`,
  )

  Line { number, trace, labels: parse_labels(number, words) }
}

fn parse_labels(number: Int, words: [u8]) -> List<Text> {
  var labels = List<Text>()
  for word in words.words() {
    label = word.utf8() else fail bad_line(number, "{word.utf8_lossy()} isn't UTF-8")
    if label.char_list().any(char => char.is_unsafe_to_print() or char.is_space()) {
      fail bad_line(number, "{label} isn't one word of printable characters")
    }

    labels.push(label)
  }

  labels
}

fn parse_trace(head: [u8]) -> Trace? {
  match (try head.utf8()).words().list() {
    ["row", digits] => :row(try parse_position(digits))
    ["column", digits] => :column(try parse_position(digits))
    else => none
  }
}

fn bad_line(number: Int, problem: Str) -> BadMap { BadMap { reason: "line {number}: {problem}" } }

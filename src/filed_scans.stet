// Reads back a file of scans that a shift wrote.
import ./limit { was_cut }
import ./report { scan_line }
import ./scan { Key, Scan, parse_position }

pub data BadScans { reason: Text }

// Takes only lines that a shift could have written. Which keys they press is left to the caller.
pub fn parse_scans(text: Str) -> List<Scan> {
  if was_cut(text) { fail BadScans { reason: "it was cut at the size limit" } }

  var scans = List<Scan>(), rest = text
  while not rest.is_empty() {
    (line, after) = rest.cut('\n')
    (some(scan), some(later)) = (parse_scan(line), after) else fail bad_line(scans.size + 1)
    scans.push(scan)
    rest = later
  }

  [Scan { pressed: none, .. }, .., Scan { pressed: none, .. }] = scans
    else fail BadScans { reason: "it doesn't have an idle scan first and another last" }

  scans
}

pub fn bad_line(number: Int) -> BadScans {
  BadScans { reason: "line {number} isn't as a shift files it" }
}

// Reads a line such as "press R1C2: R1C2 R2C2".
fn parse_scan(line: Str) -> Scan? {
  (title, some(names)) = line.cut_text(": ") else return none
  pressed: Key? = if title == "idle" {
    none
  } else {
    try parse_key(try title.strip_prefix("press "))
  }

  var read = List<Key>()
  if names != "nothing" {
    for name in names.split(' ') { read.push(try parse_key(name)) }
  }

  if any at in 1..read.size { read[at - 1] >= read[at] } { return none }

  // This refuses other spellings, such as R01C2.
  scan = Scan { pressed, read }
  if scan_line(scan) == "{line}\n" { scan } else { none }
}

fn parse_key(name: Str) -> Key? {
  (row, column) = (try name.strip_prefix("R")).cut('C')
  Key { row: try parse_position(row), column: try parse_position(try column) }
}

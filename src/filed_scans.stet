// Reads back a file of scans that a shift wrote.
import ./limit { was_cut }
import ./report { scan_line }
import ./scan { Key, Scan, are_in_order, is_well_formed, parse_position }
import ./scans_format { file_of, file_splits, line_of, line_splits, name_of, names_of }

pub data BadScans { reason: Text }

// Takes only lines that a shift could have written. Which keys they press is left to the caller.
pub fn parse_scans(text: Str) -> List<Scan> {
  // Nothing in the file is skipped, and nothing is added.
  claim if succeeds { text.bytes == file_of(result) and is_well_formed(result) }

  // Whatever a shift files uncut reads back the same.
  claim every filed: List<Scan> {
    if is_well_formed(filed) and text.bytes == file_of(filed) { succeeds and result == filed }
  }

  // The notice of a cut has a bracket, and no scan's line does.
  prove every filed: List<Scan> { not file_of(filed).has('[') }
  if was_cut(text) { fail BadScans { reason: "it was cut at the size limit" } }

  var scans = List<Scan>(), rest = text
  while not rest.is_empty() {
    invariant text.bytes == file_of(scans) + rest.bytes
    invariant every scan in scans { are_in_order(scan.read) }
    invariant every filed: List<Scan> {
      if is_well_formed(filed) and text.bytes == file_of(filed) {
        scans.size <= filed.size
          and scans == filed[..scans.size]
          and rest.bytes == file_of(filed[scans.size..])
      }
    }

    (line, after) = rest.cut('\n')
    prove every filed: List<Scan> {
      if is_well_formed(filed) and text.bytes == file_of(filed) {
        scans.size < filed.size
          and line.bytes == line_of(filed[scans.size])
          and after is some(later)
          and later.bytes == file_of(filed[scans.size + 1..])
      }
    } by {
      file_splits(filed[scans.size..])
    }

    (some(scan), some(later)) = (parse_scan(line), after) else fail bad_line(scans.size + 1)
    scans.push(scan)
    rest = later
  }

  [Scan { pressed: none, .. }, .., Scan { pressed: none, .. }] = scans
    else fail BadScans { reason: "it doesn't have an idle scan first and another last" }

  scans
}

pub fn bad_line(number: Int) -> BadScans {
  BadScans { reason: "line {number} isn't as a shift files it" }
}

// Reads a line such as "press R1C2: R1C2 R2C2".
fn parse_scan(line: Str) -> Scan? {
  claim if result is some(scan) { line.bytes == line_of(scan) and are_in_order(scan.read) }
  claim every filed: Scan {
    if are_in_order(filed.read) and line.bytes == line_of(filed) { result == filed }
  } by {
    line_splits(filed)
  }

  (title, some(rest)) = line.cut(':') else return none
  pressed: Key? = if title == "idle" {
    none
  } else {
    try parse_key(try title.strip_prefix("press "))
  }

  names = try rest.strip_prefix(" ")
  read: List<Key> = if names == "nothing" { [] } else { try parse_keys(names) }
  if any at in 1..read.size { read[at - 1] >= read[at] } { return none }

  // This refuses other spellings, such as R01C2.
  scan = Scan { pressed, read }
  if scan_line(scan) == "{line}\n" { scan } else { none }
}

fn parse_keys(names: Str) -> List<Key>? {
  claim every filed: List<Key> {
    if not filed.is_empty() and names.bytes == names_of(filed) { result == filed }
  }

  words = names.split(' ').list()
  prove every filed: List<Key> {
    if not filed.is_empty() and names.bytes == names_of(filed) {
      words.size == filed.size and every at, word in words { word.bytes == name_of(filed[at]) }
    }
  }

  var keys = List<Key>()
  for done, word in words {
    invariant keys.size == done and every at in 0..done {
      every filed: Key {
        if words[at].bytes == name_of(filed) { keys[at] == filed }
      }
    }

    keys.push(try parse_key(word))
  }

  keys
}

fn parse_key(name: Str) -> Key? {
  claim every filed: Key {
    if name.bytes == name_of(filed) { result == filed }
  }

  (row, column) = (try name.strip_prefix("R")).cut('C')
  Key { row: try parse_position(row), column: try parse_position(try column) }
}

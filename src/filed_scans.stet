// Writes a file of scans and reads it back. Both are proved to follow the format at the end.
import ./limit { was_cut }
import ./scan { Key, Scan, are_in_order, is_well_formed, parse_position }

pub data BadScans { reason: Text }

// One line for each scan, with the crossings that read. A map never changes these.
pub fn scans_text(scans: [Scan]) -> Text {
  claim result.bytes == file_of(scans)

  var text = ""
  for scan in scans { text.add(scan_line(scan)) }
  text
}

fn scan_line(scan: Scan) -> Text {
  claim result.bytes == line_of(scan) + ['\n']

  title = if scan.pressed is some(key) { "press {key.name()}" } else { "idle" }
  names = scan.read.map(key => key.name()).join(" ")
  "{title}: {if scan.read.is_empty() { "nothing" } else { names }}\n"
}

// Takes only lines that a shift could have written. Which keys they press is left to the caller.
pub fn parse_scans(text: Str) -> List<Scan> {
  // Nothing in the file is skipped, and nothing is added.
  claim if succeeds { text.bytes == file_of(result) and is_well_formed(result) }

  // Whatever a shift files uncut reads back the same.
  claim every filed: List<Scan> {
    if is_well_formed(filed) and text.bytes == file_of(filed) { succeeds and result == filed }
  }

  // The notice of a cut has a bracket, and no scan's line does.
  prove every filed: List<Scan> { not file_of(filed).has('[') }
  if was_cut(text) { fail BadScans { reason: "it was cut at the size limit" } }

  var scans = List<Scan>(), rest = text
  while not rest.is_empty() {
    invariant text.bytes == file_of(scans) + rest.bytes
    invariant every scan in scans { are_in_order(scan.read) }
    invariant every filed: List<Scan> {
      if is_well_formed(filed) and text.bytes == file_of(filed) {
        scans.size <= filed.size
          and scans == filed[..scans.size]
          and rest.bytes == file_of(filed[scans.size..])
      }
    }

    (line, after) = rest.cut('\n')
    prove every filed: List<Scan> {
      if is_well_formed(filed) and text.bytes == file_of(filed) {
        scans.size < filed.size
          and line.bytes == line_of(filed[scans.size])
          and after is some(later)
          and later.bytes == file_of(filed[scans.size + 1..])
      }
    } by {
      file_splits(filed[scans.size..])
    }

    (some(scan), some(later)) = (parse_scan(line), after) else fail bad_line(scans.size + 1)
    scans.push(scan)
    rest = later
  }

  [Scan { pressed: none, .. }, .., Scan { pressed: none, .. }] = scans
    else fail BadScans { reason: "it doesn't have an idle scan first and another last" }

  scans
}

pub fn bad_line(number: Int) -> BadScans {
  BadScans { reason: "line {number} isn't as a shift files it" }
}

// Reads a line such as "press R1C2: R1C2 R2C2".
fn parse_scan(line: Str) -> Scan? {
  claim if result is some(scan) { line.bytes == line_of(scan) and are_in_order(scan.read) }
  claim every filed: Scan {
    if are_in_order(filed.read) and line.bytes == line_of(filed) { result == filed }
  } by {
    line_splits(filed)
  }

  (title, some(rest)) = line.cut(':') else return none
  pressed: Key? = if title == "idle" {
    none
  } else {
    try parse_key(try title.strip_prefix("press "))
  }

  names = try rest.strip_prefix(" ")
  read: List<Key> = if names == "nothing" { [] } else { try parse_keys(names) }
  if any at in 1..read.size { read[at - 1] >= read[at] } { return none }

  // This refuses other spellings, such as R01C2.
  scan = Scan { pressed, read }
  if scan_line(scan) == "{line}\n" { scan } else { none }
}

fn parse_keys(names: Str) -> List<Key>? {
  claim every filed: List<Key> {
    if not filed.is_empty() and names.bytes == names_of(filed) { result == filed }
  }

  words = names.split(' ').list()
  prove every filed: List<Key> {
    if not filed.is_empty() and names.bytes == names_of(filed) {
      words.size == filed.size and every at, word in words { word.bytes == name_of(filed[at]) }
    }
  }

  var keys = List<Key>()
  for done, word in words {
    invariant keys.size == done and every at in 0..done {
      every filed: Key {
        if words[at].bytes == name_of(filed) { keys[at] == filed }
      }
    }

    keys.push(try parse_key(word))
  }

  keys
}

fn parse_key(name: Str) -> Key? {
  claim every filed: Key {
    if name.bytes == name_of(filed) { result == filed }
  }

  (row, column) = (try name.strip_prefix("R")).cut('C')
  Key { row: try parse_position(row), column: try parse_position(try column) }
}

// The rest is the format, for proofs. It has to stay apart from the code that it checks.

spec fn name_of(key: Key) -> [u8] { "R{key.row + 1}C{key.column + 1}".bytes }

spec fn names_of(keys: [Key]) -> [u8] { keys.map(key => name_of(key)).join(" ") }

spec fn title_of(scan: Scan) -> [u8] {
  if scan.pressed is some(key) { "press ".bytes + name_of(key) } else { "idle".bytes }
}

spec fn reading_of(scan: Scan) -> [u8] {
  if scan.read.is_empty() { "nothing".bytes } else { names_of(scan.read) }
}

spec fn line_of(scan: Scan) -> [u8] { title_of(scan) + [':'] + [' '] + reading_of(scan) }

pub spec fn file_of(scans: [Scan]) -> [u8] { scans.flat_map(scan => line_of(scan) + ['\n']) }

proof fn names_are_plain(keys: [Key]) {
  claim every byte in names_of(keys) { byte is 'R' | 'C' | '0'..='9' | ' ' }
}

proof fn line_splits(scan: Scan) {
  claim line_of(scan).cut(':').0 == title_of(scan)
  claim line_of(scan).cut(':').1 == some([' '] + reading_of(scan))
  claim (reading_of(scan) == "nothing".bytes) == scan.read.is_empty()
  claim not line_of(scan).has('\n') and not line_of(scan).has('[')

  names_are_plain(scan.read)
}

proof fn file_splits(scans: [Scan]) {
  require not scans.is_empty()
  claim file_of(scans).cut('\n').0 == line_of(scans[0])
  claim file_of(scans).cut('\n').1 == some(file_of(scans[1..]))

  line_splits(scans[0])
  prove file_of(scans) == line_of(scans[0]) + ['\n'] + file_of(scans[1..])
}

// The format of a file of scans, for proofs. Both the code that writes one and the code that reads
// it back are proved to follow this.
import ./scan { Key, Scan }

pub spec fn name_of(key: Key) -> [u8] { "R{key.row + 1}C{key.column + 1}".bytes }

pub spec fn names_of(keys: [Key]) -> [u8] { keys.map(key => name_of(key)).join(" ") }

pub spec fn title_of(scan: Scan) -> [u8] {
  if scan.pressed is some(key) { "press ".bytes + name_of(key) } else { "idle".bytes }
}

pub spec fn reading_of(scan: Scan) -> [u8] {
  if scan.read.is_empty() { "nothing".bytes } else { names_of(scan.read) }
}

pub spec fn line_of(scan: Scan) -> [u8] { title_of(scan) + [':'] + [' '] + reading_of(scan) }

pub spec fn file_of(scans: [Scan]) -> [u8] { scans.flat_map(scan => line_of(scan) + ['\n']) }

proof fn names_are_plain(keys: [Key]) {
  claim every byte in names_of(keys) { byte is 'R' | 'C' | '0'..='9' | ' ' }
}

pub proof fn line_splits(scan: Scan) {
  claim line_of(scan).cut(':').0 == title_of(scan)
  claim line_of(scan).cut(':').1 == some([' '] + reading_of(scan))
  claim (reading_of(scan) == "nothing".bytes) == scan.read.is_empty()
  claim not line_of(scan).has('\n') and not line_of(scan).has('[')

  names_are_plain(scan.read)
}

pub proof fn file_splits(scans: [Scan]) {
  require not scans.is_empty()
  claim file_of(scans).cut('\n').0 == line_of(scans[0])
  claim file_of(scans).cut('\n').1 == some(file_of(scans[1..]))

  line_splits(scans[0])
  prove file_of(scans) == line_of(scans[0]) + ['\n'] + file_of(scans[1..])
}

// Files of scans of the sample pad. They're written out here, and not by the code that files them.
import ./circuit { Circuit, Defect, key }
import ./sample_map { pad_layout }
import ./scan { Key, Scan }

const pad_labels = ["ESC", "Q", "W", "E", "TAB", "A", "S", "D", "SHIFT", "Z", "X", "C"]

pub fn pad_key(label: Str) -> Key {
  at = pad_labels.find(label) else panic("no such label in a test")
  key(at / 4, at % 4)
}

// `silent` and `lacking` are labels, such as "A TAB".
pub fn pad_scans(defects: [Defect] = [], silent: Str = "", lacking: Str = "") -> Text {
  lifted = silent.words().map(label => Defect.pad_lifted(pad_key(label)))
  var circuit = Circuit(pad_layout, lifted + defects)
  for at in lacking.words().map(pad_key) { circuit.layout.rows[at.row][at.column] = false }

  var text = "idle: {reading(circuit.scan(none))}\n"
  for at in circuit.layout.keys() {
    circuit.press(at)
    text.add("press {crossing(at)}: {reading(circuit.scan(at))}\n")
  }

  text + "idle: {reading(circuit.scan(none))}\n"
}

pub fn good_scans() -> Text { pad_scans() }

fn reading(scan: Scan) -> Text {
  if scan.read.is_empty() { "nothing" } else { scan.read.map(crossing).join(" ") }
}

fn crossing(at: Key) -> Text { "R{at.row + 1}C{at.column + 1}" }

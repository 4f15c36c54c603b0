// Diagnoses a board that's already at rework, from its filed scans and a map.
import ./board_map { BoardMap }
import ./diagnosis { diagnose }
import ./filed_scans { BadScans, bad_line, parse_scans }
import ./report { explanation }
import ./scan { Key, press_each_key_once }

pub fn explain(map: BoardMap, scans_file: Str) -> Text {
  // Scans that don't press just the map's keys get no diagnosis.
  claim before diagnose(keys, scans, _) {
    map.fits(keys) and press_each_key_once(scans) and every key: Key {
      map.has(key) == any scan in scans { scan.pressed == key }
    }
  }

  scans = parse_scans(scans_file)
  if map.first_difference(scans.filter_map(scan => scan.pressed)) is some(at) {
    fail BadScans { reason: "the keys that it presses differ from the map's at {at.name()}" }
  }

  // A shift presses each key once, in order. With two presses, a key could be silent and also read.
  keys = map.keys()
  for done, scan in scans[1..scans.size - 1] {
    if done == keys.size or scan.pressed != keys[done] { fail bad_line(done + 2) }
  }

  explanation(diagnose(keys, scans, map), map)
}

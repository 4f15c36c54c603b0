// Diagnoses a board that's already at rework, from its filed scans and a map.
import ./board_map { BoardMap }
import ./diagnosis { diagnose }
import ./filed_scans { BadScans, bad_line, parse_scans }
import ./report { explanation }
import ./scan { Grid, Scan, is_walk, press_each_key_once }
import ./scans_format { file_of }

pub fn explain(map: BoardMap, scans_file: Str) -> Text {
  explanation(diagnose(map.keys(), read_walk(map, scans_file), map), map)
}

fn read_walk(map: BoardMap, scans_file: Str) -> List<Scan> {
  // It takes whatever a shift could have filed, uncut, of a board that the map fits.
  spec map_keys = map.keys()
  claim every filed: List<Scan> {
    if is_walk(filed, map_keys) and scans_file.bytes == file_of(filed) {
      succeeds and result == filed
    }
  }

  // And it takes nothing else.
  claim if succeeds {
    is_walk(result, map_keys)
      and press_each_key_once(result)
      and scans_file.bytes == file_of(result)
  }

  scans = parse_scans(scans_file)
  if map.first_difference(scans.filter_map(scan => scan.pressed)) is some(at) {
    fail BadScans { reason: "the keys that it presses differ from the map's at {at.name()}" }
  }

  // A shift presses each key once, in order. With two presses, a key could be silent and also read.
  keys = map.keys()
  for done, scan in scans[1..scans.size - 1] {
    if done == keys.size or scan.pressed != keys[done] { fail bad_line(done + 2) }
  }

  // The last key is pressed somewhere, so the presses didn't stop short.
  prove every at in 0..scans.size - 2 { at < keys.size and scans[at + 1].pressed == keys[at] }
  prove keys.is_empty() or any scan in scans { scan.pressed == keys[keys.size - 1] }

  scans
}

// A board's uncut scans are explained by the very faults that its shift found. The requirements
// are what test_board, walk and scans_text claim.
pub proof fn agrees_with_shift(map: BoardMap, layout: Grid, scans: [Scan], scans_file: Str) {
  require map.fits(layout.keys()), is_walk(scans, layout.keys()), scans_file.bytes == file_of(scans)
  claim read_walk(map, scans_file) succeeds
  claim if explain(map, scans_file) returns text {
    text == explanation(diagnose(layout.keys(), scans, map), map)
  }

  same_members_sorted(map.keys(), layout.keys(), (a, b) => a < b)
}

// Diagnoses a board that's already at rework, from its filed scans and a map.
import ./board_map { BoardMap }
import ./diagnosis { diagnose }
import ./filed_scans { BadScans, bad_line, file_of, parse_scans }
import ./report { explanation }
import ./scan { Grid, Key, Scan, are_in_order, is_walk, press_each_key_once }

pub fn explain(map: BoardMap, scans_file: Str) -> Text {
  (keys, scans) = read_walk(map, scans_file)
  explanation(diagnose(keys, scans, map), map)
}

// A shift presses every key of a board, so these say which of the map's optional keys it has.
fn pressed_keys(scans: [Scan]) -> List<Key> {
  claim are_in_order(result)
  claim every key: Key {
    result.has(key) == any scan in scans { scan.pressed == key }
  }

  Set.of(scans.filter_map(scan => scan.pressed)).keys().sorted()
}

// Returns the board's keys, and its scans.
fn read_walk(map: BoardMap, scans_file: Str) -> (List<Key>, List<Scan>) {
  // It takes whatever a shift could have filed, uncut, of a board that the map fits.
  claim every board: List<Key>, filed: List<Scan> {
    if is_walk_that_fits(filed, board, map) and scans_file.bytes == file_of(filed) {
      succeeds and result.0 == board and result.1 == filed
    }
  }

  // And it takes nothing else.
  claim if succeeds {
    is_walk_that_fits(result.1, result.0, map)
      and press_each_key_once(result.1)
      and scans_file.bytes == file_of(result.1)
  }

  scans = parse_scans(scans_file)
  keys = pressed_keys(scans)

  // Only one board has these scans, since both lists are in order and have the same keys.
  prove every board: List<Key> {
    if are_in_order(board) and is_walk(scans, board) { keys == board }
  } by {
    same_members_sorted(keys, board, (a, b) => a < b)
  }

  if map.first_difference(keys) is some(at) {
    fail BadScans { reason: "the keys that it presses differ from the map's at {at.name()}" }
  }

  // Even if all of the map's keys are optional, no shift tests a board that has none.
  if keys.is_empty() { fail BadScans { reason: "it presses no key" } }

  // A shift presses each key once, in order. With two presses, a key could be silent and also read.
  for done, scan in scans[1..scans.size - 1] {
    if done == keys.size or scan.pressed != keys[done] { fail bad_line(done + 2) }
  }

  // The last key is pressed somewhere, so the presses didn't stop short.
  prove every at in 0..scans.size - 2 { at < keys.size and scans[at + 1].pressed == keys[at] }
  prove any scan in scans { scan.pressed == keys[keys.size - 1] }

  (keys, scans)
}

spec fn is_walk_that_fits(scans: [Scan], keys: [Key], map: BoardMap) -> Bool {
  is_walk(scans, keys) and are_in_order(keys) and not keys.is_empty() and map.fits(keys)
}

// A board's uncut scans are explained by the very faults that its shift found. The requirements
// are what Board, test_board, walk and scans_text claim.
pub proof fn agrees_with_shift(map: BoardMap, layout: Grid, scans: [Scan], scans_file: Str) {
  require is_walk_that_fits(scans, layout.keys(), map), scans_file.bytes == file_of(scans)
  claim read_walk(map, scans_file) succeeds
  claim if explain(map, scans_file) returns text {
    text == explanation(diagnose(layout.keys(), scans, map), map)
  }
}

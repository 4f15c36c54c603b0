// Works out a board's faults from the symptoms of all its scans.
import ./board_map { BoardMap }
import ./breaks { is_placed, locate_breaks }
import ./opens { Break, Open, find_opens }
import ./scan { Key, Scan, Symptom, classify, press_each_key_once }
import ./shorts { Bridge, Shorts, is_unsplit }

pub type Fault =
  | row_short(rows: List<Size>)
  | column_short(columns: List<Size>)
  | stuck(suspects: List<Key>)  // At least one of these is closed. Shorts make them read alike.
  | open(Open)
  | unexplained(at: Key)  // It reads when it shouldn't, and no other fault says why.

// The symptoms show the fault at the rows, columns or keys that it names.
spec fn is_backed(fault: Fault, symptoms: [Symptom]) -> Bool {
  match fault {
    :row_short(rows) => not rows.is_empty()
      and every row in rows {
        any symptom in symptoms {
          symptom is :row_echo(a, b) and (a.row == row or b.row == row)
        }
      }
      and are_one_row_short(rows, symptoms)
    :column_short(columns) => not columns.is_empty()
      and every column in columns {
        any symptom in symptoms {
          symptom is :column_echo(a, b) and (a.column == column or b.column == column)
        }
      }
      and are_one_column_short(columns, symptoms)
    :stuck(suspects) => any key in suspects { symptoms.has(:closed(key)) }
    :open(
      :trace(trace, silent) | :broken(Break { trace, run: silent, .. })
    ) => not silent.is_empty() and every key in silent {
      (trace == :row(key.row) or trace == :column(key.column)) and symptoms.has(:silent(key))
    }
    :open(:key(key)) => symptoms.has(:silent(key))
    :unexplained(at) => symptoms.has(:closed(at))
      or any symptom in symptoms { symptom is :stray(_, key) and key == at }
  }
}

// However these rows are split in two, an echo crosses the split. So they aren't separate shorts.
spec fn are_one_row_short(rows: [Size], symptoms: [Symptom]) -> Bool {
  every side: List<Size> {
    is_unsplit(rows, side) or any symptom in symptoms {
      symptom is :row_echo(a, b) and side.has(a.row) != side.has(b.row)
    }
  }
}

spec fn are_one_column_short(columns: [Size], symptoms: [Symptom]) -> Bool {
  every side: List<Size> {
    is_unsplit(columns, side) or any symptom in symptoms {
      symptom is :column_echo(a, b) and side.has(a.column) != side.has(b.column)
    }
  }
}

// The faults say why this crossing's bit is wrong in this scan. What reads when idle is accounted
// for in the idle scan, and needn't be again.
spec fn accounts_for(faults: [Fault], keys: [Key], scans: [Scan], scan: Scan, at: Key) -> Bool {
  match scan.pressed {
    none => names_closed(faults, keys, at)
    some(pressed) => if pressed == at {
      names_silent(faults, at)
    } else {
      reads_when_idle(scans, at) or names_join(faults, pressed, at)
    }
  }
}

spec fn reads_when_idle(scans: [Scan], at: Key) -> Bool {
  any scan in scans { scan.pressed is none and scan.read.has(at) }
}

// A key is itself a suspect. A crossing with no key may be put down to one that's shorted to it.
spec fn names_closed(faults: [Fault], keys: [Key], at: Key) -> Bool {
  if keys.has(at) {
    any fault in faults { fault is :stuck(suspects) and suspects.has(at) }
  } else {
    faults.has(:unexplained(at)) or any fault in faults {
      fault is :stuck(suspects) and any key in suspects { names_shorts_between(faults, key, at) }
    }
  }
}

spec fn names_silent(faults: [Fault], key: Key) -> Bool {
  any fault in faults { fault is :open(open) and open.names(key) }
}

// A reading on the pressed key's own row or column is always put down to a short.
spec fn names_join(faults: [Fault], pressed: Key, at: Key) -> Bool {
  names_shorts_between(faults, pressed, at)
    or (pressed.row != at.row and pressed.column != at.column and faults.has(:unexplained(at)))
}

spec fn names_shorts_between(faults: [Fault], a: Key, b: Key) -> Bool {
  (a.row == b.row or any fault in faults {
    fault is :row_short(rows) and rows.has(a.row) and rows.has(b.row)
  })
    and (a.column == b.column or any fault in faults {
      fault is :column_short(columns) and columns.has(a.column) and columns.has(b.column)
    })
}

// `keys` is every key of the board, by row and then column.
pub fn diagnose(keys: [Key], scans: [Scan], map: BoardMap? = none) -> List<Fault> uses nothing {
  claim result.is_empty() == every scan in scans { scan.is_right() }
  claim every fault in result { is_backed(fault, distinct_symptoms(scans)) }

  // Rework is never left to mend only part of what the scans show.
  claim every scan in scans {
    every at: Key {
      if scan.read.has(at) != (scan.pressed == at) { accounts_for(result, keys, scans, scan, at) }
    }
  }

  // Rework is never sent to look for a break in copper that carried a signal.
  claim if map is some(given) and press_each_key_once(scans) {
    every fault in result {
      if fault is :open(:broken(found)) {
        is_placed(found, given.branches_through(keys)) and every scan in scans {
          every key in found.run { not (scan.pressed == key and scan.read.has(key)) }
        }
      }
    }
  }

  // Nor is a break placed by a key that the board doesn't have.
  claim every fault in result {
    if map is not none and fault is :open(:broken(found)) {
      not (found.reached is some(reached) and not keys.has(reached))
        and every key in found.run { keys.has(key) }
    }
  }

  symptoms = distinct_symptoms(scans)
  wiring = Wiring { rows: row_shorts(symptoms), columns: column_shorts(symptoms) }
  faults = wiring.rows.groups.map(rows => Fault.row_short(rows))
    + wiring.columns.groups.map(columns => Fault.column_short(columns))
    + open_faults(keys, symptoms, map)
    + extra_connections(keys, symptoms, wiring)

  prove every fault in faults {
    if map is some(given) and fault is :open(:broken(found)) {
      is_placed(found, given.branches_through(keys))
    }
  }

  // Each symptom reaches the faults, and each wrong bit is a symptom.
  prove every rows in wiring.rows.groups { faults.has(:row_short(rows)) }
  prove every columns in wiring.columns.groups { faults.has(:column_short(columns)) }
  prove every a: Key, b: Key {
    if wiring.joins(a, b) { names_shorts_between(faults, a, b) }
  }

  prove every symptom in symptoms { is_reported(symptom, faults, keys) }
  prove every scan in scans {
    every at: Key {
      if scan.read.has(at) != (scan.pressed == at) { accounts_for(faults, keys, scans, scan, at) }
    }
  } by {
    prove scan.shows(symptom_at(scan, at))
  }

  faults
}

spec fn is_reported(symptom: Symptom, faults: [Fault], keys: [Key]) -> Bool {
  match symptom {
    :closed(at) => names_closed(faults, keys, at)
    :silent(key) => names_silent(faults, key)
    :row_echo(pressed, at) | :column_echo(pressed, at) | :stray(pressed, at) =>
      names_join(faults, pressed, at)
  }
}

// The symptom that a scan shows if its bit at this crossing is wrong.
spec fn symptom_at(scan: Scan, at: Key) -> Symptom {
  pressed = scan.pressed else return :closed(at)
  if pressed == at {
    :silent(at)
  } else if pressed.column == at.column {
    :row_echo(pressed, at)
  } else if pressed.row == at.row {
    :column_echo(pressed, at)
  } else {
    :stray(pressed, at)
  }
}

// What reads when idle reads in every scan, where it would look like a short to the pressed key. So
// it only counts once.
fn distinct_symptoms(scans: [Scan]) -> List<Symptom> {
  claim result.is_empty() == every scan in scans { scan.is_right() }
  claim every symptom in result {
    any scan in scans { scan.shows(symptom) }
  }

  claim every scan in scans {
    every symptom: Symptom {
      if scan.shows(symptom) {
        result.has(symptom)
          or (symptom is :row_echo(_, at) | :column_echo(_, at) | :stray(_, at)
            and reads_when_idle(scans, at))
      }
    }
  }

  symptoms = scans.flat_map(classify)
  closed = Set.of(symptoms.filter_map(closed_at))
  symptoms.filter(symptom => not repeats_idle(symptom, closed))
}

fn row_shorts(symptoms: [Symptom]) -> Shorts {
  claim result.groups.is_empty() == every symptom in symptoms { symptom is not :row_echo(_, _) }
  claim every rows in result.groups { is_backed(:row_short(rows), symptoms) }
  claim every symptom in symptoms {
    if symptom is :row_echo(a, b) { result.has_both(a.row, b.row) }
  }

  Shorts.of(symptoms.filter_map(row_bridge))
}

fn column_shorts(symptoms: [Symptom]) -> Shorts {
  claim result.groups.is_empty() == every symptom in symptoms { symptom is not :column_echo(_, _) }
  claim every columns in result.groups { is_backed(:column_short(columns), symptoms) }
  claim every symptom in symptoms {
    if symptom is :column_echo(a, b) { result.has_both(a.column, b.column) }
  }

  Shorts.of(symptoms.filter_map(column_bridge))
}

fn open_faults(keys: [Key], symptoms: [Symptom], map: BoardMap?) -> List<Fault> {
  claim result.is_empty() == every symptom in symptoms { symptom is not :silent(_) }
  claim every fault in result { is_backed(fault, symptoms) }
  claim every symptom in symptoms {
    if symptom is :silent(key) { names_silent(result, key) }
  }

  claim every fault in result {
    if map is some(given) and fault is :open(:broken(found)) {
      is_placed(found, given.branches_through(keys))
    }
  }

  silent = symptoms.filter_map(silent_at)
  opens = match map {
    some(given) => locate_breaks(given.branches_through(keys), silent)
    none => find_opens(keys, silent)
  }

  opens.map(open => Fault.open(open))
}

// Returns the stuck switches, and the readings that neither they nor the shorts explain.
fn extra_connections(keys: [Key], symptoms: [Symptom], wiring: Wiring) -> List<Fault> {
  claim every symptom in symptoms { is_covered(symptom, result, keys, wiring) }
  claim every fault in result { is_backed(fault, symptoms) and fault is not :open(_) }

  closed = Set.of(symptoms.filter_map(closed_at))
  var faults = List<Fault>()
  for done, symptom in symptoms {
    invariant every earlier in symptoms[..done] { is_covered(earlier, faults, keys, wiring) }
    invariant every fault in faults { is_backed(fault, symptoms) and fault is not :open(_) }

    match symptom {
      :closed(at) => {
        suspects = keys.filter(key => wiring.joins(key, at))
        is_switch = suspects.any(key => closed.has(key))
        _ = faults.push_unique(if is_switch { :stuck(suspects) } else { :unexplained(at) })
      }
      :stray(pressed, at) => if not wiring.joins(pressed, at) {
        _ = faults.push_unique(:unexplained(at))
      }
      :silent(_) | :row_echo(_, _) | :column_echo(_, _) => {}
    }
  }

  faults
}

// These faults account for the symptom, unless that's left to the shorts or the opens.
spec fn is_covered(symptom: Symptom, faults: [Fault], keys: [Key], wiring: Wiring) -> Bool {
  match symptom {
    :closed(at) => if keys.has(at) {
      any fault in faults { fault is :stuck(suspects) and suspects.has(at) }
    } else {
      faults.has(:unexplained(at)) or any fault in faults {
        fault is :stuck(suspects) and any key in suspects { wiring.joins(key, at) }
      }
    }
    :stray(pressed, at) => wiring.joins(pressed, at) or faults.has(:unexplained(at))
    :silent(_) | :row_echo(_, _) | :column_echo(_, _) => true
  }
}

data Wiring { rows: Shorts, columns: Shorts }

// Whether closing either key reads at both.
fn Wiring.joins(self, a: Key, b: Key) -> Bool {
  @rows.joins(a.row, b.row) and @columns.joins(a.column, b.column)
}

fn closed_at(symptom: Symptom) -> Key? {
  if symptom is :closed(at) { at } else { none }
}

fn silent_at(symptom: Symptom) -> Key? {
  if symptom is :silent(at) { at } else { none }
}

fn repeats_idle(symptom: Symptom, closed: Set<Key>) -> Bool {
  match symptom {
    :row_echo(_, at) | :column_echo(_, at) | :stray(_, at) => closed.has(at)
    :closed(_) | :silent(_) => false
  }
}

fn row_bridge(symptom: Symptom) -> Bridge? {
  :row_echo(pressed, at) = symptom else return none
  Bridge { from: pressed.row, to: at.row }
}

fn column_bridge(symptom: Symptom) -> Bridge? {
  :column_echo(pressed, at) = symptom else return none
  Bridge { from: pressed.column, to: at.column }
}

// Works out a board's faults from the symptoms of all its scans.
part diagnosis_spec

import ./board_map { BoardMap }
import ./breaks { is_placed, locate_breaks }
import ./opens { Break, Open, find_opens }
import ./scan { Key, Scan, Symptom, classify, press_each_key_once }
import ./shorts { Bridge, Shorts, is_unsplit }

pub type Fault =
  | row_short(rows: List<Size>)
  | column_short(columns: List<Size>)
  | stuck(suspects: List<Key>)  // At least one of these is closed. Shorts make them read alike.
  | open(Open)
  | unexplained(at: Key)  // It reads when it shouldn't, and no other fault says why.

type Axis = rows | columns

// Which rows, and which columns, read as one.
data Wiring { rows: Shorts, columns: Shorts }

// Whether closing either key reads at both.
fn Wiring.joins(self, a: Key, b: Key) -> Bool {
  @rows.joins(a.row, b.row) and @columns.joins(a.column, b.column)
}

// Echoes give the shorts, and silent keys give the opens. Whatever else reads is then a stuck
// switch, a result of those shorts, or unexplained. `keys` is every key of the board, by row and
// then column.
pub fn diagnose(keys: [Key], scans: [Scan], map: BoardMap? = none) -> List<Fault> uses nothing {
  claim result.is_empty() == every scan in scans { scan.is_right() }
  claim every fault in result { is_backed(fault, distinct_symptoms(scans)) }

  // Rework is never left to mend only part of what the scans show.
  claim every scan in scans {
    every at: Key {
      if scan.read.has(at) != (scan.pressed == at) {
        accounts_for_bit(result, keys, scans, scan, at)
      }
    }
  }

  // Rework is never sent to look for a break in copper that carried a signal.
  claim if map is some(given) and press_each_key_once(scans) {
    every fault in result {
      if fault is :open(:broken(found)) {
        is_placed(found, given.branches_through(keys)) and every scan in scans {
          every key in found.run { not (scan.pressed == key and scan.read.has(key)) }
        }
      }
    }
  }

  // Nor is a break placed by a key that the board doesn't have.
  claim every fault in result {
    if map is not none and fault is :open(:broken(found)) {
      not (found.reached is some(reached) and not keys.has(reached))
        and every key in found.run { keys.has(key) }
    }
  }

  symptoms = distinct_symptoms(scans)
  wiring = Wiring { rows: find_shorts(:rows, symptoms), columns: find_shorts(:columns, symptoms) }
  faults = wiring.rows.groups.map(rows => Fault.row_short(rows))
    + wiring.columns.groups.map(columns => Fault.column_short(columns))
    + open_faults(keys, symptoms, map)
    + extra_connections(keys, symptoms, wiring)

  prove every fault in faults {
    if map is some(given) and fault is :open(:broken(found)) {
      is_placed(found, given.branches_through(keys))
    }
  }

  // Every short in the wiring is among the faults, on both axes.
  prove every rows in wiring.rows.groups { faults.has(:row_short(rows)) }
  prove every columns in wiring.columns.groups { faults.has(:column_short(columns)) }
  prove every a: Key, b: Key {
    if wiring.joins(a, b) { names_shorts_between(faults, a, b) }
  }

  // So each symptom reaches the faults, and each wrong bit is a symptom.
  prove every symptom in symptoms { accounts_for_symptom(symptom, faults, keys) }
  prove every scan in scans {
    every at: Key {
      if scan.read.has(at) != (scan.pressed == at) {
        accounts_for_bit(faults, keys, scans, scan, at)
      }
    }
  } by {
    prove scan.shows(symptom_at(scan, at))
  }

  faults
}

// What reads when idle reads in every scan, where it would look like a short to the pressed key. So
// it only counts once.
fn distinct_symptoms(scans: [Scan]) -> List<Symptom> {
  claim result.is_empty() == every scan in scans { scan.is_right() }
  claim every symptom in result {
    any scan in scans { scan.shows(symptom) }
  }

  claim every scan in scans {
    every symptom: Symptom {
      if scan.shows(symptom) {
        result.has(symptom)
          or (symptom is :row_echo(_, at) | :column_echo(_, at) | :stray(_, at)
            and reads_when_idle(scans, at))
      }
    }
  }

  symptoms = scans.flat_map(classify)
  closed = Set.of(symptoms.filter_map(closed_at))
  symptoms.filter(symptom => not repeats_idle(symptom, closed))
}

fn repeats_idle(symptom: Symptom, closed: Set<Key>) -> Bool {
  match symptom {
    :row_echo(_, at) | :column_echo(_, at) | :stray(_, at) => closed.has(at)
    :closed(_) | :silent(_) => false
  }
}

fn find_shorts(axis: Axis, symptoms: [Symptom]) -> Shorts {
  claim result.groups.is_empty()
    == every symptom in symptoms { echoed_traces(axis, symptom) is none }
  claim every traces in result.groups { is_one_short(axis, traces, symptoms) }
  claim every symptom in symptoms {
    if echoed_traces(axis, symptom) is some((a, b)) { result.has_both(a, b) }
  }

  Shorts.of(symptoms.filter_map(symptom => bridge(axis, symptom)))
}

fn bridge(axis: Axis, symptom: Symptom) -> Bridge? {
  match (axis, symptom) {
    (:rows, :row_echo(pressed, at)) => Bridge { from: pressed.row, to: at.row }
    (:columns, :column_echo(pressed, at)) => Bridge { from: pressed.column, to: at.column }
    else => none
  }
}

fn open_faults(keys: [Key], symptoms: [Symptom], map: BoardMap?) -> List<Fault> {
  claim result.is_empty() == every symptom in symptoms { symptom is not :silent(_) }
  claim every fault in result { is_backed(fault, symptoms) }
  claim every symptom in symptoms {
    if symptom is :silent(key) { names_silent(result, key) }
  }

  claim every fault in result {
    if map is some(given) and fault is :open(:broken(found)) {
      is_placed(found, given.branches_through(keys))
    }
  }

  silent = symptoms.filter_map(silent_at)
  opens = match map {
    some(given) => locate_breaks(given.branches_through(keys), silent)
    none => find_opens(keys, silent)
  }

  opens.map(open => Fault.open(open))
}

// Returns the stuck switches, and the readings that neither they nor the shorts explain.
fn extra_connections(keys: [Key], symptoms: [Symptom], wiring: Wiring) -> List<Fault> {
  claim every symptom in symptoms { accounts_for_extra(symptom, result, keys, wiring) }
  claim every fault in result { is_backed(fault, symptoms) and fault is not :open(_) }

  closed = Set.of(symptoms.filter_map(closed_at))
  var faults = List<Fault>()
  for done, symptom in symptoms {
    invariant every earlier in symptoms[..done] {
      accounts_for_extra(earlier, faults, keys, wiring)
    }

    invariant every fault in faults { is_backed(fault, symptoms) and fault is not :open(_) }

    match symptom {
      :closed(at) => {
        suspects = keys.filter(key => wiring.joins(key, at))
        is_switch = suspects.any(key => closed.has(key))
        _ = faults.push_unique(if is_switch { :stuck(suspects) } else { :unexplained(at) })
      }
      :stray(pressed, at) => if not wiring.joins(pressed, at) {
        _ = faults.push_unique(:unexplained(at))
      }
      :silent(_) | :row_echo(_, _) | :column_echo(_, _) => {}
    }
  }

  faults
}

fn closed_at(symptom: Symptom) -> Key? {
  if symptom is :closed(at) { at } else { none }
}

fn silent_at(symptom: Symptom) -> Key? {
  if symptom is :silent(at) { at } else { none }
}

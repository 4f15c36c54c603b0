// Works out a board's faults from the symptoms of all its scans.
import ./opens { Open, find_opens }
import ./scan { Grid, Key, Scan, Symptom, classify }
import ./shorts { Bridge, Shorts }

pub type Fault =
  | row_short(rows: List<Size>)
  | column_short(columns: List<Size>)
  | stuck(suspects: List<Key>)  // At least one of these is closed. Shorts make them read alike.
  | open(Open)
  | unexplained(at: Key)  // It reads when it shouldn't, and no other fault says why.

// The symptoms show the fault at the rows, columns or keys that it names.
spec fn is_backed(fault: Fault, symptoms: [Symptom]) -> Bool {
  match fault {
    :row_short(rows) => not rows.is_empty() and every row in rows {
      any symptom in symptoms {
        symptom is :row_echo(a, b) and (a.row == row or b.row == row)
      }
    }
    :column_short(columns) => not columns.is_empty() and every column in columns {
      any symptom in symptoms {
        symptom is :column_echo(a, b) and (a.column == column or b.column == column)
      }
    }
    :stuck(suspects) => any key in suspects { symptoms.has(:closed(key)) }
    :open(:trace(trace, silent)) => not silent.is_empty()
      and every key in silent { trace.holds(key) and symptoms.has(:silent(key)) }
    :open(:key(key)) => symptoms.has(:silent(key))
    :unexplained(at) => symptoms.has(:closed(at))
      or any symptom in symptoms { symptom is :stray(_, key) and key == at }
  }
}

// `layout` has a bit for each crossing that has a key.
pub fn diagnose(layout: Grid, scans: [Scan]) -> List<Fault> uses nothing {
  claim result.is_empty() == every scan in scans { scan.is_right() }
  claim every fault in result { is_backed(fault, distinct_symptoms(scans)) }

  symptoms = distinct_symptoms(scans)
  wiring = Wiring { rows: row_shorts(symptoms), columns: column_shorts(symptoms) }
  keys = layout.keys()
  wiring.rows.groups.map(rows => Fault.row_short(rows))
    + wiring.columns.groups.map(columns => Fault.column_short(columns))
    + open_faults(keys, symptoms)
    + extra_connections(keys, symptoms, wiring)
}

// What reads when idle reads in every scan, where it would look like a short to the pressed key. So
// it only counts once.
fn distinct_symptoms(scans: [Scan]) -> List<Symptom> {
  claim result.is_empty() == every scan in scans { scan.is_right() }
  claim every symptom in result {
    any scan in scans { scan.shows(symptom) }
  }

  symptoms = scans.flat_map(classify)
  closed = Set.of(symptoms.filter_map(closed_at))
  symptoms.filter(symptom => not repeats_idle(symptom, closed))
}

fn row_shorts(symptoms: [Symptom]) -> Shorts {
  claim result.groups.is_empty() == every symptom in symptoms { symptom is not :row_echo(_, _) }
  claim every rows in result.groups { is_backed(:row_short(rows), symptoms) }

  Shorts.of(symptoms.filter_map(row_bridge))
}

fn column_shorts(symptoms: [Symptom]) -> Shorts {
  claim result.groups.is_empty() == every symptom in symptoms { symptom is not :column_echo(_, _) }
  claim every columns in result.groups { is_backed(:column_short(columns), symptoms) }

  Shorts.of(symptoms.filter_map(column_bridge))
}

fn open_faults(keys: [Key], symptoms: [Symptom]) -> List<Fault> {
  claim result.is_empty() == every symptom in symptoms { symptom is not :silent(_) }
  claim every fault in result { is_backed(fault, symptoms) }

  find_opens(keys, symptoms.filter_map(silent_at)).map(open => Fault.open(open))
}

// Returns the stuck switches, and the readings that neither they nor the shorts explain.
fn extra_connections(keys: [Key], symptoms: [Symptom], wiring: Wiring) -> List<Fault> {
  claim if result.is_empty() {
    every symptom in symptoms { is_short_or_open(symptom, wiring) }
  }

  claim every fault in result { is_backed(fault, symptoms) }

  closed = Set.of(symptoms.filter_map(closed_at))
  var faults = List<Fault>()
  for symptom in symptoms {
    invariant every fault in faults { is_backed(fault, symptoms) }

    match symptom {
      :closed(at) => {
        suspects = keys.filter(key => wiring.joins(key, at))
        is_switch = suspects.any(key => closed.has(key))
        _ = faults.push_unique(if is_switch { :stuck(suspects) } else { :unexplained(at) })
      }
      :stray(pressed, at) => if not wiring.joins(pressed, at) {
        _ = faults.push_unique(:unexplained(at))
      }
      :silent(_) | :row_echo(_, _) | :column_echo(_, _) => {}
    }
  }

  faults
}

spec fn is_short_or_open(symptom: Symptom, wiring: Wiring) -> Bool {
  match symptom {
    :closed(_) => false
    :stray(pressed, at) => wiring.joins(pressed, at)
    :silent(_) | :row_echo(_, _) | :column_echo(_, _) => true
  }
}

data Wiring { rows: Shorts, columns: Shorts }

// Whether closing either key reads at both.
fn Wiring.joins(self, a: Key, b: Key) -> Bool {
  @rows.joins(a.row, b.row) and @columns.joins(a.column, b.column)
}

fn closed_at(symptom: Symptom) -> Key? {
  if symptom is :closed(at) { at } else { none }
}

fn silent_at(symptom: Symptom) -> Key? {
  if symptom is :silent(at) { at } else { none }
}

fn repeats_idle(symptom: Symptom, closed: Set<Key>) -> Bool {
  match symptom {
    :row_echo(_, at) | :column_echo(_, at) | :stray(_, at) => closed.has(at)
    :closed(_) | :silent(_) => false
  }
}

fn row_bridge(symptom: Symptom) -> Bridge? {
  :row_echo(pressed, at) = symptom else return none
  Bridge { from: pressed.row, to: at.row }
}

fn column_bridge(symptom: Symptom) -> Bridge? {
  :column_echo(pressed, at) = symptom else return none
  Bridge { from: pressed.column, to: at.column }
}

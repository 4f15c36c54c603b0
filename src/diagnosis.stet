// Works out a board's faults from the symptoms of all its scans.
import ./opens { Open, find_opens }
import ./scan { Grid, Key, Scan, Symptom, classify }
import ./shorts { Bridge, Shorts }

pub type Fault =
  | row_short(rows: List<Size>)
  | column_short(columns: List<Size>)
  | stuck(suspects: List<Key>)  // At least one of these is closed. Shorts make them read alike.
  | open(Open)
  | unexplained(at: Key)  // It reads when it shouldn't, and no other fault says why.

// `layout` has a bit for each crossing that has a key.
pub fn diagnose(layout: Grid, scans: [Scan]) -> List<Fault> uses nothing {
  symptoms = scans.flat_map(classify)
  closed = Set.of(symptoms.filter_map(closed_at))

  // What reads when idle reads in every scan, where it would look like a short to the pressed key.
  fresh = symptoms.filter(symptom => not repeats_idle(symptom, closed))
  wiring = Wiring {
    rows: Shorts.of(fresh.filter_map(row_bridge)),
    columns: Shorts.of(fresh.filter_map(column_bridge)),
  }

  var faults = wiring.rows.groups.map(rows => Fault.row_short(rows))
  faults.append(wiring.columns.groups.map(columns => Fault.column_short(columns)))
  keys = layout.keys()
  faults.append(find_opens(keys, symptoms.filter_map(silent_at)).map(open => Fault.open(open)))
  for symptom in fresh {
    match symptom {
      :closed(at) => {
        suspects = keys.filter(key => wiring.joins(key, at))
        is_seen = suspects.any(key => closed.has(key))
        _ = faults.push_unique(if is_seen { :stuck(suspects) } else { :unexplained(at) })
      }
      :stray(pressed, at) => if not wiring.joins(pressed, at) {
        _ = faults.push_unique(:unexplained(at))
      }
      :silent(_) | :row_echo(_, _) | :column_echo(_, _) => {}
    }
  }

  faults
}

data Wiring { rows: Shorts, columns: Shorts }

// Whether closing either key reads at both.
fn Wiring.joins(self, a: Key, b: Key) -> Bool {
  @rows.joins(a.row, b.row) and @columns.joins(a.column, b.column)
}

fn closed_at(symptom: Symptom) -> Key? {
  if symptom is :closed(at) { at } else { none }
}

fn silent_at(symptom: Symptom) -> Key? {
  if symptom is :silent(at) { at } else { none }
}

fn repeats_idle(symptom: Symptom, closed: Set<Key>) -> Bool {
  match symptom {
    :row_echo(_, at) | :column_echo(_, at) | :stray(_, at) => closed.has(at)
    :closed(_) | :silent(_) => false
  }
}

fn row_bridge(symptom: Symptom) -> Bridge? {
  :row_echo(pressed, at) = symptom else return none
  Bridge { from: pressed.row, to: at.row }
}

fn column_bridge(symptom: Symptom) -> Bridge? {
  :column_echo(pressed, at) = symptom else return none
  Bridge { from: pressed.column, to: at.column }
}

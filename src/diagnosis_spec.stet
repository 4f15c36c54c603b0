// The words that diagnosis.stet's claims use. None of this runs.
part of diagnosis

// No fault is made up
// -------------------

// The symptoms show the fault at the rows, columns or keys that it names.
spec fn is_backed(fault: Fault, symptoms: [Symptom]) -> Bool {
  match fault {
    :row_short(rows) => is_one_short(:rows, rows, symptoms)
    :column_short(columns) => is_one_short(:columns, columns, symptoms)
    :stuck(suspects) => any key in suspects { symptoms.has(:closed(key)) }
    :open(
      :trace(trace, silent) | :broken(Break { trace, run: silent, .. })
    ) => not silent.is_empty() and every key in silent {
      (trace == :row(key.row) or trace == :column(key.column)) and symptoms.has(:silent(key))
    }
    :open(:key(key)) => symptoms.has(:silent(key))
    :unexplained(at) => symptoms.has(:closed(at))
      or any symptom in symptoms { symptom is :stray(_, key) and key == at }
  }
}

// Each of these traces has an echo. And however they're split in two, an echo crosses the split, so
// they aren't separate shorts.
spec fn is_one_short(axis: Axis, traces: [Size], symptoms: [Symptom]) -> Bool {
  not traces.is_empty()
    and every trace in traces {
      any symptom in symptoms {
        echoed_traces(axis, symptom) is some((a, b)) and (a == trace or b == trace)
      }
    }
    and every side: List<Size> {
      is_unsplit(traces, side) or any symptom in symptoms {
        echoed_traces(axis, symptom) is some((a, b)) and side.has(a) != side.has(b)
      }
    }
}

// The two rows of a row echo, or the two columns of a column echo.
spec fn echoed_traces(axis: Axis, symptom: Symptom) -> (Size, Size)? {
  match axis {
    :rows => if symptom is :row_echo(a, b) { (a.row, b.row) } else { none }
    :columns => if symptom is :column_echo(a, b) { (a.column, b.column) } else { none }
  }
}

// No wrong reading is left out
// ----------------------------
// Three words say this, and each is proved from the next:
// - accounts_for_bit is what diagnose promises, for each wrong bit of each scan.
// - accounts_for_symptom says the same for a symptom. That's enough, since each wrong bit is a
//   symptom (symptom_at), unless it only repeats what read when idle.
// - accounts_for_extra is the part of that which extra_connections does: the closed crossings and
//   the stray readings. The shorts aren't among its faults, so it takes them from the Wiring.

// The faults say why this crossing's bit is wrong in this scan. What reads when idle is accounted
// for in the idle scan, and needn't be again.
spec fn accounts_for_bit(faults: [Fault], keys: [Key], scans: [Scan], scan: Scan, at: Key) -> Bool {
  match scan.pressed {
    none => names_closed(faults, keys, at)
    some(pressed) => if pressed == at {
      names_silent(faults, at)
    } else {
      reads_when_idle(scans, at) or names_join(faults, pressed, at)
    }
  }
}

spec fn accounts_for_symptom(symptom: Symptom, faults: [Fault], keys: [Key]) -> Bool {
  match symptom {
    :closed(at) => names_closed(faults, keys, at)
    :silent(key) => names_silent(faults, key)
    :row_echo(pressed, at) | :column_echo(pressed, at) | :stray(pressed, at) =>
      names_join(faults, pressed, at)
  }
}

// These faults account for the symptom, unless that's left to the shorts or the opens.
spec fn accounts_for_extra(symptom: Symptom, faults: [Fault], keys: [Key], wiring: Wiring) -> Bool {
  match symptom {
    :closed(at) => if keys.has(at) {
      any fault in faults { fault is :stuck(suspects) and suspects.has(at) }
    } else {
      faults.has(:unexplained(at)) or any fault in faults {
        fault is :stuck(suspects) and any key in suspects { wiring.joins(key, at) }
      }
    }
    :stray(pressed, at) => wiring.joins(pressed, at) or faults.has(:unexplained(at))
    :silent(_) | :row_echo(_, _) | :column_echo(_, _) => true
  }
}

// The symptom that a scan shows if its bit at this crossing is wrong.
spec fn symptom_at(scan: Scan, at: Key) -> Symptom {
  pressed = scan.pressed else return :closed(at)
  if pressed == at {
    :silent(at)
  } else if pressed.column == at.column {
    :row_echo(pressed, at)
  } else if pressed.row == at.row {
    :column_echo(pressed, at)
  } else {
    :stray(pressed, at)
  }
}

spec fn reads_when_idle(scans: [Scan], at: Key) -> Bool {
  any scan in scans { scan.pressed is none and scan.read.has(at) }
}

// A key is itself a suspect. A crossing with no key may be put down to one that's shorted to it.
spec fn names_closed(faults: [Fault], keys: [Key], at: Key) -> Bool {
  if keys.has(at) {
    any fault in faults { fault is :stuck(suspects) and suspects.has(at) }
  } else {
    faults.has(:unexplained(at)) or any fault in faults {
      fault is :stuck(suspects) and any key in suspects { names_shorts_between(faults, key, at) }
    }
  }
}

spec fn names_silent(faults: [Fault], key: Key) -> Bool {
  any fault in faults { fault is :open(open) and open.names(key) }
}

// A reading on the pressed key's own row or column is always put down to a short.
spec fn names_join(faults: [Fault], pressed: Key, at: Key) -> Bool {
  names_shorts_between(faults, pressed, at)
    or (pressed.row != at.row and pressed.column != at.column and faults.has(:unexplained(at)))
}

spec fn names_shorts_between(faults: [Fault], a: Key, b: Key) -> Bool {
  (a.row == b.row or any fault in faults {
    fault is :row_short(rows) and rows.has(a.row) and rows.has(b.row)
  })
    and (a.column == b.column or any fault in faults {
      fault is :column_short(columns) and columns.has(a.column) and columns.has(b.column)
    })
}

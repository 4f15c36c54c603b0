// Finds the broken traces that best explain the keys that don't read.
import ./scan { Key }

pub type Trace = row(Size) | column(Size)

// Where a branch of a trace is broken: after the key that it last reached, or else at its contact.
// `run` is all of the keys beyond that, outward.
pub data Break { trace: Trace, reached: Key?, run: List<Key> }

pub type Open =
  | trace(Trace, silent: List<Key>)  // Several keys on one trace don't read.
  | broken(Break)                    // The same, and a map says where the trace is broken.
  | key(Key)                         // One key doesn't, and no broken trace explains it.

pub fn Trace.holds(self, key: Key) -> Bool {
  match self {
    :row(row) => key.row == row
    :column(column) => key.column == column
  }
}

pub spec fn Open.is_among(self, silent: [Key]) -> Bool {
  match self {
    :trace(trace, keys) | :broken(Break { trace, run: keys, .. }) => not keys.is_empty()
      and every key in keys { trace.holds(key) and silent.has(key) }
    :key(key) => silent.has(key)
  }
}

pub spec fn Open.names(self, key: Key) -> Bool {
  match self {
    :trace(_, keys) | :broken(Break { run: keys, .. }) => keys.has(key)
    :key(named) => named == key
  }
}

// `keys` is every key of the board, and `silent` is those that didn't read when pressed.
pub fn find_opens(keys: [Key], silent: [Key]) -> List<Open> {
  claim result.is_empty() == silent.is_empty()
  claim every open in result { open.is_among(silent) }
  claim every key in silent {
    any open in result { open.names(key) }
  }

  var opens = List<Open>(), unexplained = copy silent
  while likeliest_broken_trace(keys, silent, unexplained) is some(trace) {
    invariant every key in silent {
      unexplained.has(key) or any open in opens { open.names(key) }
    }

    opens.push(:trace(trace, silent.filter(key => trace.holds(key))))
    unexplained.retain(key => not trace.holds(key))
  }

  opens + unexplained.map(key => Open.key(key))
}

// A trace that is wholly dead comes first. Otherwise four dead columns on a board of three rows
// would be blamed on the rows, which have more silent keys each.
fn likeliest_broken_trace(keys: [Key], silent: [Key], unexplained: [Key]) -> Trace? {
  claim if result is some(trace) {
    any key in unexplained { trace.holds(key) }
  }

  traces = Set.of(unexplained.flat_map(key => [Trace.row(key.row), :column(key.column)])).keys()
  suspects = traces.filter(trace => trace.count(unexplained) >= 2)
  suspects.max_by(trace => (trace.count(silent) == trace.count(keys), trace.count(unexplained)))
}

fn Trace.count(self, keys: [Key]) -> Int { keys.count(key => @holds(key)) }

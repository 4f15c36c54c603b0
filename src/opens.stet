// Finds the broken traces that best explain the keys that don't read.
import ./scan { Key }

pub type Trace = row(Size) | column(Size)

pub type Open =
  | trace(Trace, silent: List<Key>)  // Several keys on one trace don't read.
  | key(Key)                         // One key doesn't, and no broken trace explains it.

pub fn Trace.holds(self, key: Key) -> Bool {
  match self {
    :row(row) => key.row == row
    :column(column) => key.column == column
  }
}

// `keys` is every key of the board, and `silent` is those that didn't read when pressed.
pub fn find_opens(keys: [Key], silent: [Key]) -> List<Open> {
  var opens = List<Open>(), unexplained = copy silent
  while likeliest_break(keys, silent, unexplained) is some(trace) {
    opens.push(:trace(trace, silent.filter(key => trace.holds(key))))
    unexplained.retain(key => not trace.holds(key))
  }

  opens + unexplained.map(key => Open.key(key))
}

// A trace that is wholly dead comes first. Otherwise four dead columns on a board of three rows
// would be blamed on the rows, which have more silent keys each.
fn likeliest_break(keys: [Key], silent: [Key], unexplained: [Key]) -> Trace? {
  var counts = Map<Trace, Int>()
  for key in unexplained {
    counts.increment(:row(key.row))
    counts.increment(:column(key.column))
  }

  suspects = counts.entry_list().filter(entry => entry.value >= 2)
  best = try suspects.max_by(entry => (is_dead(entry.key, keys, silent), entry.value))
  best.key
}

fn is_dead(trace: Trace, keys: [Key], silent: [Key]) -> Bool {
  silent.count(key => trace.holds(key)) == keys.count(key => trace.holds(key))
}

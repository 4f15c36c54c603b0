// Uses a map's branches to say where the traces are broken.
import ./board_map { Branch }
import ./opens { Break, Open }
import ./scan { Key }

// `silent` is the keys that didn't read when pressed.
pub fn locate_breaks(branches: [Branch], silent: [Key]) -> List<Open> {
  var unexplained = Set.of(silent)
  suspects = branches.map(branch => possible_break(branch, unexplained))

  var opens = List<Open>()
  while likeliest_break(suspects, unexplained) is some(blamed) {
    opens.push(:broken(blamed))
    for key in blamed.run { _ = unexplained.swap_remove(key) }
  }

  opens + unexplained.keys().sorted().map(key => Open.key(key))
}

// A branch is whole as far as its last key that reads, so it can only be broken after that.
fn possible_break(branch: Branch, silent: Set<Key>) -> Break {
  last = branch.keys.find_last_where(key => not silent.has(key))
    else return Break { trace: branch.trace, reached: none, run: branch.keys }

  Break { trace: branch.trace, reached: branch.keys[last], run: branch.keys[last + 1..] }
}

// The earliest wins a tie. One key isn't enough, since a lifted pad would explain it as well.
fn likeliest_break(suspects: [Break], unexplained: Set<Key>) -> Break? {
  best = try suspects.max_by(suspect => count_explained(suspect, unexplained))
  if count_explained(best, unexplained) >= 2 { best } else { none }
}

fn count_explained(suspect: Break, unexplained: Set<Key>) -> Int {
  suspect.run.count(key => unexplained.has(key))
}

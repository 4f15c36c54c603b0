// Uses a map's branches to say where the traces are broken.
import ./board_map { Branch }
import ./opens { Break, Open }
import ./scan { Key }

// The break is on a branch of its trace, and its run is all that lies beyond it there.
pub spec fn is_placed(found: Break, branches: [Branch]) -> Bool {
  any branch in branches { is_on(found, branch) }
}

spec fn is_on(found: Break, branch: Branch) -> Bool {
  start = branch.keys.size - found.run.size
  branch.trace == found.trace
    and start >= 0
    and branch.keys[start..] == found.run
    and found.reached == branch.keys.get(start - 1)
}

spec fn is_whole_run(found: Break, branches: [Branch], silent: [Key]) -> Bool {
  is_placed(found, branches)
    and not (found.reached is some(reached) and silent.has(reached))
    and every key in found.run { found.trace.holds(key) and silent.has(key) }
}

// `silent` is the keys that didn't read when pressed.
pub fn locate_breaks(branches: [Branch], silent: [Key]) -> List<Open> {
  proved require every branch in branches { branch.is_on_its_trace() }
  claim result.is_empty() == silent.is_empty()
  claim every open in result { open.is_among(silent) }
  claim every key in silent {
    any open in result { open.names(key) }
  }

  // A trace is only blamed for the whole run of one of its branches, of two keys or more.
  claim every open in result {
    match open {
      :broken(found) => found.run.size >= 2 and is_whole_run(found, branches, silent)
      :key(_) => true
      :trace(_, _) => false
    }
  }

  var unexplained = Set.of(silent)
  suspects = branches.map(branch => possible_break(branch, unexplained))

  var opens = List<Open>()
  while likeliest_break(suspects, unexplained) is some(blamed) {
    invariant every key in unexplained { silent.has(key) }
    invariant every open in opens {
      open is :broken(found) and found.run.size >= 2 and is_whole_run(found, branches, silent)
    }

    invariant every key in silent {
      unexplained.has(key) or any open in opens { open.names(key) }
    }

    opens.push(:broken(blamed))
    for key in blamed.run { _ = unexplained.swap_remove(key) }
  }

  opens + unexplained.keys().sorted().map(key => Open.key(key))
}

// A branch is whole as far as its last key that reads, so it can only be broken after that.
fn possible_break(branch: Branch, silent: Set<Key>) -> Break {
  claim is_on(result, branch)
  claim every key in result.run { silent.has(key) }
  claim if result.reached is some(key) { not silent.has(key) }

  last = branch.keys.find_last_where(key => not silent.has(key))
    else return Break { trace: branch.trace, reached: none, run: branch.keys }

  Break { trace: branch.trace, reached: branch.keys[last], run: branch.keys[last + 1..] }
}

// The earliest wins a tie. One key isn't enough, since a lifted pad would explain it as well.
fn likeliest_break(suspects: [Break], unexplained: Set<Key>) -> Break? {
  claim if result is some(best) { suspects.has(best) and best.run.size >= 2 }

  best = try suspects.max_by(suspect => count_explained(suspect, unexplained))
  if count_explained(best, unexplained) >= 2 { best } else { none }
}

fn count_explained(suspect: Break, unexplained: Set<Key>) -> Int {
  suspect.run.count(key => unexplained.has(key))
}

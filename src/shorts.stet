// Groups the rows, or the columns, that are shorted together.

// Two traces that a scan showed to be joined.
pub data Bridge { from: Size, to: Size }

// Sets of traces that read as one. A scan can't say which pairs within a set really touch.
pub data Shorts { groups: List<List<Size>> }

pub spec fn is_bridged(bridges: [Bridge], trace: Size) -> Bool {
  any bridge in bridges { bridge.from == trace or bridge.to == trace }
}

// The group is wholly on this side, or wholly off it.
pub spec fn is_unsplit(group: [Size], side: [Size]) -> Bool {
  every a in group {
    every b in group { side.has(a) == side.has(b) }
  }
}

spec fn are_disjoint(groups: [List<Size>]) -> Bool {
  every a in groups {
    every b in groups {
      a == b or every trace in a { not b.has(trace) }
    }
  }
}

pub spec fn Shorts.has_both(self, a: Size, b: Size) -> Bool {
  any group in @groups { group.has(a) and group.has(b) }
}

pub fn Shorts.of(bridges: [Bridge]) -> Shorts {
  claim result.groups.is_empty() == bridges.is_empty()
  claim every group in result.groups {
    not group.is_empty() and every trace in group { is_bridged(bridges, trace) }
  }

  claim every bridge in bridges { result.has_both(bridge.from, bridge.to) }
  claim are_disjoint(result.groups)

  // Separate shorts stay apart: if no bridge leaves a set of traces, then no group does.
  claim every side: List<Size> {
    if every bridge in bridges { side.has(bridge.from) == side.has(bridge.to) } {
      every group in result.groups { is_unsplit(group, side) }
    }
  }

  var shorts = Shorts { groups: [] }
  for bridge in bridges {
    invariant every group in shorts.groups {
      not group.is_empty() and every trace in group { is_bridged(bridges, trace) }
    }

    shorts.add(bridge)
  }

  shorts.groups.sort()
  shorts
}

fn Shorts.add(edit self, bridge: Bridge) {
  proved require are_disjoint(@groups)
  claim are_disjoint(@groups)
  claim @has_both(bridge.from, bridge.to)
  claim every side: List<Size> {
    if side.has(bridge.from) == side.has(bridge.to)
        and every group in old @groups { is_unsplit(group, side) } {
      every group in @groups { is_unsplit(group, side) }
    }
  }

  claim every a: Size, b: Size {
    if (old self).has_both(a, b) { @has_both(a, b) }
  }

  if @groups.any(group => group.has(bridge.from) and group.has(bridge.to)) { return }

  var merged = @group_of(bridge.from) + @group_of(bridge.to)
  merged.sort()
  @groups.retain(group => not group.has(bridge.from) and not group.has(bridge.to))
  @groups.push(merged)
}

// A trace that isn't shorted is in a group of its own.
fn Shorts.group_of(self, trace: Size) -> List<Size> {
  if @groups.first_where(group => group.has(trace)) is some(group) { group } else { [trace] }
}

// Whether a signal on one trace reaches the other.
pub fn Shorts.joins(self, a: Size, b: Size) -> Bool {
  a == b or @groups.any(group => group.has(a) and group.has(b))
}

// Groups the rows, or the columns, that are shorted together.

// Two traces that a scan showed to be joined.
pub data Bridge { from: Size, to: Size }

// Sets of traces that read as one. A scan can't say which pairs within a set really touch.
pub data Shorts { groups: List<List<Size>> }

pub spec fn is_bridged(bridges: [Bridge], trace: Size) -> Bool {
  any bridge in bridges { bridge.from == trace or bridge.to == trace }
}

pub fn Shorts.of(bridges: [Bridge]) -> Shorts {
  claim result.groups.is_empty() == bridges.is_empty()
  claim every group in result.groups {
    not group.is_empty() and every trace in group { is_bridged(bridges, trace) }
  }

  var shorts = Shorts { groups: [] }
  for bridge in bridges {
    invariant every group in shorts.groups {
      not group.is_empty() and every trace in group { is_bridged(bridges, trace) }
    }

    shorts.add(bridge)
  }

  shorts.groups.sort()
  shorts
}

fn Shorts.add(edit self, bridge: Bridge) {
  if @groups.any(group => group.has(bridge.from) and group.has(bridge.to)) { return }

  var merged = @group_of(bridge.from) + @group_of(bridge.to)
  merged.sort()
  @groups.retain(group => not group.has(bridge.from) and not group.has(bridge.to))
  @groups.push(merged)
}

// A trace that isn't shorted is in a group of its own.
fn Shorts.group_of(self, trace: Size) -> List<Size> {
  if @groups.first_where(group => group.has(trace)) is some(group) { group } else { [trace] }
}

// Whether a signal on one trace reaches the other.
pub fn Shorts.joins(self, a: Size, b: Size) -> Bool {
  a == b or @groups.any(group => group.has(a) and group.has(b))
}

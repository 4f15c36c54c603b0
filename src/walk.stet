// The walking-ones test: scans a board idle, with each key pressed, and then idle again.
import ./fixture { Fixture, FixtureError, no_answer }
import ./scan { Grid, Key, Scan, are_in_order, is_walk, press_each_key_once }

pub fn walk(layout: Grid) -> List<Scan> uses Fixture {
  claim if succeeds {
    is_walk(result, layout.keys()) and press_each_key_once(result)
  }

  // A key can stick when it's pressed, and only an idle scan after that can show it.
  claim never uses Fixture except [take_scan]
  claim if succeeds { last take_scan(_, pressed) returned _ and pressed is none }

  // No scan is made up, and none is thrown away, as a retry of a wrong one would.
  claim if succeeds {
    every scan in result { take_scan(layout, scan.pressed) returned scan }
  }

  claim if succeeds {
    every take_scan(_, _) returned scan { result.has(scan) }
  }

  claim if succeeds { last Fixture.hold(held) returned :done and held is none }

  claim if fails { take_scan failed }

  var scans: List<Scan> = [take_scan(layout, none)]
  keys = layout.keys()
  for done, key in keys {
    invariant scans.size == done + 1 and scans[0].pressed is none
    invariant every at in 0..done { scans[at + 1].pressed == keys[at] }

    scans.push(take_scan(layout, key))
  }

  // This also leaves the robot clear of the board, as it has to be before that's released.
  scans.push(take_scan(layout, none))
  scans
}

fn take_scan(layout: Grid, pressed: Key?) -> Scan {
  claim if succeeds { result.pressed == pressed and are_in_order(result.read) }

  // Each row is driven once, with just that key down, and the scan holds all that was read.
  claim before Fixture.drive(row) {
    row == Fixture.drive.calls.size and last Fixture.hold(held) returned :done and held == pressed
  }

  claim if succeeds {
    Fixture.drive.calls.size == layout.rows.size
      and every at in result.read { at.row < layout.rows.size }
  }

  claim if succeeds {
    every Fixture.drive(row) returned reply {
      reply is :read(bits) and bits.size == layout.rows[row].size and every column: Size {
        result.read.has(Key { row, column }) == (column < bits.size and bits[column])
      }
    }
  }

  // No reading is refused for what it shows.
  claim if fails {
    (last Fixture.hold returned moved and moved is not :done)
      or (last Fixture.drive(row) returned reply
        and not (reply is :read(bits) and bits.size == layout.rows[row].size))
  }

  hold(pressed)
  var rows = List<List<Bool>>()
  for row, crossings in layout.rows {
    invariant every Fixture.drive(driven) returned reply {
      driven < rows.size
        and reply is :read(bits)
        and bits == rows[driven]
        and bits.size == layout.rows[driven].size
    }

    bits = drive(row)

    // A column that wasn't read could hide a short.
    if bits.size != crossings.size {
      fail FixtureError {
        reason: "it read {bits.size} columns of a board that has {crossings.size}",
      }
    }

    rows.push(bits)
  }

  Scan { pressed, read: Grid { rows }.keys() }
}

fn hold(key: Key?) {
  match Fixture.hold(key) {
    :done => {}
    :failed(e) => fail e
    :timed_out | :canceled | :malformed | :cut_short(_) => fail no_answer()
  }
}

fn drive(row: Size) -> List<Bool> {
  match Fixture.drive(row) {
    :read(bits) => bits
    :failed(e) => fail e
    :timed_out | :canceled | :malformed | :cut_short(_) => fail no_answer()
  }
}

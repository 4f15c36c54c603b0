// The test fixture, which holds one board at a time.
import ./scan { Grid, Key }

// `layout` has a bit for each crossing that has a key. A board with none would pass untested.
pub data Board { serial: Text, layout: Grid } where not layout.keys().is_empty()

pub type Verdict = pass | rework

pub data FixtureError { reason: Text }

pub fn no_answer() -> FixtureError { FixtureError { reason: "it didn't answer" } }

pub port Fixture {
  // Waits for a board to be clamped.
  next_board() within forever -> clamped(Board) | shift_over | failed(FixtureError)

  // Has the robot hold down just this key, or with none, no key at all.
  hold(key: Key?) within 30s -> done | failed(FixtureError)

  // Drives one row, and returns a bit for each column.
  drive(row: Size) within 30s -> read(List<Bool>) | failed(FixtureError)

  release(serial: Str, verdict: Verdict) within 30s -> done | failed(FixtureError)
}

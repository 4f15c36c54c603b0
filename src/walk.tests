import ./circuit { Circuit, key }
import ./simulated_fixture { SimulatedFixture }

fn circuit() -> Circuit {
  Circuit("111/101", [:rows_touch(0, 1), :pad_lifted(key(0, 2))])
}

with Fixture = SimulatedFixture { circuits: [circuit()] }

test "every row is driven idle and for each key, and the robot ends clear of the board" {
  Fixture.held = key(0, 0)  // A shift that was stopped can leave it like this.
  expect walk(circuit().layout) == circuit().scans()
  expect Fixture.drive.calls.size == 2 * 7
  expect Fixture.held is none
}

test "a reading with the wrong number of columns isn't taken for a scan" {
  Fixture.drive.answer_next(:read(List.filled(each(0, 2, 4), false)))
  expect walk(circuit().layout) fails FixtureError { .. }
}

test "a robot that doesn't answer isn't taken for an open trace" {
  Fixture.hold.answer_next(:done)
  Fixture.hold.answer_next(:timed_out)
  expect walk(circuit().layout) fails FixtureError { reason: "it didn't answer" }
}

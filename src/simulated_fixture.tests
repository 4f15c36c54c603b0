// A fixture that is loaded with simulated boards, one after another.
import ./circuit { Circuit }
import ./fixture { Board, Fixture, Verdict }
import ./scan { Key }

// The boards' serial numbers are KB-1, KB-2 and so on.
pub data SimulatedFixture {
  circuits: List<Circuit> = [],
  released: List<Verdict> = [],
  held: Key? = none,
}

fn SimulatedFixture.serial(self) -> Text { "KB-{@released.size + 1}" }

pub SimulatedFixture is Fixture {
  fn next_board(self) -> Fixture.next_board {
    circuit = @circuits.get(@released.size) else return :shift_over
    :clamped(Board { serial: @serial(), layout: circuit.layout })
  }

  fn hold(edit self, key: Key?) -> Fixture.hold {
    if key is some(at) {
      edit circuit = @circuits[@released.size]
      expect circuit.layout.has(at)
      circuit.press(at)
    }

    @held = key
    :done
  }

  fn drive(self, row: Size) -> Fixture.drive { :read(@circuits[@released.size].drive(row, @held)) }

  fn release(edit self, serial: Str, verdict: Verdict) -> Fixture.release {
    expect serial == @serial() and @held is none
    @released.push(verdict)
    :done
  }
}

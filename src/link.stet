// Talks to a real fixture over TCP. Each request is one line, and so is its reply. README.md has
// the protocol.
import net
import settings
import streams
import ./fixture { Board, Fixture, FixtureError, Verdict }
import ./scan { Grid, Key, parse_bits }

// This has room for a board of 1,000 rows by 1,000 columns, and stops a reply that never ends.
const max_reply_bytes = 1 << 20

pub type Link { connection: net.Conn, lines: streams.LineReader }

pub fn Link.connect(address: settings.Peer) -> Link {
  connection = net.connect(address.host, address.port) catch e {
    fail FixtureError { reason: "{e}" }
  }

  Link { connection, lines: streams.LineReader.new_fail_fast(max_reply_bytes) }
}

pub Link is Fixture {
  fn next_board(edit self) -> Fixture.next_board {
    reply = @ask("NEXT") catch e { return :failed(e) }
    if reply == "END" { return :shift_over }
    :clamped(parse_board(reply) else return :failed(unexpected("NEXT", reply)))
  }

  fn hold(edit self, key: Key?) -> Fixture.hold {
    request = if key is some(at) { "PRESS {at.row + 1} {at.column + 1}" } else { "LIFT" }
    @order(request) catch e { return :failed(e) }
    :done
  }

  fn drive(edit self, row: Size) -> Fixture.drive {
    request = "DRIVE {row + 1}"
    reply = @ask(request) catch e { return :failed(e) }
    :read(parse_bits(reply) else return :failed(unexpected(request, reply)))
  }

  fn release(edit self, serial: Str, verdict: Verdict) -> Fixture.release {
    @order("RELEASE {serial} {verdict.name.upper_ascii()}") catch e { return :failed(e) }
    :done
  }
}

fn Link.order(edit self, request: Str) {
  reply = @ask(request)
  if reply != "OK" { fail unexpected(request, reply) }
}

fn Link.ask(edit self, request: Str) -> Text {
  has_reply = {
    @connection.add("{request}\n")
    @connection.next_line(edit @lines)
  } catch e {
    fail FixtureError {
      reason: match e.cause {
        :long_line(_) => "its reply to {request} is too long"
        :gone => "it hung up at {request}"
        else => "the connection failed at {request}: {e}"
      },
    }
  }

  if not has_reply { fail FixtureError { reason: "it hung up at {request}" } }
  reply = @lines.line()
  reply.utf8() else fail unexpected(request, reply.utf8_lossy())
}

fn unexpected(request: Str, reply: Str) -> FixtureError {
  FixtureError { reason: "it answered {request} with \"{reply}\"" }
}

// Reads a reply such as "BOARD KB-1 111/101".
fn parse_board(reply: Str) -> Board? {
  ["BOARD", serial, bits] = reply.words().list() else return none
  if serial.char_list().any(char => char.is_unsafe_to_print()) { return none }
  layout = try Grid.parse(bits)
  if layout.keys().is_empty() { return none }
  Board { serial, layout }
}

"""A simulated fixture that speaks the real protocol. `python3 test/fixture.py PORT` serves one
shift of sample boards, and `python3 test/fixture.py PORT pad` one of README.md's demo pad."""
import socket
import sys
from dataclasses import dataclass, field

SIXTY_PERCENT = "11111111111111/11111111111111/11111111111101/10111111111101/11100010001111"


@dataclass
class Board:
    """A board and its planted faults. Rows and columns count from 1."""

    serial: str
    layout: str = SIXTY_PERCENT
    joined_rows: set = field(default_factory=set)
    joined_columns: set = field(default_factory=set)
    stuck: set = field(default_factory=set)
    cut_off: set = field(default_factory=set)

    def drive(self, row, pressed):
        rows = self.joined_rows if row in self.joined_rows else {row}
        columns = {c for r, c in (self.stuck | pressed) - self.cut_off if r in rows}
        if columns & self.joined_columns:
            columns |= self.joined_columns
        width = len(self.layout.split("/")[0])
        return "".join("1" if column in columns else "0" for column in range(1, width + 1))


SAMPLES = [
    Board("KB-1001"),
    Board("KB-1002", joined_rows={2, 3}, stuck={(5, 7)}),
    Board("KB-1003", joined_columns={4, 5}, cut_off={(1, 12), (1, 13), (1, 14)}),
]

PADS = [Board("P-1", "1111/1111/1111", cut_off={(1, 2), (2, 1), (2, 2)})]


def listen(port):
    listener = socket.create_server(("127.0.0.1", port))
    listener.settimeout(60)
    return listener


def serve(listener, boards, on_release=lambda serial, verdict: None):
    """Serves one connection, until the command closes it."""
    connection, _ = listener.accept()
    connection.settimeout(60)
    waiting, pressed = list(boards), set()
    with connection, connection.makefile() as requests:
        for request in requests:
            reply = "OK"
            match request.split():
                case ["NEXT"]:
                    reply = f"BOARD {waiting[0].serial} {waiting[0].layout}" if waiting else "END"
                case ["LIFT"]:
                    pressed = set()
                case ["PRESS", row, column]:
                    pressed = {(int(row), int(column))}
                case ["DRIVE", row]:
                    reply = waiting[0].drive(int(row), pressed)
                case ["RELEASE", serial, verdict]:
                    on_release(serial, verdict)
                    waiting.pop(0)
                case _:
                    reply = "ERROR unknown request"
            connection.sendall(f"{reply}\n".encode())


if __name__ == "__main__":
    serve(listen(int(sys.argv[1])), PADS if sys.argv[2:] == ["pad"] else SAMPLES)

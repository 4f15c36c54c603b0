import ./circuit { grid }

expect parse_board("BOARD KB/1 111/101") == Board { serial: "KB/1", layout: grid("111/101") }

test "a board needs a printable serial number, even rows and at least one key" {
  reply = each(
    "BOARD 11/11",
    "BOARD KB 1 11/11",
    "BOARD KB\x1b[2J 11/11",
    "BOARD KB-1 11/1",
    "BOARD KB-1 00/00",
    "BOARD KB-1 /",
    "ERROR KB-1 11/11",
  )

  expect parse_board(reply) is none
}

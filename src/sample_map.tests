// A map of a small board, with a row that's fed from its last column and a row that forks.
import ./board_map { BoardMap }

pub const pad_layout = "1111/1111/1111"

pub const pad_text = """
  # Demo pad, rev A
  row 1: ESC Q W E
  row 2: D S A TAB
  row 3: Z SHIFT
  row 3: X C

  column 1: ESC TAB SHIFT
  column 2: Q A Z
  column 3: X S W
  column 4: E D C

  """

pub fn pad() -> BoardMap { BoardMap.parse(pad_text) }

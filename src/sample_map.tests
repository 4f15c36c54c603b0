// Maps for the tests.
import ./board_map { BoardMap }
import ./scan { Key }

// A small board, with a row that's fed from its last column and a row that forks.
pub const pad_layout = "1111/1111/1111"

pub const pad_text = """
  # Demo pad, rev A
  row 1: ESC Q W E
  row 2: D S A TAB
  row 3: Z SHIFT
  row 3: X C

  column 1: ESC TAB SHIFT
  column 2: Q A Z
  column 3: X S W
  column 4: E D C

  """

pub fn pad() -> BoardMap { BoardMap.parse(pad_text) }

pub fn pad_with_optional(labels: Str) -> BoardMap { BoardMap.parse("{pad_text}optional: {labels}") }

// Any map of up to four rows and columns, with gaps and forks, and its lines in any order.
pub data DrawnMap { crossings: [DrawnCrossing; 16], line_ranks: [u8; 16] }

pub data DrawnCrossing { is_gap: (Bool, Bool), on_row: DrawnPlace, on_column: DrawnPlace }
pub data DrawnPlace { is_on_fork: (Bool, Bool), distance: u8 }

// Every drawn map and board has a key at this crossing, R2C2, since one with no keys is refused.
const always_has_key = 5

// Only one crossing in four is a gap.
fn DrawnMap.has_key(self, at: Size) -> Bool {
  at == always_has_key or @crossings[at].is_gap != (true, true)
}

pub fn DrawnMap.layout(self) -> Text { layout_where(at => @has_key(at)) }

fn layout_where(has_key: fn(Size) -> Bool) -> Text {
  List
    .filled_by(16, at => if has_key(at) { "1" } else { "0" })
    .chunks(4)
    .map(row => row.join(""))
    .join("/")
}

// These sort the other way from their keys.
pub fn label_at(key: Key) -> Text { "K{99 - key.row * 4 - key.column}" }

// Each line's trace, such as "row 2", and its labels.
pub fn DrawnMap.lines(self) -> List<(Text, List<Text>)> {
  crossings: List<Size> = List.filled_by(16, at => at)
  crossings.sorted_by(line => @line_ranks[line]).map(line => {
    (is_row, trace, is_fork) = (line < 8, line % 4, line % 8 >= 4)
    places = @crossings.map(crossing => if is_row { crossing.on_row } else { crossing.on_column })
    on_line = crossings.filter(at => {
      @has_key(at)
        and trace == (if is_row { at / 4 } else { at % 4 })
        and is_fork == (places[at].is_on_fork == (true, true))
    })

    outward = on_line.sorted_by(at => places[at].distance)
    name = "{if is_row { "row" } else { "column" }} {trace + 1}"
    (name, outward.map(at => label_at(Key { row: at / 4, column: at % 4 })))
  })
}

fn DrawnMap.file(self) -> Text {
  @lines().map(((trace, labels)) => "{trace}: {labels.join(" ")}\n").join("")
}

pub fn DrawnMap.map(self) -> BoardMap { BoardMap.parse(@file()) }

// A drawn map with any of its keys optional, and a board that lacks any of those.
pub data DrawnVariant { design: DrawnMap, presence: [Presence; 16] }

pub type Presence = required | optional | lacking

pub fn DrawnVariant.layout(self) -> Text {
  layout_where(at => @design.has_key(at) and (at == always_has_key or @presence[at] != :lacking))
}

pub fn DrawnVariant.map(self) -> BoardMap {
  var file = @design.file()
  for at, presence in @presence {
    if @design.has_key(at) and presence != :required {
      file.add("optional: {label_at(Key { row: at / 4, column: at % 4 })}\n")
    }
  }

  BoardMap.parse(file)
}

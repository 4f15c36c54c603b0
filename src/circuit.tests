// A simulated board with planted defects. It follows the current through the copper, and shares no
// logic with the diagnosis.
import ./scan { Grid, Key, Scan }

pub type Defect =
  | rows_touch(Size, Size)
  | columns_touch(Size, Size)
  | pads_touch(Key)
  | pads_stick(Key)                               // They touch from the first press on.
  | row_broken(row: Size, first_column: Size)     // The keys from that column on are cut off.
  | column_broken(column: Size, first_row: Size)  // The keys from that row on are cut off.
  | pad_lifted(Key)

pub data Circuit { layout: Grid, defects: List<Defect> }

pub fn key(row: Size, column: Size) -> Key { Key { row, column } }

pub fn grid(bits: Str) -> Grid { Grid.parse(bits) else panic("bad bits in a test") }

pub fn Circuit.new(layout: Str, defects: [Defect]) -> Circuit {
  Circuit { layout: grid(layout), defects }
}

pub fn Circuit.press(edit self, at: Key) {
  for edit defect in @defects {
    if defect == :pads_stick(at) { defect = :pads_touch(at) }
  }
}

// Returns the columns that go high when the row is driven. A diode at each key only lets current
// from its row to its column.
pub fn Circuit.drive(self, row: Size, pressed: Key?) -> List<Bool> {
  var live_rows = Set.of([row]), live_columns = Set<Size>()

  // Each pass takes the current across at least one more defect.
  for _ in 0..=@defects.size {
    for defect in @defects {
      match defect {
        :rows_touch(a, b) => spread(edit live_rows, a, b)
        :columns_touch(a, b) => spread(edit live_columns, a, b)
        :pads_touch(at) => if @conducts(at, live_rows) { live_columns.add(at.column) }
        :pads_stick(_) | :row_broken(_, _) | :column_broken(_, _) | :pad_lifted(_) => {}
      }
    }

    if pressed is some(at) and @conducts(at, live_rows) { live_columns.add(at.column) }
    for defect in @defects {
      if defect is :columns_touch(a, b) { spread(edit live_columns, a, b) }
    }
  }

  List.filled_by(@layout.rows[row].size, column => live_columns.has(column))
}

fn spread(edit live: Set<Size>, a: Size, b: Size) {
  if live.has(a) or live.has(b) { live.extend([a, b]) }
}

fn Circuit.conducts(self, at: Key, live_rows: Set<Size>) -> Bool {
  live_rows.has(at.row) and not @is_cut_off(at)
}

pub fn Circuit.is_cut_off(self, at: Key) -> Bool {
  @defects.any(defect => match defect {
    :row_broken(row, first) => at.row == row and at.column >= first
    :column_broken(column, first) => at.column == column and at.row >= first
    :pad_lifted(lifted) => at == lifted
    :rows_touch(_, _) | :columns_touch(_, _) | :pads_touch(_) | :pads_stick(_) => false
  })
}

pub fn Circuit.scan(self, pressed: Key?) -> Scan {
  rows = List.filled_by(@layout.rows.size, row => @drive(row, pressed))
  Scan { pressed, read: Grid { rows }.keys() }
}

// A scan for each key, between two idle ones. No key sticks here.
pub fn Circuit.scans(self) -> List<Scan> {
  [@scan(none)] + @layout.keys().map(pressed => @scan(pressed)) + [@scan(none)]
}

// Any mix of defects, for a test to draw. `plant` fits them to its board.
pub type Plan = List<Defect> where it.size <= 6

// Wraps the plan's rows and columns round, so that every defect is on the board.
pub fn plant(layout: Str, plan: Plan) -> Circuit {
  rows = grid(layout).rows
  (height, width) = (rows.size, rows[0].size)
  defects = plan.map(defect => match defect {
    :rows_touch(a, b) => Defect.rows_touch(a % height, b % height)
    :columns_touch(a, b) => :columns_touch(a % width, b % width)
    :pads_touch(at) => :pads_touch(key(at.row % height, at.column % width))
    :pads_stick(at) => :pads_stick(key(at.row % height, at.column % width))
    :row_broken(row, first) => :row_broken(row % height, first % width)
    :column_broken(column, first) => :column_broken(column % width, first % height)
    :pad_lifted(at) => :pad_lifted(key(at.row % height, at.column % width))
  })

  // A trace that touches itself has no defect.
  Circuit(
    layout,
    defects.filter(defect => not (defect is :rows_touch(a, b) | :columns_touch(a, b) and a == b)),
  )
}

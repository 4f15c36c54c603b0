// One scan of a keyboard matrix, and what is wrong with it. Nothing here knows about other scans.

// The place where a row crosses a column. Both count from 0 here, and from 1 wherever they're
// shown.
pub data Key { row: Size, column: Size }

pub Key is Ordered  // By row, and then column.

pub fn Key.name(self) -> Text { "R{@row + 1}C{@column + 1}" }

// Reads the number of a row or a column, as it's shown.
pub fn parse_position(digits: Str) -> Size? { Size.of((try digits.parse_digits(10)) - 1) }

pub spec fn are_in_order(keys: [Key]) -> Bool {
  every later in 0..keys.size {
    every earlier in 0..later { keys[earlier] < keys[later] }
  }
}

// One bit for each crossing, a row at a time.
pub data Grid { rows: List<List<Bool>> }

// The crossings whose bits were set as each row was driven. That's all that is filed of a scan, so
// nothing else may go into a diagnosis. An idle scan has no pressed key.
pub data Scan { pressed: Key?, read: List<Key> }

// One bit of a scan that is wrong.
pub type Symptom =
  | closed(at: Key)                     // It reads with nothing pressed.
  | silent(pressed: Key)                // The pressed key doesn't read.
  | row_echo(pressed: Key, at: Key)     // Another row reaches the pressed key's column.
  | column_echo(pressed: Key, at: Key)  // The pressed key's row reaches another column.
  | stray(pressed: Key, at: Key)        // It shares neither trace with the pressed key.

pub fn Grid.has(self, key: Key) -> Bool {
  key.row < @rows.size and key.column < @rows[key.row].size and @rows[key.row][key.column]
}

// Returns the crossings whose bits are set, a row at a time.
pub fn Grid.keys(self) -> List<Key> {
  claim every key: Key { result.has(key) == @has(key) }
  claim are_in_order(result)

  var keys = List<Key>()
  for row, bits in @rows {
    for column, is_set in bits {
      if is_set { keys.push(Key { row, column }) }
    }
  }

  keys
}

// The scan shows exactly the pressed key, or nothing when idle.
pub spec fn Scan.is_right(self) -> Bool {
  every key: Key { @read.has(key) == (@pressed == key) }
}

// There's an idle scan at each end, and each scan's readings are in order.
pub spec fn is_well_formed(scans: [Scan]) -> Bool {
  scans.size >= 2
    and scans[0].pressed is none
    and scans[scans.size - 1].pressed is none
    and every scan in scans { are_in_order(scan.read) }
}

// The scans that a shift takes of a board with these keys.
pub spec fn is_walk(scans: [Scan], keys: [Key]) -> Bool {
  is_well_formed(scans)
    and scans.size == keys.size + 2
    and every at, key in keys { scans[at + 1].pressed == key }
}

// So no key is silent in one scan, and reads when pressed in another.
pub spec fn press_each_key_once(scans: [Scan]) -> Bool {
  every a in scans {
    every b in scans { a == b or a.pressed is none or a.pressed != b.pressed }
  }
}

pub spec fn Scan.shows(self, symptom: Symptom) -> Bool {
  match symptom {
    :closed(at) => @pressed is none and @read.has(at)
    :silent(key) => @pressed == key and not @read.has(key)
    :row_echo(key, at) =>
      @pressed == key and @read.has(at) and at.row != key.row and at.column == key.column
    :column_echo(key, at) =>
      @pressed == key and @read.has(at) and at.row == key.row and at.column != key.column
    :stray(key, at) =>
      @pressed == key and @read.has(at) and at.row != key.row and at.column != key.column
  }
}

pub fn classify(scan: Scan) -> List<Symptom> uses nothing {
  claim result.is_empty() == scan.is_right()
  claim every symptom: Symptom { result.has(symptom) == scan.shows(symptom) }

  pressed = scan.pressed else return scan.read.map(at => Symptom.closed(at))
  var symptoms = scan.read.filter(at => at != pressed).map(at => extra_reading(pressed, at))
  if not scan.read.has(pressed) { symptoms.push(:silent(pressed)) }
  symptoms
}

fn extra_reading(pressed: Key, at: Key) -> Symptom {
  if at.column == pressed.column {
    :row_echo(pressed, at)
  } else if at.row == pressed.row {
    :column_echo(pressed, at)
  } else {
    :stray(pressed, at)
  }
}

// Reads one row, such as "0010".
pub fn parse_bits(text: Str) -> List<Bool>? {
  if not text.bytes.all(digit => digit is '0' | '1') { return none }
  text.bytes.map(digit => digit == '1')
}

// Reads rows of equal length with slashes between them, such as "110/011".
pub fn Grid.parse(text: Str) -> Grid? {
  var rows = List<List<Bool>>()
  for row in text.split('/') { rows.push(try parse_bits(row)) }
  if rows.any(row => row.size != rows[0].size) { return none }
  Grid { rows }
}

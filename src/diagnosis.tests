import ./circuit { Circuit, Defect, Plan, grid, key, plant }
import ./fixture { Fixture }
import ./simulated_fixture { SimulatedFixture }
import ./walk { walk }

const full = "11111/11111/11111/11111"

fn faults_of(defects: [Defect], layout: Str = full) -> List<Fault> {
  circuit = Circuit(layout, defects)
  diagnose(circuit.layout.keys(), circuit.scans())
}

test "a good board has no faults, even with gaps in its matrix" {
  expect faults_of([], each(full, "1", "101/010/000")).is_empty()
}

test "any two rows, any two columns and any stuck switch are told apart" {
  a = each(0..4)
  b = each(0..4)
  expect faults_of([:pads_touch(key(a, b))]) == [:stuck([key(a, b)])]
  if a < b {
    expect faults_of([:rows_touch(b, a)]) == [:row_short([a, b])]
    expect faults_of([:columns_touch(b, a)]) == [:column_short([a, b])]
  }
}

test "a chain of shorts is one fault" {
  expect faults_of([:rows_touch(0, 3), :rows_touch(3, 1)]) == [:row_short([0, 1, 3])]
}

test "a row short and a column short explain the readings where they cross" {
  expect faults_of([:rows_touch(0, 1), :columns_touch(2, 4)])
    == [:row_short([0, 1]), :column_short([2, 4])]
}

test "stuck switches on one trace aren't taken for a short" {
  expect faults_of([:pads_touch(key(1, 1)), :pads_touch(key(1, 3)), :pads_touch(key(2, 1))])
    == [:stuck([key(1, 1)]), :stuck([key(1, 3)]), :stuck([key(2, 1)])]
}

test "a stuck switch on shorted rows is one fault, with a suspect on each row that has a key" {
  defects: [Defect] = [:rows_touch(0, 1), :pads_touch(key(0, 2))]
  expect faults_of(defects) == [:row_short([0, 1]), :stuck([key(0, 2), key(1, 2)])]
  expect faults_of(defects, "111/110") == [:row_short([0, 1]), :stuck([key(0, 2)])]
}

test "a row that touches a column where there's no key isn't called a stuck switch" {
  expect faults_of([:pads_touch(key(1, 2))], "111/110") == [:unexplained(key(1, 2))]
}

test "one stray reading is a fault" {
  var scans = Circuit("11/11", []).scans()
  scans[1].read = grid("10/01").keys()
  expect diagnose(grid("11/11").keys(), scans) == [:unexplained(key(1, 1))]
}

fn open_row(row: Size, first: Size = 0) -> Fault {
  :open(:trace(:row(row), grid(full).keys().filter(at => at.row == row and at.column >= first)))
}

fn open_column(column: Size, first: Size = 0) -> Fault {
  :open(
    :trace(:column(column), grid(full).keys().filter(at => at.column == column and at.row >= first))
  )
}

test "a trace that's broken anywhere is named, with the keys beyond the break" {
  trace = each(0..4)
  first = each(0..3)
  expect faults_of([:row_broken(trace, first)]) == [open_row(trace, first)]
  expect faults_of([:column_broken(trace, first)]) == [open_column(trace, first)]
}

test "one silent key is an open at that key" {
  expect faults_of([each(Defect.pad_lifted(key(2, 4)), :row_broken(2, 4))])
    == [:open(:key(key(2, 4)))]
  expect faults_of([:pad_lifted(key(0, 0))], "1") == [:open(:key(key(0, 0)))]
}

test "an open row and an open column both name the key where they cross" {
  expect faults_of([:row_broken(1, 0), :column_broken(3, 0)]) == [open_row(1), open_column(3)]
}

test "many open columns aren't blamed on the rows" {
  expect faults_of(List.filled_by(5, column => Defect.column_broken(column, 0)), "111111/111111")
      .map(fault => fault is :open(:trace(:column(_), _)))
    == [true; 5]
}

test "all four kinds of fault are found on one board" {
  expect faults_of([
    :rows_touch(0, 1),
    :columns_touch(0, 4),
    :pads_touch(key(2, 2)),
    :row_broken(3, 0),
  ]) == [:row_short([0, 1]), :column_short([0, 4]), open_row(3), :stuck([key(2, 2)])]
}

test "a short of either kind hides no open and no stuck switch" {
  (short, fault) = each(
    (Defect.rows_touch(0, 1), Fault.row_short([0, 1])),
    (Defect.columns_touch(0, 1), Fault.column_short([0, 1])),
  )

  expect faults_of([short, :row_broken(3, 0), :pad_lifted(key(0, 0)), :pads_touch(key(2, 2))])
    == [fault, open_row(3), :open(:key(key(0, 0))), :stuck([key(2, 2)])]
}

test "a short that no scan can show is reported as the stuck switches that would read the same" {
  columns: List<Defect> = [:columns_touch(1, 0), :columns_touch(3, 0)]
  stuck: List<Defect> = [:pads_touch(key(0, 0)), :pads_touch(key(0, 2))]
  shorted = Circuit("1111/1111/1111/1111", columns + stuck + [:rows_touch(0, 1)])
  twin = Circuit(
    "1111/1111/1111/1111",
    columns + stuck + [:pads_touch(key(1, 0)), :pads_touch(key(1, 2))],
  )
  expect shorted.scans() == twin.scans()
  expect diagnose(shorted.layout.keys(), shorted.scans()).all(fault => fault.is_planted(twin))
}

// The rest plants any mix of defects on a small board. `Circuit.scans` makes no key stick, so those
// that can have stuck already.
fn small_board(plan: Plan) -> Circuit {
  var circuit = plant("1111/1111/1111/1111", plan)
  for at in circuit.layout.keys() { circuit.press(at) }
  circuit
}

// No press can show a short if every key on its traces is cut off, or reads when idle anyway.
fn is_on_hidden_short(circuit: Circuit, at: Key) -> Bool {
  idle = circuit.scan(none).read
  telling =
    circuit.layout.keys().filter(other => not idle.has(other) and not circuit.is_cut_off(other))
  circuit.defects.any(defect => match defect {
    :rows_touch(a, b) => [a, b].has(at.row) and not telling.any(other => [a, b].has(other.row))
    :columns_touch(a, b) =>
      [a, b].has(at.column) and not telling.any(other => [a, b].has(other.column))
    else => false
  })
}

fn Fault.is_planted(self, circuit: Circuit) -> Bool {
  defects = circuit.defects
  match self {
    :row_short(rows) => rows.all(row => defects.any(defect => {
      defect is :rows_touch(a, b) and rows.has(a) and rows.has(b) and [a, b].has(row)
    }))
    :column_short(columns) => columns.all(column => defects.any(defect => {
      defect is :columns_touch(a, b) and columns.has(a) and columns.has(b) and [a, b].has(column)
    }))
    :stuck(suspects) =>
      suspects.any(at => defects.has(:pads_touch(at)) or is_on_hidden_short(circuit, at))
    :open(:trace(_, silent)) => silent.all(at => circuit.is_cut_off(at))
    :open(:broken(found)) => found.run.all(at => circuit.is_cut_off(at))
    :open(:key(at)) => circuit.is_cut_off(at)
    :unexplained(_) => false
  }
}

test "a board fails if anything was planted, and only for what was" (plan: Plan) {
  circuit = small_board(plan)
  faults = diagnose(circuit.layout.keys(), circuit.scans())
  expect faults.is_empty() == circuit.defects.is_empty()
  for fault in faults { expect fault.is_planted(circuit) }
}

type Line = Int where 0 <= it <= 3
type Crossings = List<(Line, Line)> where it.size <= 6

test "a board is judged as the robot leaves it" (plan: Plan, sticky: Crossings) {
  var circuit = small_board(plan)
  for (row, column) in sticky { circuit.defects.push(:pads_stick(key(row, column))) }
  var fixture = SimulatedFixture { circuits: [circuit] }
  scans = with Fixture = edit fixture { walk(circuit.layout) }
  faults = diagnose(circuit.layout.keys(), scans)

  walked = fixture.circuits[0]
  for fault in faults { expect fault.is_planted(walked) }
  for closed in walked.scan(none).read {
    expect faults.any(fault => fault is :stuck(suspects) and suspects.has(closed))
  }
}

// The sets of two or more traces that the planted shorts join, in order.
fn nets(touches: [(Size, Size)]) -> List<List<Size>> {
  var net_of: List<Size> = [0, 1, 2, 3]
  for (a, b) in touches {
    (kept, lost) = (min(net_of[a], net_of[b]), max(net_of[a], net_of[b]))
    net_of = net_of.map(net => if net == lost { kept } else { net })
  }

  traces: List<Size> = [0, 1, 2, 3]
  traces.map(net => traces.filter(trace => net_of[trace] == net)).filter(net => net.size >= 2)
}

fn share_a_net(nets: [List<Size>], a: Size, b: Size) -> Bool {
  a == b or nets.any(net => net.has(a) and net.has(b))
}

// What's expected comes from the planted defects and the idle scan, and not from any symptom.
test "every planted defect that a scan can show is named in full" (plan: Plan, gaps: Crossings) {
  var circuit = small_board(plan)
  for (row, column) in gaps { circuit.layout.rows[row][column] = false }
  faults = diagnose(circuit.layout.keys(), circuit.scans())

  keys = circuit.layout.keys()
  idle = circuit.scan(none).read
  telling = keys.filter(at => not idle.has(at) and not circuit.is_cut_off(at))
  row_nets = nets(circuit.defects.filter_map(defect => {
    if defect is :rows_touch(a, b) { (a, b) } else { none }
  })).filter(net => telling.any(at => net.has(at.row)))

  column_nets = nets(circuit.defects.filter_map(defect => {
    if defect is :columns_touch(a, b) { (a, b) } else { none }
  })).filter(net => telling.any(at => net.has(at.column)))

  expect faults.filter(fault => fault is :row_short(_) | :column_short(_))
    == row_nets.map(net => Fault.row_short(net)) + column_nets.map(net => Fault.column_short(net))

  expect Set.of(faults.flat_map(silent_keys))
    == Set.of(keys.filter(at => circuit.is_cut_off(at) and not idle.has(at)))

  for stuck in keys {
    if circuit.defects.has(:pads_touch(stuck)) and not circuit.is_cut_off(stuck) {
      suspects = keys.filter(at => {
        share_a_net(row_nets, at.row, stuck.row)
          and share_a_net(column_nets, at.column, stuck.column)
      })

      expect faults.count(fault => fault == :stuck(suspects)) == 1
    }
  }
}

fn silent_keys(fault: Fault) -> List<Key> {
  match fault {
    :open(:trace(_, silent)) => silent
    :open(:key(at)) => [at]
    else => []
  }
}

test "a trace is blamed for two or more silent keys, and never for one" (plan: Plan) {
  circuit = small_board(plan)
  faults = diagnose(circuit.layout.keys(), circuit.scans())
  expect faults.all(fault => fault is not :open(:trace(_, [_])))
  lone = faults.filter(fault => fault is :open(:key(_))).flat_map(silent_keys)
  expect Set.of(lone.map(at => at.row)).size == lone.size
  expect Set.of(lone.map(at => at.column)).size == lone.size
}

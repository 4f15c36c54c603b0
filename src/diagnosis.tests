import ./circuit { Circuit, Defect, grid, key }

const full = "11111/11111/11111/11111"

fn faults_of(defects: [Defect], layout: Str = full) -> List<Fault> {
  circuit = Circuit(layout, defects)
  diagnose(circuit.layout, circuit.scans())
}

test "a good board has no faults, even with gaps in its matrix" {
  expect faults_of([], each(full, "1", "101/010/000")).is_empty()
}

test "any two rows, any two columns and any stuck switch are told apart" {
  a = each(0..4)
  b = each(0..4)
  expect faults_of([:pads_touch(key(a, b))]) == [:stuck([key(a, b)])]
  if a < b {
    expect faults_of([:rows_touch(b, a)]) == [:row_short([a, b])]
    expect faults_of([:columns_touch(b, a)]) == [:column_short([a, b])]
  }
}

test "a chain of shorts is one fault" {
  expect faults_of([:rows_touch(0, 3), :rows_touch(3, 1)]) == [:row_short([0, 1, 3])]
}

test "a row short and a column short explain the readings where they cross" {
  expect faults_of([:rows_touch(0, 1), :columns_touch(2, 4)])
    == [:row_short([0, 1]), :column_short([2, 4])]
}

test "stuck switches on one trace aren't taken for a short" {
  expect faults_of([:pads_touch(key(1, 1)), :pads_touch(key(1, 3)), :pads_touch(key(2, 1))])
    == [:stuck([key(1, 1)]), :stuck([key(1, 3)]), :stuck([key(2, 1)])]
}

test "a stuck switch on shorted rows is one fault, with a suspect on each row that has a key" {
  defects: [Defect] = [:rows_touch(0, 1), :pads_touch(key(0, 2))]
  expect faults_of(defects) == [:row_short([0, 1]), :stuck([key(0, 2), key(1, 2)])]
  expect faults_of(defects, "111/110") == [:row_short([0, 1]), :stuck([key(0, 2)])]
}

test "a row that touches a column where there's no key isn't called a stuck switch" {
  expect faults_of([:pads_touch(key(1, 2))], "111/110") == [:unexplained(key(1, 2))]
}

test "one stray reading is a fault" {
  var scans = Circuit("11/11", []).scans()
  scans[1].bits = grid("10/01")
  expect diagnose(grid("11/11"), scans) == [:unexplained(key(1, 1))]
}

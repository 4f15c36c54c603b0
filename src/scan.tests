import ./circuit { grid, key }

fn symptoms(pressed: Key?, bits: Str) -> List<Symptom> {
  classify(Scan { pressed, read: grid(bits).keys() })
}

test "a right scan has no symptoms" {
  expect symptoms(none, "000/000").is_empty()
  expect symptoms(key(1, 2), "000/001").is_empty()
}

test "each wrong bit is one symptom" {
  pressed = key(0, 1)
  expect symptoms(none, "000/001") == [:closed(key(1, 2))]
  expect symptoms(pressed, "000/000") == [:silent(pressed)]
  expect symptoms(pressed, "010/010") == [:row_echo(pressed, key(1, 1))]
  expect symptoms(pressed, "011/000") == [:column_echo(pressed, key(0, 2))]
  expect symptoms(pressed, "010/100") == [:stray(pressed, key(1, 0))]
  expect symptoms(pressed, "000/010") == [:row_echo(pressed, key(1, 1)), :silent(pressed)]
}

test "bit rows are read from the first column to the last" {
  expect Grid.parse("100/011")?.keys() == [key(0, 0), key(1, 1), key(1, 2)]
  expect Grid.parse(each("10/1", "10/", "12", "1 0")) is none
}

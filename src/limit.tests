test "a text of exactly the limit is whole, and one more byte cuts it" {
  full = "1234567\n".repeat(64)
  expect fit(full, 512) == full
  expect fit(full + "\n", 512) == "1234567\n".repeat(57) + cut_notice
}

test "a line that doesn't fit is left out whole" {
  long = "é".repeat(300) + "\n"
  expect fit("first\n" + long, 512) == "first\n[CUT: the rest didn't fit within the size limit]\n"
  expect fit(long, 512) == cut_notice
}

test "numbers that don't count up are found" {
  expect jumps(["Prologue", "1", "1.5", "2", "4", "1"]) == [("2", "4"), ("4", "1")]
  expect jumps(["1", "2.5", "3"]) == [("1", "3")]
  expect jumps(["12.9", "12.10"]) == [("12.9", "12.10")]
  expect jumps(["1.1", "1.2", "Interlude", "2.1"]).is_empty()
  expect jumps([]).is_empty()
}

test "a character that might not show is given by its number" {
  expect "{Mistake.not_a_beat(6, '\u{a0}')}".starts_with("U+00A0 in column 6 ")
}

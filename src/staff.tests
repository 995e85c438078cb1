test "a column has the drums that are struck in it, whichever letter or digit says so" {
  var staff = Staff.new()
  staff.add_row(0, "|x-O|-")
  staff.add_row(31, "|-7g|-")
  expect staff.columns == [0, 1, 1 << 31, 1 | (1 << 31), 0, 0]
  expect staff.has_row_for(0) and staff.has_row_for(31) and not staff.has_row_for(1)
}

test "a row lines up if it has the staff's cells and bar lines, as far as the shorter goes" {
  var staff = Staff.new()
  staff.add_row(0, "|x-|x|")
  expect staff.lines_up_with("|--|o||o"[..each(1..=8)])
  expect not staff.lines_up_with(each("|-|-o|", "|--|o-|", "|---o|", "|--|o-", "|-|", "|--o", "||"))
}

test "nothing is left of the staff before" {
  var staff = Staff.new()
  staff.add_row(0, "|xxx|")
  staff.clear()
  expect staff.is_empty() and staff.lines_up_with("|-x") and not staff.has_row_for(0)
  staff.add_row(1, "|-x")
  expect staff.columns == [0, 0, 2]
}

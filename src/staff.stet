// Rows of a tab that follow one another. Each column of their cells is one beat.
import ./kit { Drum, DrumSet }

pub const bar_line: u8 = '|'

// There's a column for each cell and bar line of the first row, with the drums that are struck in
// it.
pub type Staff {
  pub readonly first_row: List<u8> = [],
  pub readonly columns: List<DrumSet> = [],
  drums: DrumSet = 0,  // those that have a row
}
  claim @columns.size == @first_row.size

  // A bar line's column is no beat, so a stroke there would never be judged.
  claim every at in 0..@columns.size {
    if @first_row[at] == bar_line { @columns[at] == 0 }
  }

pub fn Staff.new() -> Staff { Staff {} }

pub fn is_stroke(cell: u8) -> Bool { cell.is_letter() or cell.is_digit() }

pub fn Staff.is_empty(self) -> Bool { @drums == 0 }

pub fn Staff.has_row_for(self, drum: Drum) -> Bool { (@drums >> drum) & 1 == 1 }

// Here a row is its cells and bar lines. It may stop short of the first row, but not run past it.
pub fn Staff.lines_up_with(self, row: [u8]) -> Bool {
  claim result
    == (@is_empty()
      or (row.size <= @first_row.size
        and every at in 0..row.size { (row[at] == bar_line) == (@first_row[at] == bar_line) }))

  if @is_empty() { return true }
  if row.size > @first_row.size { return false }
  for at, cell in row {
    if (cell == bar_line) != (@first_row[at] == bar_line) { return false }
  }

  true
}

pub fn Staff.add_row(edit self, drum: Drum, row: [u8]) {
  require @is_empty() or row.size <= @columns.size
  proved require @lines_up_with(row)

  // Every stroke is heard, in the column where it stands, and that column is a beat.
  claim every at in 0..row.size {
    if is_stroke(row[at]) {
      at < @columns.size and @first_row[at] != bar_line and has_bit(@columns[at], drum)
    }
  }

  // The drum joins the columns where it has a stroke, and nothing else changes. So the order of the
  // rows makes no difference, and a short row's drum is silent from where it stops.
  claim @first_row == if (old self).is_empty() { row } else { old @first_row }
  claim every at in 0..@columns.size {
    every other in 0..kit.max_drums {
      has_bit(@columns[at], other)
        == ((other == drum and at < row.size and is_stroke(row[at]))
          or (not (old self).is_empty() and has_bit((old @columns)[at], other)))
    }
  }

  if @is_empty() {
    @first_row.clear()
    @first_row.extend(row)
    @columns.clear()
    @columns.grow_to(row.size, 0)
  }

  @drums |= u32(1) << drum
  for at, cell in row { @columns[at] |= u32(Int(is_stroke(cell))) << drum }
}

// Makes way for the next staff, which reuses the memory.
pub fn Staff.clear(edit self) { @drums = 0 }

// Rows of a tab that follow one another. Each column of their cells is one beat.
import ./kit { Drum, DrumSet }

pub const bar_line: u8 = '|'

// There's a column for each cell and bar line of the longest row, with the drums that are struck in
// it.
pub type Staff {
  pub readonly longest_row: List<u8> = [],
  pub readonly columns: List<DrumSet> = [],
  drums: DrumSet = 0,  // those that have a row
}
  claim @columns.size == @longest_row.size
  claim if @drums == 0 { @columns.is_empty() }

  // A bar line's column is no beat, so a stroke there would never be judged.
  claim every at in 0..@columns.size {
    if @longest_row[at] == bar_line { @columns[at] == 0 }
  }

pub fn Staff.new() -> Staff { Staff {} }

pub fn is_stroke(cell: u8) -> Bool { cell.is_letter() or cell.is_digit() }

pub fn Staff.is_empty(self) -> Bool { @drums == 0 }

pub fn Staff.has_row_for(self, drum: Drum) -> Bool { (@drums >> drum) & 1 == 1 }

// Here a row is its cells and bar lines. Two rows have to line up as far as the shorter goes.
pub spec fn line_up(row: [u8], other: [u8]) -> Bool {
  every at in 0..min(row.size, other.size) { (row[at] == bar_line) == (other[at] == bar_line) }
}

// The longest row stands for all the rows so far: see `add_row`.
pub fn Staff.lines_up_with(self, row: [u8]) -> Bool {
  claim result == line_up(row, @longest_row)

  for at, cell in row.first_items(@longest_row.size) {
    if (cell == bar_line) != (@longest_row[at] == bar_line) { return false }
  }

  true
}

pub fn Staff.add_row(edit self, drum: Drum, row: [u8]) {
  proved require line_up(row, @longest_row)

  // A later row has to line up with this one and with those above it, and with nothing else.
  claim every later: List<u8> {
    line_up(later, @longest_row) == (line_up(later, row) and line_up(later, old @longest_row))
  }

  // Every stroke is heard, in the column where it stands, and that column is a beat.
  claim every at in 0..row.size {
    if is_stroke(row[at]) {
      at < @columns.size and @longest_row[at] != bar_line and has_bit(@columns[at], drum)
    }
  }

  // The drum joins the columns where it has a stroke, and nothing else changes. So the order of the
  // rows makes no difference, and a short row's drum is silent from where it stops.
  claim @longest_row == if row.size > (old @longest_row).size { row } else { old @longest_row }
  claim every at in 0..@columns.size {
    every other in 0..kit.max_drums {
      has_bit(@columns[at], other)
        == ((other == drum and at < row.size and is_stroke(row[at]))
          or (at < (old @columns).size and has_bit((old @columns)[at], other)))
    }
  }

  if row.size > @longest_row.size {
    @longest_row.clear()
    @longest_row.extend(row)
    @columns.grow_to(row.size, 0)
  }

  @drums |= u32(1) << drum
  for at, cell in row { @columns[at] |= u32(Int(is_stroke(cell))) << drum }
}

// Makes way for the next staff, which reuses the memory.
pub fn Staff.clear(edit self) {
  claim @is_empty()

  @longest_row.clear()
  @columns.clear()
  @drums = 0
}

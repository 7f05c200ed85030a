// Where things are in the picture of the yard, in columns and rows.
import extra/tui { Frame }
import ./layout { Junction, Line, Side, car_length, cell, leads_to }

pub const columns = 80
pub const rows = 16

// Every screen is as wide as the picture, and has this many rows.
pub const screen_rows = 24

pub const lead_row = 8
pub const hump_top = 9  // The last column before the rails fall away.
pub const hump_height = 2

// How many rows each branch moves away from its switch.
fn spread(junction: Junction) -> Int {
  if junction is :first { 4 } else { 2 }
}

pub fn direction(side: Side) -> Int {
  if side is :up { -1 } else { 1 }
}

// The row that the rails to `line` are on, at this column.
pub fn row_at(line: Line, column: Int) -> Int {
  var row = lead_row - hump_height + (column - hump_top).clamp(0, hump_height)
  for junction in Junction.all {
    for side in Side.all {
      if not leads_to(junction.exit(side), line) { continue }
      row += direction(side) * (column - junction.switch_at / cell).clamp(0, spread(junction))
    }
  }

  row
}

// The first column of the car whose nose is here, and the row that its middle is on.
pub fn car_cell(line: Line, nose: Int) -> (Int, Int) {
  column = (nose - car_length).floor_div(cell)
  (column, row_at(line, column + car_length / cell / 2))
}

// A frame's characters, by row and then by column.
pub fn cells_of(frame: Frame) -> List<List<Char>> {
  frame.text().split('\n').map(row => row.pad_end(frame.columns).char_list())
}

// Some cells in one row of the picture.
pub data Span { column: Int, row: Int, width: Int }

pub fn Span.overlaps(self, other: Span) -> Bool {
  @row == other.row and @column < other.column + other.width and other.column < @column + @width
}

pub fn Span.is_clear_of(self, others: [Span]) -> Bool { not others.any(other => @overlaps(other)) }

// With the cell at either end, where anything else would run into it.
pub fn Span.widened(self) -> Span { Span { ..self, column: @column - 1, width: @width + 2 } }

pub fn Span.is_blank_in(self, cells: [List<Char>]) -> Bool {
  cells[@row][@column..@column + @width].all(char => char == ' ')
}

// The box of a pause: where it is, and what gives way to it.
import extra/term_ui as ui
import extra/tui { Frame }
import ./game { Game }
import ./grid { Span }
import ./picture { Picture }
import ./play_screen

const width = 60
const height = 3

pub fn show_box(contents: fn()) {
  ui.dialog("pause", "Paused", width: :fixed(width), height: :fixed(height), contents)
}

// The cells of the picture that the box covers. The box and the screen are each in the middle of
// the terminal, so the box is a row lower on the screen if the terminal has an odd number of rows.
// The library doesn't say where it has put a dialog, so pause.tests checks that this agrees with
// it.
fn cells_under_box(terminal_rows: Int) -> List<Span> {
  screen_top = (terminal_rows - grid.screen_rows) / 2
  top = (terminal_rows - height) / 2 - screen_top - play_screen.picture_row
  List.filled_by(height, at => Span { column: (grid.columns - width) / 2, row: top + at, width })
}

// A sign or a spill that reaches under the box is left out, so that no part of one can stick out.
pub fn picture_behind_box(game: Game, terminal_rows: Int) -> Frame {
  covered = cells_under_box(terminal_rows)
  var shown = Picture.new(game.yard, game.engine)
  shown.signs.retain(sign => sign.span.is_clear_of(covered))
  shown.spills.retain(spill => spill.span.is_clear_of(covered))
  shown.draw()
}

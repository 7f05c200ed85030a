// Which screen is shown, and the keys that lead from one to another.
import extra/term_ui as ui
import ./app { App }
import ./grid
import ./keys
import ./play_screen
import ./report_screen
import ./shift { Shift }
import ./title_screen

const screen_rows = 24
const pause_width = 60
const pause_height = 3

// This runs again after every key or timer, so change the state only inside a handler, such as
// `if keys.is_pressed(…)` or `if ui.every(…)`.
pub fn show(edit app: App) {
  ui.with_size((columns, rows) => {
    if columns < grid.columns or rows < screen_rows { return too_small() }
    centered(() => {
      current_screen(edit app, rows)
      ui.key_help()
    })
  })
}

fn centered(children: fn()) {
  ui.spacer()
  ui.row(height: :fixed(screen_rows), () => {
    ui.spacer()
    ui.column(width: :fixed(grid.columns), children)
    ui.spacer()
  })

  ui.spacer()
}

// The clock doesn't run while the yard can't be seen.
fn too_small() {
  ui.text("The yard needs a terminal of {grid.columns} by {screen_rows}. Enlarge it, or press q.")
  if keys.is_pressed(:char('q')) { ui.quit() }
}

fn current_screen(edit app: App, terminal_rows: Int) {
  edit game = app.game else return title(edit app)
  if game.is_over() {
    report_screen.show(game)
    return ways_out(edit app)
  }

  play_screen.show(game, if app.is_paused { under_pause_dialog(terminal_rows) } else { [] })
  if app.is_paused { return pause_dialog(edit app) }

  play_screen.control(edit game)

  // Q is beside keys that work the yard, so it does nothing here. If it paused, a second slip would
  // quit.
  if keys.is_pressed(:char(' '), help: "pause") or keys.is_pressed(:escape) { app.is_paused = true }
}

fn title(edit app: App) {
  title_screen.show()
  for shift in Shift.all {
    if keys.is_pressed(:char(title_screen.shift_key(shift)), help: shift.name) { app.start(shift) }
  }

  if keys.is_pressed(:char('q'), help: "quit") { ui.quit() }
}

fn pause_dialog(edit app: App) {
  ui.dialog("pause", "Paused", width: :fixed(pause_width), () => {
    if keys.is_pressed(:char(' '), help: "resume") or keys.is_pressed(:escape) {
      app.is_paused = false
    }

    ways_out(edit app)
    ui.key_help()
  })
}

// The dialog and the screen are each in the middle of the terminal, and the picture begins on the
// screen's second row.
fn under_pause_dialog(terminal_rows: Int) -> List<grid.Span> {
  top = (terminal_rows - pause_height) / 2 - (terminal_rows - screen_rows) / 2 - 1
  column = (grid.columns - pause_width) / 2
  List.filled_by(pause_height, at => grid.Span { column, row: top + at, width: pause_width })
}

fn ways_out(edit app: App) {
  if keys.is_pressed(:char('r'), help: "retry") { app.retry() }
  if keys.is_pressed(:char('t'), help: "title") { app.leave_shift() }
  if keys.is_pressed(:char('q'), help: "quit") { ui.quit() }
}

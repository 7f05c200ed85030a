// Which screen is shown, and the keys that lead from one to another.
import extra/term_ui as ui
import ./app { App }
import ./grid { screen_rows }
import ./keys
import ./pause
import ./picture { Picture }
import ./play_screen
import ./report_screen
import ./shift { Shift }
import ./title_screen

// This runs again after every key or timer, so change the state only inside a handler, such as
// `if keys.is_pressed(…)` or `if ui.every(…)`.
pub fn show(edit app: App) {
  ui.with_size((columns, rows) => {
    if columns < grid.columns or rows < screen_rows { return too_small() }
    centered(() => {
      current_screen(edit app, rows)
      ui.key_help()
    })
  })
}

fn centered(children: fn()) {
  ui.spacer()
  ui.row(height: :fixed(screen_rows), () => {
    ui.spacer()
    ui.column(width: :fixed(grid.columns), children)
    ui.spacer()
  })

  ui.spacer()
}

// The clock doesn't run while the yard can't be seen.
fn too_small() {
  ui.text("The yard needs a terminal of {grid.columns} by {screen_rows}. Enlarge it, or press q.")
  if keys.is_pressed(:char('q')) { ui.quit() }
}

fn current_screen(edit app: App, terminal_rows: Int) {
  edit game = app.game else return title(edit app)
  if game.is_over() {
    report_screen.show(game)
    return ways_out(edit app)
  }

  if app.is_paused {
    play_screen.show(game, pause.picture_behind_box(game, terminal_rows))
    return pause.show_box(() => pause_keys(edit app))
  }

  play_screen.show(game, Picture.new(game.yard, game.engine).draw())
  play_screen.control(edit game)

  // Q is beside keys that work the yard, so it does nothing here. If it paused, a second slip would
  // quit.
  if keys.is_pressed(:char(' '), help: "pause") or keys.is_pressed(:escape) { app.is_paused = true }
}

fn title(edit app: App) {
  title_screen.show()
  for shift in Shift.all {
    if keys.is_pressed(:char(title_screen.shift_key(shift)), help: shift.name) { app.start(shift) }
  }

  if keys.is_pressed(:char('q'), help: "quit") { ui.quit() }
}

fn pause_keys(edit app: App) {
  if keys.is_pressed(:char(' '), help: "resume") or keys.is_pressed(:escape) {
    app.is_paused = false
  }

  ways_out(edit app)
  ui.key_help()
}

fn ways_out(edit app: App) {
  if keys.is_pressed(:char('r'), help: "retry") { app.retry() }
  if keys.is_pressed(:char('t'), help: "title") { app.leave_shift() }
  if keys.is_pressed(:char('q'), help: "quit") { ui.quit() }
}

// Which screen is shown, and the keys that lead from one to another.
import extra/term_ui as ui
import ./game { Game }
import ./play_screen
import ./report_screen

// This runs again after every key or timer, so change the state only inside a handler, such as
// `if ui.is_pressed(…)` or `if ui.every(…)`.
pub fn show(edit game: Game) {
  if game.yard.is_over() {
    report_screen.show(game)
  } else {
    play_screen.control(edit game)
    play_screen.show(game)
  }

  if ui.is_pressed(:char('q'), help: "quit") { ui.quit() }
  ui.key_help()
}

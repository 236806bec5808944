// Chooses what the screen shows.
import extra/term_ui as ui
import ./app { App }
import ./board_view

pub fn show(edit app: App) {
  board_view.show(edit app.board)
  if ui.is_pressed(:char('q')) { ui.quit() }
}

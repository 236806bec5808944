// What the screen shows, and what each key does.
import extra/term_ui as ui
import ./app { App }

pub fn show(edit app: App) {
  ui.panel("Ringing the Changes", height: :fill, () => {
    ui.label(app.row.digits())
    ui.label("Next: {app.row.after(app.draft).digits()}")
  })

  for gap in 0..app.row.stage() - 1 {
    if ui.is_pressed(:char(Char(u8('1' + gap)))) { app.draft.toggle(gap) }
  }

  if ui.is_pressed(:enter, help: "ring") { app.ring() }
  if ui.is_pressed(:char('q'), help: "quit") { ui.quit() }
  ui.key_help()
}

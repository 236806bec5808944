// Chooses what the screen shows, and has the dialogs.
import extra/term_ui as ui
import ./app { App, Exit }
import ./board_keys
import ./board_view
import ./help
import ./menu_view
import ./method { Call }
import ./styles { bad, muted }

pub fn show(edit app: App) {
  // This is above every screen, since the Esc of a slow ↓ may close the one that it began on.
  ui.intercept_keys(event => app.slow_arrow.is_ended_by(event))

  if edit app.board is some(board) {
    board_view.show(edit board)
    board_keys.handle(edit app)
  } else {
    menu_view.show(edit app)
  }

  if ui.is_pressed(:char('?')) { app.dialog = :help }
  if ui.is_pressed(:char('q')) { app.request_exit(:quit) }

  match app.dialog {
    some(:confirm_exit(exit)) => exit_dialog(edit app, exit)
    some(:save(_)) => save_dialog(edit app)
    some(:method(_)) => method_dialog(edit app)
    some(:help) => help_dialog(edit app)
    none => {}
  }

  if app.has_quit { ui.quit() }
}

fn exit_dialog(edit app: App, exit: Exit) {
  ui.dialog("exit", "Leave these rows?", gap: 1, () => {
    ui.text("They haven't been saved.")
    if ui.is_pressed(:char('y'), help: "leave") { app.exit(exit) }
    if ui.is_pressed(:char('n'), help: "stay") or ui.is_pressed(:escape) { app.dialog = none }
    ui.key_help()
  })
}

fn save_dialog(edit app: App) {
  ui.dialog("save", "Save as", gap: 1, () => {
    var is_submitted = false
    if edit app.dialog is some(:save(form)) {
      is_submitted = ui.text_input("name", edit form.name)
      if not form.problem.is_empty() { ui.text(form.problem, style: bad) }
    }

    ui.label("Enter save  Ctrl-U clear  Esc cancel", style: muted)
    if is_submitted { app.finish_save() }
    if ui.is_pressed(:escape) { app.dialog = none }
  })
}

fn method_dialog(edit app: App) {
  ui.dialog("method", "Method", width: :fixed(72), gap: 1, () => {
    var is_submitted = false
    if edit app.dialog is some(:method(form)) {
      ui.column(() => {
        if method_field(:plain, edit form.text.lead) { is_submitted = true }
        if method_field(:bob, edit form.text.bob) { is_submitted = true }
        if method_field(:single, edit form.text.single) { is_submitted = true }
      })

      if not form.problem.is_empty() { ui.text(form.problem, style: bad) }
    }

    ui.text(help.notation)
    ui.label("Enter accept  Tab ↑↓ field  Ctrl-U clear  Esc cancel", style: muted)
    if is_submitted { app.finish_method() }
    if ui.is_pressed(:escape) { app.dialog = none }
  })
}

// Returns true at Enter.
fn method_field(call: Call, edit text: Text) -> Bool {
  var is_submitted = false
  ui.row(() => {
    ui.label(call.field, width: :fixed(8))
    is_submitted = ui.text_input(call.name, edit text)
  })

  is_submitted
}

fn help_dialog(edit app: App) {
  ui.dialog("help", "How to ring", width: :fixed(80), () => {
    ui.column(gap: 1, () => help.show())
    if ui.is_pressed(:escape, help: "close") or ui.is_pressed(:char('?')) { app.dialog = none }
    ui.key_help()
  })
}

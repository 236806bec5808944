// A Session runs the view with no terminal.

// Returns the text on the screen after these keys are typed.
fn screen_after(keys: Str) -> Text {
  var app = App {}, session = ui.Session.new((80, 24))
  session.send_keys(keys)
  frame = session.render((edit provider) => with ui.View = edit provider { show(edit app) })
  frame.text()
}

test "digits choose swaps, and Enter rings them" {
  expect screen_after("13").contains("Next: 214356")
  expect screen_after("13\r2").contains("Next: 241356")
}

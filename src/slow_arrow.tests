// On a slow link, the B that ends a ↓ must not ring a bob.
import ./driver { screens_after, start }
import ./keyboard { Input, ScreenKind, backspace, down, escape, right }
import ./main { last_screen }

with main

// Either form of ↓, with or without a wait after each of its first two bytes.
data SlowDown { is_keypad: Bool, waits: (Bool, Bool) }

fn SlowDown.bursts(self) -> List<Text> {
  (first, second) = (if @waits.0 { " " } else { "" }, if @waits.1 { " " } else { "" })
  "{escape}{first}{if @is_keypad { "O" } else { "[" }}{second}B".words().map(bytes => copy bytes)
}

fn check_nothing_is_rung(keys: Str, downs: [SlowDown]) {
  var run = start(keys)
  before = run.app.board
  for bytes in downs.flat_map(key => key.bursts()) { run.send_burst(bytes) }

  // Its Esc may count, and that leaves a board that has nothing to ask about.
  if run.app.board is some(board) {
    expect board.history == before?.history
  } else {
    expect not (before?.has_unsaved_rows() else false)
  }
}

test "↓ rings nothing on any screen, wherever its bytes are held up" {
  key = SlowDown { is_keypad: each(false, true), waits: (each(false, true), each(false, true)) }
  check_nothing_is_rung(each(ScreenKind.all).keys, List.filled(each(1, 2), key))
}

test "↓ rings nothing after any keys" (
  kind: ScreenKind,
  inputs: List<Input>,
  downs: List<SlowDown>,
) {
  check_nothing_is_rung(kind.keys + inputs.map(input => input.keys).join(""), downs)
}

// z does nothing, so it stands for a key that has no effect.
test "only the B of a ↓ is passed over, and no other key" {
  keys = List.filled_by(3, _ => each(escape, "[", "O", "B", "z")).join("") + each("B", "P")
  meant = keys.replace("{escape}[B", "{escape}zz").replace("{escape}OB", "{escape}zz")
  expect screens_in_fold(keys) == screens_in_fold(meant.replace("[", "z").replace("O", "z"))
}

fn screens_in_fold(keys: Str) -> List<Text> {
  opening: List<Text> = ["{right}{down.repeat(3)}\rPf"]
  screens_after(opening + keys.char_list().map(key => "{key}"))
}

// The rest run the real main, so that the bytes can really be late.

const three_leads = "{right}{down.repeat(3)}\rPPP"

test "a slow ↓ rings no bob, and the lead that was waiting comes back" {
  (opener, middle) = (each("f", "m"), each("[", "O"))
  rest = each("{middle}B", "{middle} B").words().map(bytes => copy bytes)
  bursts = ["{three_leads}{backspace}{opener}", escape] + rest + ["r"]
  screen = last_screen(bursts, gap: each(70ms, 1s, 1h))
  expect screen.contains("36 changes") and screen.contains("164523 plain")
  expect screen.lines()[22].is_blank()  // the status line
}

test "a ↓ whose last byte is late rings no bob" {
  bursts: List<Text> = ["{three_leads}{backspace}", "{escape}{each("[", "O")}", "B", "r"]
  expect last_screen(bursts, gap: each(70ms, 1s, 1h)).contains("164523 plain")
}

test "B rings a bob after just Esc, or just [" {
  after_escape: List<Text> = ["{three_leads}{backspace}f", escape, "B"]
  screen = last_screen(after_escape + if each(false, true) { [backspace, "[", "B"] } else { [] })
  expect screen.contains("36 changes") and screen.contains("156423 bob")
}

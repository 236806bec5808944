// Esc and q ask before unsaved rows are left. saving.tests has what counts as saved.
import ./driver { start }
import ./keyboard { backspace, ctrl_h, escape }
import ./main { last_screen }

with main

test "leaving asks first if rows would be lost" {
  expect start("\r{escape}").app.board is none and start("\rq").app.has_quit
  expect start("\r1\r{escape}").shows("Leave these rows?")
  expect start("\r1\r{escape}y").app.board is none and start("\r1\rqy").app.has_quit
  expect start("\r1\rq2\rn").screen() == start("\r1\r").screen()
}

// The rest run the real main, which reads Esc and a quick second key as Alt with that key.

const question = "Leave these rows?"

test "Alt-y isn't Esc and then y" {
  screen = last_screen(["\r1\r", "{escape}y"])
  expect screen.contains("1 change, 1 by hand") and not screen.contains(question)
}

// What a terminal sends for one keystroke, click or paste. Ctrl-C and Ctrl-Z are left out.
fn gestures() -> List<Text> {
  plain =
    List.filled_by(128, code => "{Char(u8(code))}").filter(key => key != "\x03" and key != "\x1a")
  named = ["A", "B", "C", "D", "H", "F", "Z", "2~", "3~", "5~", "6~", "15~", "1;3D", "<0;40;12M"]
  pasted = ["y", "qy", "{escape}y"]
  plain
    + plain.map(key => "{escape}{key}")
    + named.map(code => "{escape}[{code}")
    + pasted.map(text => "{escape}[200~{text}{escape}[201~")
}

test "no keystroke leaves unsaved rows, and only Esc and q ask" {
  keys = each(gestures())
  (rows, after_lead) = each(("\r1\r2\r", 4), ("\r1\r1\r", 2))

  // Help or the method's dialog would hide the count of rows.
  closing = if keys == "?" { "?" } else if keys == "m" { "\r" } else { "" }
  screen = last_screen([rows, keys, closing])
  by_hand = if keys == backspace or keys == ctrl_h {
    1
  } else if keys == "P" {
    after_lead
  } else {
    2
  }

  expect screen.contains(", {by_hand} by hand")
  expect screen.contains(question) == (keys == escape or keys == "q")
}

test "only y answers that the rows can be left" {
  keys = each(gestures().filter(keys => keys != "y"))
  screen = last_screen(["\r1\r", each(escape, "q"), keys])
  expect screen.contains("1 change, 1 by hand")
  expect screen.contains(question) == (keys != escape and keys != "n")
}

import system { FakeDisk }
import unicode
import ./driver { on_board }
import ./keyboard { down, home }
import ./words { nested_folds }

with Fs, Disk, FileInfo, FileControl = FakeDisk.new()

const enlarge = "Enlarge the window to 80 by 24."

test "a window that hides bells says so, until it's enlarged" {
  var run = on_board(Board.new(6), (40, 12))
  run.press("PP")
  expect run.lines().last() == enlarge and run.shows("24 changes, 24 by hand")

  run.resize((60, 20))
  wider = run.lines()
  expect wider[5].contains("24    1  5  6  3  4  2") and wider[19].starts_with("1-5 swap")

  run.app.board = Board.new(8)
  run.press("")
  expect run.lines().last() == enlarge
}

// Goes through every width in one session, and counts the bells that the chart's first line shows.
// A very short window has no room for the key hints, but still has to say that it's too narrow.
fn check_widths(board: Board, keys: Str, lines: Int) {
  var run = on_board(board, (80, lines))
  run.press(keys)
  hints = run.lines()[lines - 1]
  for columns in List.filled_by(80, n => n + 1) {
    run.resize((columns, lines))
    screen = run.lines()

    // This leaves out the row's number, and the side panel. A note only comes after the last bell.
    chart_line = screen[1].char_list()[..max(columns - side_panel.columns, 0)]
    digits = chart_line[min(7, chart_line.size)..].count(char => char.is_digit())
    is_hidden = digits < board.stage()
    expect (screen[lines - 1] == unicode.truncate(enlarge, columns)) == is_hidden
    if not is_hidden and lines == 24 { expect screen[23] == unicode.truncate(hints, columns) }
  }
}

test "at every width, the last line asks for more exactly when a bell is hidden" {
  check_widths(Board.new(each(3..=8)), each("", "Pf", "1\r1\r"), lines: each(3, 24))
}

test "brackets that push a bell out of sight count too, while they're in view" {
  keys = nested_folds(each(2, 3, 9))
  check_widths(Board.new(8), keys + each("", "f", home, "3\r{down}"), lines: each(3, 24))
}

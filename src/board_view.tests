import colors { ColorSupport }
import system { FakeDisk }
import unicode
import extra/tui { Color, Run }
import ./driver { free_ringing, on_board }
import ./keyboard { down, home, left, right, up }
import ./method { MethodText }
import ./words { composed, nested_folds }

with Fs, Disk, FileInfo, FileControl = FakeDisk.new()

test "trails join each row to the next, and to the one that's being chosen" {
  expect free_ringing(4, "13\r2").chart() == `
        0    1  2  3  4  1234
              \/    \/
        1    2/\1  4/\3  2143
             │   \/   │
     next    2  4/\1  3  2413
     swap     1↔ 2↔ 3↔
    `
}

test "a trail has its bell's color, until another bell is followed" {
  trail = "1{chart.down_right}{chart.down_right}1│1"
  for (keys, red_trail) in [("1\r", trail[..]), ("1\rb", trail[..]), ("1\rbb", "")] {
    runs = free_ringing(3, keys).frame.runs().flat_map(line => copy line)
    chart_runs = runs.filter(run => not run.text.contains("▀"))  // The plait has its own tests.
    red_runs = chart_runs.filter(run => run.style.color == styles.bell_color(1))
    expect red_runs.map(run => copy run.text).join("") == red_trail
  }
}

// Returns the color that a terminal shows. Many, such as xterm and Linux's console, brighten the
// eight basic colors when they're bold.
fn color_seen(run: Run, palette: ColorSupport) -> Color {
  var terminal = tui.Pane.new(80, 1, 0)
  _ = terminal.push(tui.format_runs([run], palette).bytes)
  style = terminal.row(0)[0].style
  basic: List<Color> = [:black, :red, :green, :yellow, :blue, :magenta, :cyan, :white]
  if style.bold and basic.find(style.color) is some(n) { :numbered(u8(8 + n)) } else { style.color }
}

test "every bell's trail has a color of its own, on every kind of color terminal" {
  palette: ColorSupport = each(:ansi16, :ansi256, :true_color)
  line = free_ringing(8, "x").frame.runs()[2]
  trails = line.filter(run => run.text == chart.down_right or run.text == chart.down_left)
  var seen = List<Color>()
  for trail in trails { seen.push_unique(color_seen(trail, palette)) }
  expect trails.size == 8 and seen.size == 8
}

test "the arrows and Space choose the same swaps as the digits" {
  expect free_ringing(5, " {right}{right} \r{left}{left}{left} ").chart()
    == free_ringing(5, "13\r4").chart()
}

test "x swaps every pair, and then every pair after the first bell" {
  expect free_ringing(6, "x").shows("214365") and free_ringing(6, "xx").shows("132546")
}

test "a repeat is flagged before Enter, and refused at Enter" {
  expect free_ringing(4, "1\r3\r3").shows("✗ row 1")
  expect free_ringing(4, "1\r3\r3\r").shows("2134 has been rung already, at row 1.")
  expect free_ringing(4, "1\r3\r3\r").chart() == free_ringing(4, "1\r3\r3").chart()
  expect not free_ringing(4, "1\r3\r3\r2").shows("already")
}

test "keys that can't apply say why" {
  expect free_ringing(4, "\r").shows("Swap at least one pair")
  expect free_ringing(4, "4").shows("no pair of bells")
  expect free_ringing(4, "1\r1\r2").shows("The bells are home")
}

test "the player is told when they're home, and when they're stuck" {
  expect free_ringing(3, "1\r2\r".repeat(3)).shows("Home in 6 changes")
  expect free_ringing(4, "1\r3\r2\r3\r2\r1\r3\r1\r").shows("Every row from here has been rung")
}

test "the player isn't stuck when the only way on is home" {
  keys = "1\r2\r1\r2\r3\r1\r3\r"
  expect free_ringing(4, keys).chart().contains("next    1  3  2  4")
  expect free_ringing(4, keys).status() == ""
  expect free_ringing(4, "{keys}2\r").status()
    == "That's all! Home in 8 changes. Press s to save it."
}

test "the player isn't stuck when the only way on swaps two pairs" {
  keys = "1\r3\r2\r3\r2\r13\r1\r"
  expect free_ringing(4, keys).chart().contains("next    2  3  1  4")
  expect free_ringing(4, keys).status() == ""
  expect free_ringing(4, "{keys}{each(1, 2, 3)}\r").shows("has been rung already")
  expect free_ringing(4, "{keys}13\r").chart().contains(`8    3/\2  4/\1  3241`)
}

const plain_bob = "x\r2\rf{right}\rx\r3\rf{right}\r"

test "a folded block shows its passage, its count and its last row" {
  expect free_ringing(4, plain_bob).chart() == `
        0    1  2  3  4  1234
          ╭╭  \/    \/
        1 ││ 2/\1  4/\3  2143
          ││ │   \/   │
        2 ││ 2  4/\1  3  2413
          ││ ┄┄┄┄┄┄┄┄┄┄  ×3 in all
        6 │╰ 3  1  4  2  3142
          │   \/    \/
        7 │  1/\3  2/\4  ♪ Queens
          │  │  │   \/
        8 │  1  3  4/\2  1342
          │  ┄┄┄┄┄┄┄┄┄┄  ×3 in all
       24 ╰  1  2  3  4  1234
    `
}

test "v shows the rows that a fold hides, and the chart scrolls through them" {
  expect not free_ringing(4, plain_bob).shows("1243")
  expect free_ringing(4, "{plain_bob}v").shows("1243")
  expect free_ringing(4, "{plain_bob}v{home}").chart().starts_with("    0 ")
  expect free_ringing(4, "{plain_bob}v{home}{up}{up}{down}").chart().starts_with("    1 ")
}

test "an edit scrolls back to the end" {
  expect free_ringing(6, "x\rxx\r".repeat(5) + "{home}1").shows("next")
}

test "a row's number isn't cut to another number when nine brackets leave it no room" {
  var run = on_board(Board.new(8), (80, 40))
  run.press("{nested_folds(9)}16\r")
  expect run.shows_all(["has been rung already, at row 1533.", "✗ row 1…│"])
}

test "a lead shows only its last row and its call, and a bracket opens above that" {
  expect free_ringing(4, "Pf\r").chart() == `
        0    1  2  3  4  1234
          ╭  ┄┄┄┄┄┄┄┄┄┄
        8 │  1  3  4  2  1342 plain
          │  ┄┄┄┄┄┄┄┄┄┄  ×2 in all
       16 ╰  1  4  2  3  1423 plain
             │  │  │  │
     next    1  4  2  3
     swap     1↔ 2↔ 3↔
    `
}

test "the calling has a letter for each lead and a dot for each other change" {
  expect free_ringing(6, "1\rB2\rPf{down.repeat(3)}\r").shows("│ .B.PP  ")
}

test "a calling that's too long shows its end" {
  screen = free_ringing(8, "{nested_folds(6)}B").screen()
  expect screen.contains("│ ….....") and screen.contains(".....B │\n╰")
}

test "a call that doesn't fit after its row's name is above the row's number" {
  text = MethodText { lead: "x18x18x18x18", single: "18" }
  run = on_board(Board.of(Frozen.of(composed(8, "S", text))))
  expect run.shows_all(["│single   ┄┄", "♪ Back rounds  │"])
}

const enlarge = "Enlarge the window to 80 by 24."

test "a window that hides bells says so, until it's enlarged" {
  var run = on_board(Board.new(6), (40, 12))
  run.press("PP")
  expect run.lines().last() == enlarge and run.shows("24 changes, 24 by hand")

  run.resize((60, 20))
  wider = run.lines()
  expect wider[5].contains("24    1  5  6  3  4  2") and wider[19].starts_with("1-5 swap")

  run.app.board = Board.new(8)
  run.press("")
  expect run.lines().last() == enlarge
}

// Goes through every width in one session, and counts the bells that the chart's first line shows.
// A very short window has no room for the key hints, but still has to say that it's too narrow.
fn check_widths(board: Board, keys: Str, lines: Int) {
  var run = on_board(board, (80, lines))
  run.press(keys)
  hints = run.lines()[lines - 1]
  for columns in List.filled_by(80, n => n + 1) {
    run.resize((columns, lines))
    screen = run.lines()

    // This leaves out the row's number, and the side panel. A note only comes after the last bell.
    chart_line = screen[1].char_list()[..max(columns - side_columns, 0)]
    digits = chart_line[min(7, chart_line.size)..].count(char => char.is_digit())
    is_hidden = digits < board.stage()
    expect (screen[lines - 1] == unicode.truncate(enlarge, columns)) == is_hidden
    if not is_hidden and lines == 24 { expect screen[23] == unicode.truncate(hints, columns) }
  }
}

test "at every width, the last line asks for more exactly when a bell is hidden" {
  check_widths(Board.new(each(3..=8)), each("", "Pf", "1\r1\r"), lines: each(3, 24))
}

test "brackets that push a bell out of sight count too, while they're in view" {
  keys = nested_folds(each(2, 3, 9))
  check_widths(Board.new(8), keys + each("", "f", home, "3\r{down}"), lines: each(3, 24))
}

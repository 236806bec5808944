// A Session runs the view with no terminal.
import colors { ColorSupport }
import unicode
import extra/tui { Color, Frame, Run }
import ./helpers { backspace, composed, down, escape, home, left, right, status_line, up }
import ./method { MethodText }
import ./row { Stage }

fn frame_after(stage: Stage, keys: Str) -> Frame {
  var board = Board.new(stage), session = ui.Session.new((80, 24))
  session.send_keys(keys)
  session.render((edit provider) => with ui.View = edit provider { show(edit board) })
}

fn screen_after(stage: Stage, keys: Str) -> Text { frame_after(stage, keys).text() }

// Returns the left of the chart, without its border or its blank lines, and with plain slashes.
fn chart_after(stage: Stage, keys: Str) -> Text {
  lines = screen_after(stage, keys).lines().filter_map(line => line.strip_prefix("│"))
  lines
    .map(line => line.char_list()[..40].map(char => "{char}").join(""))
    .filter(line => not line.is_blank())
    .map(line => copy line.trim_end())
    .join("\n")
    .replace(chart.down_right, `\`)
    .replace(chart.down_left, "/")
}

test "trails join each row to the next, and to the one that's being chosen" {
  expect chart_after(4, "13\r2") == `
        0    1  2  3  4  1234
              \/    \/
        1    2/\1  4/\3  2143
             │   \/   │
     next    2  4/\1  3  2413
     swap     1↔ 2↔ 3↔
    `
}

test "a trail has its bell's color, until another bell is followed" {
  trail = "1{chart.down_right}{chart.down_right}1│1"
  for (keys, red_trail) in [("1\r", trail[..]), ("1\rb", trail[..]), ("1\rbb", "")] {
    runs = frame_after(3, keys).runs().flat_map(line => copy line)
    chart_runs = runs.filter(run => not run.text.contains("▀"))  // The plait has its own tests.
    red_runs = chart_runs.filter(run => run.style.color == styles.bell_color(1))
    expect red_runs.map(run => copy run.text).join("") == red_trail
  }
}

// Returns the color that a terminal shows. Many, such as xterm and Linux's console, brighten the
// eight basic colors when they're bold.
fn color_seen(run: Run, palette: ColorSupport) -> Color {
  var terminal = tui.Pane.new(80, 1, 0)
  _ = terminal.push(tui.format_runs([run], palette).bytes)
  style = terminal.row(0)[0].style
  basic: List<Color> = [:black, :red, :green, :yellow, :blue, :magenta, :cyan, :white]
  if style.bold and basic.find(style.color) is some(n) { :numbered(u8(8 + n)) } else { style.color }
}

test "every bell's trail has a color of its own, on every kind of color terminal" {
  palette: ColorSupport = each(:ansi16, :ansi256, :true_color)
  line = frame_after(8, "x").runs()[2]
  trails = line.filter(run => run.text == chart.down_right or run.text == chart.down_left)
  var seen = List<Color>()
  for trail in trails { seen.push_unique(color_seen(trail, palette)) }
  expect trails.size == 8 and seen.size == 8
}

test "the arrows and Space choose the same swaps as the digits" {
  expect chart_after(5, " {right}{right} \r{left}{left}{left} ") == chart_after(5, "13\r4")
}

test "x swaps every pair, and then every pair after the first bell" {
  expect screen_after(6, "x").contains("214365") and screen_after(6, "xx").contains("132546")
}

test "a repeat is flagged before Enter, and refused at Enter" {
  expect screen_after(4, "1\r3\r3").contains("✗ row 1")
  expect screen_after(4, "1\r3\r3\r").contains("2134 has been rung already, at row 1.")
  expect chart_after(4, "1\r3\r3\r") == chart_after(4, "1\r3\r3")
  expect not screen_after(4, "1\r3\r3\r2").contains("already")
}

test "keys that can't apply say why" {
  expect screen_after(4, "\r").contains("Swap at least one pair")
  expect screen_after(4, "4").contains("no pair of bells")
  expect screen_after(4, "1\r1\r2").contains("The bells are home")
}

test "Backspace clears the swaps first, and then takes back a row" {
  expect chart_after(4, "1\r1{backspace}") == chart_after(4, "1\r")
  expect chart_after(4, "1\r1{backspace}{backspace}") == chart_after(4, "")
}

test "the player is told when they're home, and when they're stuck" {
  expect screen_after(3, "1\r2\r".repeat(3)).contains("Home in 6 changes")
  expect screen_after(4, "1\r3\r2\r3\r2\r1\r3\r1\r").contains("Every row from here has been rung")
}

test "the player isn't stuck when the only way on is home" {
  keys = "1\r2\r1\r2\r3\r1\r3\r"
  expect chart_after(4, keys).contains("next    1  3  2  4")
  expect status_line(screen_after(4, keys)) == ""
  expect status_line(screen_after(4, "{keys}2\r"))
    == "That's all! Home in 8 changes. Press s to save it."
}

test "the player isn't stuck when the only way on swaps two pairs" {
  keys = "1\r3\r2\r3\r2\r13\r1\r"
  expect chart_after(4, keys).contains("next    2  3  1  4")
  expect status_line(screen_after(4, keys)) == ""
  expect screen_after(4, "{keys}{each(1, 2, 3)}\r").contains("has been rung already")
  expect chart_after(4, "{keys}13\r").contains(`8    3/\2  4/\1  3241`)
}

const plain_bob = "x\r2\rf{right}\rx\r3\rf{right}\r"

test "a folded block shows its passage, its count and its last row" {
  expect chart_after(4, plain_bob) == `
        0    1  2  3  4  1234
          ╭╭  \/    \/
        1 ││ 2/\1  4/\3  2143
          ││ │   \/   │
        2 ││ 2  4/\1  3  2413
          ││ ┄┄┄┄┄┄┄┄┄┄  ×3 in all
        6 │╰ 3  1  4  2  3142
          │   \/    \/
        7 │  1/\3  2/\4  ♪ Queens
          │  │  │   \/
        8 │  1  3  4/\2  1342
          │  ┄┄┄┄┄┄┄┄┄┄  ×3 in all
       24 ╰  1  2  3  4  1234
    `
}

test "v shows the rows that a fold hides, and the chart scrolls through them" {
  expect not screen_after(4, plain_bob).contains("1243")
  expect screen_after(4, "{plain_bob}v").contains("1243")
  expect chart_after(4, "{plain_bob}v{home}").starts_with("    0 ")
  expect chart_after(4, "{plain_bob}v{home}{up}{up}{down}").starts_with("    1 ")
}

test "an edit scrolls back to the end" {
  expect screen_after(6, "x\rxx\r".repeat(5) + "{home}1").contains("next")
}

test "a fold says what it would do before Enter" {
  expect screen_after(4, "x\r2\rf").contains("Rows 0-2 ×2: no row repeats, but not home at row 4.")
  expect screen_after(4, "x\r2\rf{right}{right}").contains("×4: no row repeats, and home at row 8.")
  expect screen_after(4, "x\r2\rf{right.repeat(9)}").contains("×5: The bells would be home before")
  expect screen_after(4, "x\r2\rf{right}{left}{left}").contains("×2:")
}

test "a false fold can't be entered, and Esc leaves everything as it was" {
  keys = "x\r2\rf{down}\r"
  expect screen_after(4, keys).contains("On time 2, row 3 would repeat 2143 from row 1.")
  expect screen_after(4, "{keys}{escape}") == screen_after(4, "x\r2\r")
}

test "the start of a passage steps over blocks, and stops at the ends" {
  keys = "x\r2\rf\r1\r3\rf"
  expect screen_after(4, "{keys}{down}").contains("Rows 4-6")
  expect screen_after(4, "{keys}{down}{down}{down}").contains("Rows 5-6")
  expect screen_after(4, "{keys}{down}{up}{up}").contains("Rows 0-6")
}

test "a fold's key hints fit, and give every key" {
  expect screen_after(4, "Pf").lines().last()
    == "↑↓ first row  ←→ times  Enter fold  Esc cancel  PgUp PgDn Home End jump"
}

test "there's nothing to fold at the start or at home" {
  expect screen_after(4, "f").contains("Ring a passage first")
  expect screen_after(4, "1\r1\rf").contains("The bells are home")
}

test "a row's number isn't cut to another number when nine brackets leave it no room" {
  folds = "257 137 16 24 357 247 6 57 16".words().map(keys => "{keys}\rf\r").join("")
  var board = Board.new(8), session = ui.Session.new((80, 40))
  session.send_keys("1\r{folds}16\r")
  frame = session.render((edit provider) => with ui.View = edit provider { show(edit board) })
  expect frame.text().contains("has been rung already, at row 1533.")
  expect frame.text().contains("✗ row 1…│")
}

test "a lead shows only its last row and its call, and a bracket opens above that" {
  expect chart_after(4, "Pf\r") == `
        0    1  2  3  4  1234
          ╭  ┄┄┄┄┄┄┄┄┄┄
        8 │  1  3  4  2  1342 plain
          │  ┄┄┄┄┄┄┄┄┄┄  ×2 in all
       16 ╰  1  4  2  3  1423 plain
             │  │  │  │
     next    1  4  2  3
     swap     1↔ 2↔ 3↔
    `
}

test "the calling has a letter for each lead and a dot for each other change" {
  expect screen_after(6, "1\rB2\rPf{down.repeat(3)}\r").contains("│ .B.PP  ")
}

test "a calling that's too long shows its end" {
  screen = screen_after(8, "1\r257\rf\r137\rf\r16\rf\r24\rf\r357\rf\r247\rf\rB")
  expect screen.contains("│ ….....") and screen.contains(".....B │\n╰")
}

test "a call that doesn't fit after its row's name is above the row's number" {
  text = MethodText { lead: "x18x18x18x18", single: "18" }
  composition = Frozen.of(composed(8, "S", text))
  var board = Board.of(composition), session = ui.Session.new((80, 24))
  frame = session.render((edit provider) => with ui.View = edit provider { show(edit board) })
  expect frame.text().contains("│single   ┄┄") and frame.text().contains("♪ Back rounds  │")
}

const enlarge = "Enlarge the window to 80 by 24."

fn lines_of(edit session: ui.Session, edit board: Board) -> List<Text> {
  frame = session.render((edit provider) => with ui.View = edit provider { show(edit board) })
  frame.runs().map(runs => copy runs.map(run => copy run.text).join("").trim_end())
}

test "a window that hides bells says so, until it's enlarged" {
  var board = Board.new(6), session = ui.Session.new((40, 12))
  session.send_keys("PP")
  narrow = lines_of(edit session, edit board)
  expect narrow.last() == enlarge and narrow.any(line => line.contains("24 changes, 24 by hand"))

  session.resize((60, 20))
  wider = lines_of(edit session, edit board)
  expect wider[5].contains("24    1  5  6  3  4  2") and wider[19].starts_with("1-5 swap")

  board = Board.new(8)
  expect lines_of(edit session, edit board).last() == enlarge
}

// Goes through every width in one session, and counts the bells that the chart's first line shows.
// A very short window has no room for the key hints, but still has to say that it's too narrow.
fn check_widths(take board: Board, keys: Str, lines: Int) {
  var session = ui.Session.new((80, lines))
  session.send_keys(keys)
  hints = lines_of(edit session, edit board)[lines - 1]
  for columns in List.filled_by(80, n => n + 1) {
    session.resize((columns, lines))
    screen = lines_of(edit session, edit board)

    // This leaves out the row's number, and the side panel. A note only comes after the last bell.
    chart_line = screen[1].char_list()[..max(columns - side_columns, 0)]
    digits = chart_line[min(7, chart_line.size)..].count(char => char.is_digit())
    is_hidden = digits < board.stage()
    expect (screen[lines - 1] == unicode.truncate(enlarge, columns)) == is_hidden
    if not is_hidden and lines == 24 { expect screen[23] == unicode.truncate(hints, columns) }
  }
}

test "at every width, the last line asks for more exactly when a bell is hidden" {
  check_widths(Board.new(each(3..=8)), each("", "Pf", "1\r1\r"), lines: each(3, 24))
}

test "brackets that push a bell out of sight count too, while they're in view" {
  changes = "257 137 16 24 357 247 6 57 16".words().list()[..each(2, 3, 9)]
  keys = "1\r" + changes.map(keys => "{keys}\rf\r").join("")
  check_widths(Board.new(8), keys + each("", "f", home, "3\r{down}"), lines: each(3, 24))
}

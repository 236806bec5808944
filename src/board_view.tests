// A Session runs the view with no terminal.
import extra/tui { Frame }
import ./row { Stage }

const left = "\x1b[D"
const right = "\x1b[C"
const backspace = "\x7f"

fn frame_after(stage: Stage, keys: Str) -> Frame {
  var board = Board.new(stage), session = ui.Session.new((80, 24))
  session.send_keys(keys)
  session.render((edit provider) => with ui.View = edit provider { show(edit board) })
}

fn screen_after(stage: Stage, keys: Str) -> Text { frame_after(stage, keys).text() }

// Returns the left of the chart, without its border or its blank lines, and with plain slashes.
fn chart_after(stage: Stage, keys: Str) -> Text {
  lines = screen_after(stage, keys).lines().filter_map(line => line.strip_prefix("│"))
  lines
    .map(line => line.char_list()[..40].map(char => "{char}").join(""))
    .filter(line => not line.is_blank())
    .map(line => copy line.trim_end())
    .join("\n")
    .replace(chart.down_right, `\`)
    .replace(chart.down_left, "/")
}

test "trails join each row to the next, and to the one that's being chosen" {
  expect chart_after(4, "13\r2") == `
        0   1  2  3  4  1234
             \/    \/
        1   2/\1  4/\3  2143
            │   \/   │
     next   2  4/\1  3  2413
     swap    1↔ 2↔ 3↔
    `
}

test "a trail has its bell's color, until another bell is followed" {
  trail = "1{chart.down_right}{chart.down_right}1│1"
  for (keys, red_trail) in [("1\r", trail[..]), ("1\rb", trail[..]), ("1\rbb", "")] {
    runs = frame_after(3, keys).runs().flat_map(line => copy line)
    red_runs = runs.filter(run => run.style.color == chart.bell_color(1))
    expect red_runs.map(run => copy run.text).join("") == red_trail
  }
}

test "the arrows and Space choose the same swaps as the digits" {
  expect chart_after(5, " {right}{right} \r{left}{left}{left} ") == chart_after(5, "13\r4")
}

test "x swaps every pair, and then every pair after the first bell" {
  expect screen_after(6, "x").contains("214365") and screen_after(6, "xx").contains("132546")
}

test "a repeat is flagged before Enter, and refused at Enter" {
  expect screen_after(4, "1\r3\r3").contains("✗ row 1")
  expect screen_after(4, "1\r3\r3\r").contains("2134 has been rung already, at row 1.")
  expect chart_after(4, "1\r3\r3\r") == chart_after(4, "1\r3\r3")
  expect not screen_after(4, "1\r3\r3\r2").contains("already")
}

test "keys that can't apply say why" {
  expect screen_after(4, "\r").contains("Swap at least one pair")
  expect screen_after(4, "4").contains("no pair of bells")
  expect screen_after(4, "1\r1\r2").contains("The bells are home")
}

test "Backspace clears the swaps first, and then takes back a row" {
  expect chart_after(4, "1\r1{backspace}") == chart_after(4, "1\r")
  expect chart_after(4, "1\r1{backspace}{backspace}") == chart_after(4, "")
}

test "the player is told when they're home, and when they're stuck" {
  expect screen_after(3, "1\r2\r".repeat(3)).contains("Home in 6 changes")
  expect screen_after(4, "1\r3\r2\r3\r2\r1\r3\r1\r").contains("Every row from here has been rung")
}

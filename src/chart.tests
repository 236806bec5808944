import colors { ColorSupport }
import system { FakeDisk }
import extra/tui { Color, Run }
import ./driver { free_ringing, on_board }
import ./game { Game }
import ./keyboard { down, end, home, page_down, page_up, right, up }
import ./method { MethodText }
import ./words { composed, gaps_swapped, nested_folds, nesting_changes, read_words }

with Fs, Disk, FileInfo, FileControl = FakeDisk.new()

test "trails join each row to the next, and to the one that's being chosen" {
  expect free_ringing(4, "13\r2").chart() == `
        0    1  2  3  4  1234
              \/    \/
        1    2/\1  4/\3  2143
             │   \/   │
     next    2  4/\1  3  2413
     swap     1↔ 2↔ 3↔
    `
}

test "a trail has its bell's color, until another bell is followed" {
  trail = "1{down_right}{down_right}1│1"
  for (keys, red_trail) in [("1\r", trail[..]), ("1\rb", trail[..]), ("1\rbb", "")] {
    runs = free_ringing(3, keys).frame.runs().flat_map(line => copy line)
    chart_runs = runs.filter(run => not run.text.contains("▀"))  // The plait has its own tests.
    red_runs = chart_runs.filter(run => run.style.color == bell_color(1))
    expect red_runs.map(run => copy run.text).join("") == red_trail
  }
}

// Returns the color that a terminal shows. Many, such as xterm and Linux's console, brighten the
// eight basic colors when they're bold.
fn color_seen(run: Run, palette: ColorSupport) -> Color {
  var terminal = tui.Pane.new(80, 1, 0)
  _ = terminal.push(tui.format_runs([run], palette).bytes)
  style = terminal.row(0)[0].style
  basic: List<Color> = [:black, :red, :green, :yellow, :blue, :magenta, :cyan, :white]
  if style.bold and basic.find(style.color) is some(n) { :numbered(u8(8 + n)) } else { style.color }
}

test "every bell's trail has a color of its own, on every kind of color terminal" {
  palette: ColorSupport = each(:ansi16, :ansi256, :true_color)
  line = free_ringing(8, "x").frame.runs()[2]
  trails = line.filter(run => run.text == down_right or run.text == down_left)
  var seen = List<Color>()
  for trail in trails { seen.push_unique(color_seen(trail, palette)) }
  expect trails.size == 8 and seen.size == 8
}

const plain_bob = "x\r2\rf{right}\rx\r3\rf{right}\r"

test "a folded block shows its passage, its count and its last row" {
  expect free_ringing(4, plain_bob).chart() == `
        0    1  2  3  4  1234
          ╭╭  \/    \/
        1 ││ 2/\1  4/\3  2143
          ││ │   \/   │
        2 ││ 2  4/\1  3  2413
          ││ ┄┄┄┄┄┄┄┄┄┄  ×3 in all
        6 │╰ 3  1  4  2  3142
          │   \/    \/
        7 │  1/\3  2/\4  ♪ Queens
          │  │  │   \/
        8 │  1  3  4/\2  1342
          │  ┄┄┄┄┄┄┄┄┄┄  ×3 in all
       24 ╰  1  2  3  4  1234
    `
}

test "v shows the rows that a fold hides, and the chart scrolls through them" {
  expect not free_ringing(4, plain_bob).shows("1243")
  expect free_ringing(4, "{plain_bob}v").shows("1243")
  expect free_ringing(4, "{plain_bob}v{home}").chart().starts_with("    0 ")
  expect free_ringing(4, "{plain_bob}v{home}{up}{up}{down}").chart().starts_with("    1 ")
}

test "a page is as many rows as are in view, which is one more at home" {
  var run = free_ringing(6, "PPPPv")
  for (keys, top_row) in [
    ("", 40),
    (page_up, 31),
    (page_up, 22),
    (page_down, 31),
    (home, 0),
    (page_down, 9),
    (end, 40),
    ("P", 51),
    (page_up, 41),
  ] {
    run.press(keys)
    expect run.rows()[0].starts_with("{top_row} ")
  }
}

test "an edit scrolls back to the end" {
  expect free_ringing(6, "x\rxx\r".repeat(5) + "{home}1").shows("next")
}

test "a row's number isn't cut to another number when nine brackets leave it no room" {
  var run = on_board(Board.new(8), (80, 40))
  run.press("{nested_folds(9)}16\r")
  expect run.shows_all(["has been rung already, at row 1533.", "✗ row 1…│"])
}

test "a lead shows only its last row and its call, and a bracket opens above that" {
  expect free_ringing(4, "Pf\r").chart() == `
        0    1  2  3  4  1234
          ╭  ┄┄┄┄┄┄┄┄┄┄
        8 │  1  3  4  2  1342 plain
          │  ┄┄┄┄┄┄┄┄┄┄  ×2 in all
       16 ╰  1  4  2  3  1423 plain
             │  │  │  │
     next    1  4  2  3
     swap     1↔ 2↔ 3↔
    `
}

test "a call that doesn't fit after its row's name is above the row's number" {
  text = MethodText { lead: "x18x18x18x18", single: "18" }
  run = on_board(Board.of(Frozen.of(composed(8, "S", text))))
  expect run.shows_all(["│single   ┄┄", "♪ Back rounds  │"])
}

test "the chart is right at each depth of blocks, even where brackets crowd its notes" {
  var game = Game.new(Board.new(8), lines: each(24, 50))
  game.play(read_words("1"))
  for keys in nesting_changes {
    game.play(read_words("{keys} 0x2"))
    game.ring(gaps_swapped(keys))  // This would go back a row, so it's flagged.
    game.press([:go_to_top])
  }

  expect game.player.now().blocks.size == 9
}

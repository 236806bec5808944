import system { FakeDisk }
import ./board { Board }
import ./challenge { challenges }
import ./driver { Driver, on_board, start }
import ./keyboard { Input, down, escape, solve_first }
import ./row { Stage }
import ./storage

with Fs, Disk, FileInfo, FileControl = FakeDisk.new()

test "goals are marked as they're met or missed" {
  expect start("{down}\r").shows("○ Back rounds 4321")
  expect start("{down}\rx\r2\rx\r2\r").shows("✓ Back rounds 4321")
  expect start("{down}\r1\r1\r").shows("✗ Back rounds 4321")
}

test "coming home solves a challenge only if every goal is met" {
  expect start(solve_first).shows("Solved! Home in 6 changes.")
  expect start("\r1\r1\r").shows("Home in 2 changes, but a goal was missed.")
}

test "leaving asks first if rows would be lost" {
  expect start("\r{escape}").app.board is none and start("\rq").app.has_quit
  expect start("\r1\r{escape}").shows("Leave these rows?")
  expect start("\r1\r{escape}y").app.board is none and start("\r1\rqy").app.has_quit
  expect start("\r1\rq2\rn").screen() == start("\r1\r").screen()
}

test "help fits on the screen, and closes without changing anything" {
  for part in ["Make each row", "P  B  S", "go to the menu, or quit", "last changes.", "close"] {
    expect start("?").shows(part)
  }

  expect start("?").shows("r          put back what Backspace took")
  expect not start("?").shows("…")
  expect start("\r1\r?2\r{escape}").screen() == start("\r1\r").screen()
}

test "every challenge's brief and goals fit beside the chart" {
  for index, challenge in challenges {
    screen = start("{down.repeat(index)}\r").screen()
    expect not screen.contains("…") and screen.contains("▀")
    for goal in challenge.goals { expect screen.contains(goal.description()) }
  }
}

type Side = Int where 0 <= it <= 100

test "no keys break a screen of any size" (inputs: List<Input>, columns: Side, rows: Side) {
  var run = Driver.new(App { folder: "data" }, (columns, rows))
  for input in inputs { run.press(input.keys) }
  expect storage.load("data") == run.app.book
}

test "no keys break a board" (inputs: List<Input>, stage: Stage, rows: Side) {
  var run = on_board(Board.new(stage), (80, rows))
  for input in inputs { run.press(input.keys) }
  expect storage.load("data") == run.app.book
}

import system { FakeDisk }
import ./board { Board }
import ./driver { Driver, on_board, start }
import ./keyboard { Input, escape }
import ./row { Stage }
import ./storage

with Fs, Disk, FileInfo, FileControl = FakeDisk.new()

test "help fits on the screen, and closes without changing anything" {
  for part in ["Make each row", "P  B  S", "go to the menu, or quit", "last changes.", "close"] {
    expect start("?").shows(part)
  }

  expect start("?").shows("r          put back what Backspace took")
  expect not start("?").shows("…")
  expect start("\r1\r?2\r{escape}").screen() == start("\r1\r").screen()
}

type Side = Int where 0 <= it <= 100

test "no keys break a screen of any size" (inputs: List<Input>, columns: Side, rows: Side) {
  var run = Driver.new(App { folder: "data" }, (columns, rows))
  for input in inputs { run.press(input.keys) }
  expect storage.load("data") == run.app.book
}

test "no keys break a board" (inputs: List<Input>, stage: Stage, rows: Side) {
  var run = on_board(Board.new(stage), (80, rows))
  for input in inputs { run.press(input.keys) }
  expect storage.load("data") == run.app.book
}

import system { FakeDisk }
import ./board { Board }
import ./book { Book }
import ./challenge { challenges }
import ./driver { Driver, on_board, start, start_again }
import ./keyboard { Input, backspace, clear_field, down, escape, left, right }
import ./row { Stage }
import ./storage
import ./words { composed }

with Fs, Disk, FileInfo, FileControl = FakeDisk.new()

const solve_first = "\r1\r2\r1\r2\r1\r2\r"

test "the menu describes the challenge that's selected" {
  expect start().shows("• Home in 6 changes")
  expect start(down).shows("• Back rounds 4321")
  expect start("{down}{right}{left}").shows("• Home in 6 changes")
}

test "free ringing can be on any number of bells" {
  expect start("{right}\r").shows("1  2  3  123")
  expect start("{right}{down.repeat(9)}\r").shows("12345678")
}

test "goals are marked as they're met or missed" {
  expect start("{down}\r").shows("○ Back rounds 4321")
  expect start("{down}\rx\r2\rx\r2\r").shows("✓ Back rounds 4321")
  expect start("{down}\r1\r1\r").shows("✗ Back rounds 4321")
}

test "coming home solves a challenge only if every goal is met" {
  expect start(solve_first).shows("Solved! Home in 6 changes.")
  expect start("\r1\r1\r").shows("Home in 2 changes, but a goal was missed.")
}

test "leaving asks first if rows would be lost" {
  expect start("\r{escape}").app.board is none and start("\rq").app.has_quit
  expect start("\r1\r{escape}").shows("Leave these rows?")
  expect start("\r1\r{escape}y").app.board is none and start("\r1\rqy").app.has_quit
  expect start("\r1\rq2\rn").screen() == start("\r1\r").screen()
}

fn saved_names() -> List<Text> { storage.load("data").entries.map(entry => copy entry.name) }

test "a saved solution earns its tick, and leaving doesn't ask" {
  expect start("{solve_first}s\r").shows("Saved as Look To.")
  expect start("{solve_first}s{clear_field}Mine\r{escape}").shows("✓ Look To")
  expect saved_names() == ["Look To", "Mine"]
}

test "a saved composition opens as it was, and can be changed and saved beside the first" {
  var run = start("{solve_first}s\r")
  before = run.screen()
  run = start_again()
  expect run.screen_after("{right}{right}").contains("✓ Solves Look To")
  expect run.screen_after("\r") == before
  expect run.screen_after("s").contains("It's already saved as Look To.")
  expect run.screen_after("{backspace}2\rs\r").contains("Saved as Look To 2.")
  expect saved_names() == ["Look To", "Look To 2"]
}

test "a saved composition that misses a goal earns no tick" {
  expect start("\r1\r1\rs\r{escape}").shows("○ Look To")
}

test "saving a composition that misses a goal says so, and leaving doesn't ask" {
  var run = start()
  missed = "Home in 2 changes, but a goal was missed."
  expect run.status_after("\r1\r1\r") == "{missed} Backspace undoes."
  expect run.status_after("s\r") == "{missed} Saved as Look To."
  expect run.screen_after(escape).contains("○ Look To") and run.app.board is none
}

test "only a finished composition with a new name is saved" {
  expect start("\r1\rs").shows("Only a composition that has come home")
  expect start("{solve_first}s{clear_field} \r").shows("Give it a name.")
  expect start("{solve_first}s{escape}").shows("Press s to save it.")
  expect saved_names().is_empty()

  _ = start("{solve_first}s{clear_field} quick fox 1 \r")
  expect start("{solve_first}s{clear_field}quick fox 1\r").shows("That name is taken.")
  expect saved_names() == ["quick fox 1"]
}

test "a save that fails says so, and can be tried again" {
  var run = start()
  Fs.free_bytes = 0
  expect run.screen_after("{solve_first}s\r").contains("Not saved")
  Fs.free_bytes = 1 << 20
  expect run.screen_after("\r").contains("Saved as Look To.")
}

test "a full disk costs neither the saved compositions nor the one on the board" {
  var run = start("\r1\r1\rs{clear_field}Short\r{escape}{solve_first}")
  (book, board) = (run.app.book, run.app.board)
  Fs.free_bytes = each(0, 100)
  expect run.screen_after("s\r").contains("Not saved")
  expect run.screen_after(escape).contains("Press s to save it.")
  expect run.app.board == board and run.app.book == book and storage.load("data") == book

  Fs.free_bytes = 1 << 20
  run.press("s\r")
  expect saved_names() == ["Short", "Look To"]
}

test "a book that was damaged during play isn't overwritten" {
  damaged = each("shopping list", `{"compositions":[{"name":"A","bells":3,"steps":[]}]}`)
  Fs.files["data/book.json"] = copy damaged.bytes
  expect start("{solve_first}s\r").shows("the book is damaged")
  expect Fs.files["data/book.json"] == damaged
}

test "a composition whose book was deleted is unsaved, and can be saved again" {
  var run = start("{solve_first}s\r")
  expect run.status_after("s") == "It's already saved as Look To."

  _ = Fs.files.swap_remove("data/book.json")
  expect run.screen_after("q").contains("Leave these rows?") and not run.app.has_quit
  expect run.status_after("n") == "Solved! Home in 6 changes. Press s to save it."
  expect run.status_after("s\r") == "Solved! Home in 6 changes. Saved as Look To."
  expect saved_names() == ["Look To"]
  expect not run.screen_after("q").contains("Leave these rows?") and run.app.has_quit
}

test "a composition whose book was replaced or damaged is unsaved" {
  var run = start("{solve_first}s\r"), other = Book.new()
  other.add("Look To", Frozen.of(composed(3, "2 1 2 1 2 1")))
  Fs.files["data/book.json"] = other.encode().into_bytes()
  expect run.screen_after(escape).contains("Leave these rows?")
  expect run.screen_after("ns{clear_field}Look To\r").contains("That name is taken.")

  run.press("{clear_field}Mine\r")
  other.add("Mine", Frozen.of(composed(3, "1 2 1 2 1 2")))
  expect storage.load("data") == other

  Fs.files["data/book.json"] = copy "\{".bytes
  expect run.screen_after("q").contains("Leave these rows?") and not run.app.has_quit
  expect Fs.files["data/book.json"] == "\{"
}

test "a composition that's opened from the menu is looked for in the file too" {
  var run = start("{solve_first}s\r{escape}{solve_first}s\r{escape}{right}{right}{down}")
  var shorter = Book.new()
  shorter.add("Short", Frozen.of(composed(3, "1 1")))
  Fs.files["data/book.json"] = shorter.encode().into_bytes()
  expect run.status_after("\r").ends_with("Saved as Look To 2.")
  expect run.screen_after(escape).contains("Leave these rows?")
  expect run.screen_after("y").contains("2 changes of Singles.")
}

test "help fits on the screen, and closes without changing anything" {
  for part in ["Make each row", "P  B  S", "go to the menu, or quit", "last changes.", "close"] {
    expect start("?").shows(part)
  }

  expect start("?").shows("r          put back what Backspace took")
  expect not start("?").shows("…")
  expect start("\r1\r?2\r{escape}").screen() == start("\r1\r").screen()
}

test "every challenge's brief and goals fit beside the chart" {
  for index, challenge in challenges {
    screen = start("{down.repeat(index)}\r").screen()
    expect not screen.contains("…") and screen.contains("▀")
    for goal in challenge.goals { expect screen.contains(goal.description()) }
  }
}

type Side = Int where 0 <= it <= 100

test "no keys break a screen of any size" (inputs: List<Input>, columns: Side, rows: Side) {
  var run = Driver.new(App { folder: "data" }, (columns, rows))
  for input in inputs { run.press(input.keys) }
  expect storage.load("data") == run.app.book
}

test "no keys break a board" (inputs: List<Input>, stage: Stage, rows: Side) {
  var run = on_board(Board.new(stage), (80, rows))
  for input in inputs { run.press(input.keys) }
  expect storage.load("data") == run.app.book
}

// Examples of ringing methods and putting back, typed into the whole interface and read from its
// screen.
import system { FakeDisk }
import ./driver { Driver, first_saved, free_ringing, start, start_again }
import ./keyboard { backspace, clear_field, ctrl_h, down, escape, home, method_keys, right }

with Fs, Disk, FileInfo, FileControl = FakeDisk.new()

const cambridge = "x36x14x12x36x14x56,12"

test "a plain course of Plain Bob Minor takes five keys" {
  var run = free_ringing(6)
  expect run.shows_all(["P 135264", "B 123564", "S 132564"]) and run.calling() == ""

  run.press("PPPP")
  expect run.rows()
    == ["0 123456", "12 135264", "24 156342", "36 164523", "48 142635", "next 142635"]
  expect run.shows_all(["P home", "B 142356", "S 124356"]) and run.calling() == "PPPP"

  run.press("v")
  expect run.rows().has("47 146253")
  expect run.status_after("P") == "That's all! Home in 60 changes. Press s to save it."
  expect run.status_after(each("P", "B", "S", "m")) == "The bells are home, so no row can follow."
}

test "a false lead is flagged and refused, and costs nothing" {
  var run = free_ringing(6)
  run.press("BPPPP")
  expect run.last_row() == "60 152436" and run.shows("P ✗ row 12")
  expect run.status_after("2P") == "In this lead, row 72 would repeat 123564 from row 12."
  expect run.shows("60 changes") and run.rows().has("next 125436")

  run.press("B")
  expect run.last_row() == "72 152364" and run.rows().has("next 152364")
  run.press(backspace)
  expect run.last_row() == "60 152436"
  run.press(backspace)
  expect run.last_row() == "48 145623"
}

test "folded leads ring all 720 rows, and the calling has them all" {
  var run = free_ringing(6)
  expect run.status_after("BPPPBBPPPPf\rBPPPBBPPPSf\r").contains("Home in 720 changes.")
  expect run.shows("720 changes, 240 by hand")
  expect run.calling() == "BPPPBBPPPPBPPPBBPPPPBPPPBBPPPS".repeat(2)
}

test "Grandsire is saved with its leads and its method, and undoes as before" {
  var run = free_ringing(5)
  run.press(method_keys("3,1.5.1.5.1", "3.1", "3.123") + "PBPBPS")
  expect run.rows()[1..7]
    == ["10 12534", "20 13425", "30 13542", "40 14235", "50 14523", "60 13245"]
  expect run.status_after("f\r").contains("Home in 120 changes.")

  run.press("s{clear_field}Doubles\r")
  before = run.screen()
  run.press("q")
  expect run.app.has_quit

  run = first_saved()
  expect run.screen() == before
  run.press(backspace)
  expect run.shows("60 changes")
  run.press(backspace)
  expect run.shows("50 changes") and run.last_row() == "50 14523"
  run.press("m")
  expect run.shows_all(["Lead    3,1.5.1.5.1 ", "Bob     3.1 ", "Single  3.123 "])
  run.press("{escape}S")
  expect run.last_row() == "60 13245"
}

test "bad notation is refused, and the dialog stays open" {
  var run = free_ringing(6)
  for lead in ["13", "41", "7", "123456", "x1y", "x16,12,14", "x16,", ""] {
    run.press("m{clear_field}{lead}\r")
    expect run.shows_all(["Lead: ", "Esc cancel"])
    run.press(escape)
  }

  run.press(method_keys("x16", "14.12.14", "1234"))
  expect run.shows("Bob: It's longer than the lead.")

  run = free_ringing(5)
  run.press("m{clear_field}x1\r")
  expect run.shows("Lead: x and - need an even number of bells.")
}

test "Cambridge can be written short or in full" {
  var run = free_ringing(6)
  run.press("m{clear_field}{each("-3-4-2-3-4-5,2", cambridge)}\rP")
  expect run.last_row() == "24 156342"
  expect run.status_after("PPPP").contains("Home in 120 changes.")
}

test "a method can change under its leads only if it leaves them alone" {
  var run = free_ringing(6)
  run.press("Pm{clear_field}{cambridge}\r")
  expect run.shows("Lead: This would alter a plain lead")
  run.press(escape)
  expect run.shows("P 156342")

  run.press("m\t{clear_field}16\t{clear_field}\r")
  expect run.status_after("B") == "In this lead, row 24 would repeat 135264 from row 12."
  expect run.status_after("S") == "This method has no single."

  run.press(backspace)
  expect run.shows("0 changes, 0 by hand")
  run.press("m{clear_field}{cambridge}\rP")
  expect run.last_row() == "24 156342"
}

test "a lead that reaches home partway keeps its letter, and is taken back whole" {
  var run = free_ringing(4)
  expect run.status_after("2\rP").contains("Home in 8 changes.") and run.calling() == ".P"

  run.press("s\r")
  run = first_saved()
  run.press(backspace)
  expect run.rows() == ["0 1234", "1 1324", "next 1324"]
}

test "a lead can't repeat a row that was made by hand" {
  var run = free_ringing(4)
  expect run.status_after("13\r2\r13\rP") == "In this lead, row 4 would repeat 2413 from row 2."
}

test "a lead can't repeat one of its own rows" {
  var run = free_ringing(6)
  run.press(method_keys("x16.14.14", "", ""))
  expect run.shows("P ✗ row 2")
  expect run.status_after("P") == "In this lead, row 4 would repeat 241635 from row 2."
}

test "leads count as by hand in a challenge, and are saved beside an older composition" {
  entry = `{"name":"Old","bells":4,"steps":[{"swap":[1,3]},{"swap":[2]},{"fold":{"from_row":0,"times":4}}]}`
  Fs.files["data/book.json"] = (`{"compositions":[` + entry + "]}").into_bytes()
  var run = start_again()
  expect run.shows("✓ Upside Down")

  expect run.status_after("{down.repeat(10)}\rPf{right}\r")
    == "Home in 24 changes, but a goal was missed. Backspace undoes."
  expect run.shows("24 changes, 8 by hand")

  expect run.status_after("s\r").ends_with("Saved as Plain Bob.")
  expect Fs.files["data/book.json"].starts_with(`{"compositions":[` + entry + ",")
}

const nothing_waiting = "There's nothing to put back."

test "r puts leads back in order, and then keeps the chosen swaps" {
  var run = free_ringing(6)
  run.press("BPPPP{backspace.repeat(3)}")
  expect run.last_row() == "24 136245" and run.calling() == "BP"

  run.press("r")
  expect run.last_row() == "36 164352" and run.shows("164352 plain")
  run.press("rr")
  expect run.last_row() == "60 152436" and run.calling() == "BPPPP"
  expect run.status_after("2r") == nothing_waiting
  expect run.shows("60 changes") and run.rows().has("next 125436")
}

test "r puts back rows and then their fold, in a challenge" {
  var run = start("{down}\rx\r2\rf{right}{right}\r")
  run.press("{backspace.repeat(4)}rr")
  expect run.rows() == ["0 1234", "1 2143", "2 2413", "next 2413"] and not run.shows("in all")
  expect run.status_after("r") == "Solved! Home in 8 changes. Press s to save it."
  expect run.shows_all(["8 changes, 2 by hand", "×4 in all"])
  expect run.status_after("r") == nothing_waiting
}

test "ringing another lead forgets the one that was waiting" {
  var run = free_ringing(6)
  run.press("PP{backspace}B")
  expect run.last_row() == "24 135642" and run.status_after("r") == nothing_waiting

  run.press("{backspace}r")
  expect run.last_row() == "24 135642" and run.shows("135642 bob") and run.calling() == "PB"
}

test "a refused lead, a cancelled fold, help and cleared swaps forget nothing" {
  var run = free_ringing(6)
  expect run.status_after("BPPPPB{backspace}P").starts_with("In this lead, row 72 would repeat")
  run.press("f{escape}?{escape}2{backspace}")
  expect run.shows("60 changes")

  run.press("3r")
  expect run.last_row() == "72 152364" and run.shows("152364 bob")
  expect run.rows().has("next 152364")
}

test "r does nothing in a fold, and making one or leaving the board forgets what's waiting" {
  var run = free_ringing(6)
  expect run.status_after("PP{backspace}fr")
    == "Rows 0-12 ×2: no row repeats, but not home at row 24."
  expect run.status_after("\rr") == nothing_waiting
  expect run.status_after("{backspace}{escape}y\rr") == nothing_waiting
  expect run.shows_all(["Minor", " 0 changes"])
}

test "r puts back all 720 rows, with their folds" {
  var run = free_ringing(6)
  run.press("BPPPBBPPPPf\rBPPPBBPPPSf\r")
  before = run.screen()
  run.press(backspace.repeat(22))
  expect run.shows(" 0 changes")

  run.press("r".repeat(21))
  expect run.shows("360 changes, 240 by hand") and run.last_row() == "360 124356"
  run.press("r")
  expect run.shows("720 changes, 240 by hand") and run.screen() == before
  expect run.calling() == "BPPPBBPPPPBPPPBBPPPPBPPPBBPPPS".repeat(2)
}

test "r scrolls to the end only if it puts something back" {
  var run = free_ringing(6)
  run.press("PPPv{backspace}{home}r")
  expect run.last_row() == "36 164523"
  expect run.status_after("{home}r") == nothing_waiting and run.rows()[0] == "0 123456"
}

test "Esc and q don't ask about what's waiting" {
  var run = free_ringing(6)
  run.press("P{backspace}{each(escape, "q")}")
  expect run.app.board is none or run.app.has_quit
}

test "a lead that the method no longer has waits until the method has it again" {
  var run = free_ringing(6)
  run.press("1\rPB{backspace.repeat(3)}m{clear_field}{cambridge}\rr")
  expect run.last_row() == "1 213456"
  expect run.status_after("2r") == "To put that plain lead back, change the method back first."
  expect run.rows() == ["0 123456", "1 213456", "next 231456"]

  run.press(method_keys("-1-1-1,2", "16", ""))
  expect run.status_after("rr") == "To put that bob lead back, change the method back first."
  expect run.calling() == ".P"

  run.press("m\t{clear_field}4\rr")
  expect run.calling() == ".PB"
  expect run.status_after("S") == "This method has no single."
}

// Saves `.P` on four bells as Short, and goes on from there or from opening it again.
fn saved_short(is_reopened: Bool) -> Driver {
  var run = free_ringing(4)
  run.press("2\rPs{clear_field}Short\r")
  if is_reopened { first_saved() } else { run }
}

test "a saved composition counts as saved again once all of it is back" {
  var run = saved_short(is_reopened: false)
  files = copy Fs.files
  run.press("{backspace}{backspace}r")
  expect run.last_row() == "1 1324"
  run.press("q")
  expect run.shows("Leave these rows?")
  expect run.status_after("nr") == "That's all! Home in 8 changes. Saved as Short."
  expect run.calling() == ".P"

  run.press("q")
  expect run.app.has_quit and Fs.files == files
}

test "a saved composition that solves a challenge opens beside it, with no calling" {
  var run = saved_short(is_reopened: true)
  expect run.status_after("{backspace}r") == "Solved! Home in 8 changes. Saved as Short."
  expect run.shows_all(["✓ Back rounds", "plain"]) and run.calling() == ""
}

test "a composition that's put back is saved only with the method that it was saved with" {
  var run = saved_short(each(false, true))
  (other_bob, first_bob) = ("m\t{clear_field}12\r", "m\t{clear_field}14\r")
  expect run.status_after("{backspace}{other_bob}r").ends_with("Press s to save it.")
  expect run.status_after("{backspace}{first_bob}r").ends_with("Saved as Short.")

  run.press("{backspace}{other_bob}rs{clear_field}Other\r")
  expect run.status_after("{backspace}{first_bob}r").ends_with("Saved as Short.")
  expect run.status_after("{backspace}{other_bob}r").ends_with("Saved as Other.")
}

test "a saved composition's name is forgotten with what's waiting" {
  var run = saved_short(each(false, true))
  run.press("{backspace}{backspace}{each("1\r1\r", "2\rP")}")
  expect not run.status_after("{backspace}r").contains("Saved as")
  run.press("q")
  expect run.shows("Leave these rows?")
}

test "Backspace works where it sends Ctrl-H" {
  var run = free_ringing(6)
  run.press("PP{ctrl_h}")
  expect run.shows("12 changes, 12 by hand")
  run.press("r")
  before = run.screen()
  expect run.shows("24 changes, 24 by hand")

  run.press("2{ctrl_h}")
  expect run.rows().last() == "next 156342" and run.screen() == before
  run.press("m{ctrl_h}")
  expect run.shows("x16x16x16,1 ")
  run.press(escape)
  expect run.screen() == before
}

// Ringing leads with P, B and S.
import system { FakeDisk }
import ./driver { first_saved, free_ringing, start_again }
import ./keyboard { backspace, down, method_keys, right }

with Fs, Disk, FileInfo, FileControl = FakeDisk.new()

test "a plain course of Plain Bob Minor takes five keys" {
  var run = free_ringing(6)
  expect run.shows_all(["P 135264", "B 123564", "S 132564"]) and run.calling() == ""

  run.press("PPPP")
  expect run.rows()
    == ["0 123456", "12 135264", "24 156342", "36 164523", "48 142635", "next 142635"]
  expect run.shows_all(["P home", "B 142356", "S 124356"]) and run.calling() == "PPPP"

  run.press("v")
  expect run.rows().has("47 146253")
  expect run.status_after("P") == "That's all! Home in 60 changes. Press s to save it."
  expect run.status_after(each("P", "B", "S", "m")) == "The bells are home, so no row can follow."
}

test "a false lead is flagged and refused, and costs nothing" {
  var run = free_ringing(6)
  run.press("BPPPP")
  expect run.last_row() == "60 152436" and run.shows("P ✗ row 12")
  expect run.status_after("2P") == "In this lead, row 72 would repeat 123564 from row 12."
  expect run.shows("60 changes") and run.rows().has("next 125436")

  run.press("B")
  expect run.last_row() == "72 152364" and run.rows().has("next 152364")
  run.press(backspace)
  expect run.last_row() == "60 152436"
  run.press(backspace)
  expect run.last_row() == "48 145623"
}

test "folded leads ring all 720 rows, and the calling has them all" {
  var run = free_ringing(6)
  expect run.status_after("BPPPBBPPPPf\rBPPPBBPPPSf\r").contains("Home in 720 changes.")
  expect run.shows("720 changes, 240 by hand")
  expect run.calling() == "BPPPBBPPPPBPPPBBPPPPBPPPBBPPPS".repeat(2)
}

test "a lead that reaches home partway keeps its letter, and is taken back whole" {
  var run = free_ringing(4)
  expect run.status_after("2\rP").contains("Home in 8 changes.") and run.calling() == ".P"

  run.press("s\r")
  run = first_saved()
  run.press(backspace)
  expect run.rows() == ["0 1234", "1 1324", "next 1324"]
}

test "a lead can't repeat a row that was made by hand" {
  var run = free_ringing(4)
  expect run.status_after("13\r2\r13\rP") == "In this lead, row 4 would repeat 2413 from row 2."
}

test "a lead can't repeat one of its own rows" {
  var run = free_ringing(6)
  run.press(method_keys("x16.14.14", "", ""))
  expect run.shows("P ✗ row 2")
  expect run.status_after("P") == "In this lead, row 4 would repeat 241635 from row 2."
}

test "leads count as by hand in a challenge, and are saved beside an older composition" {
  entry = `{"name":"Old","bells":4,"steps":[{"swap":[1,3]},{"swap":[2]},{"fold":{"from_row":0,"times":4}}]}`
  Fs.files["data/book.json"] = (`{"compositions":[` + entry + "]}").into_bytes()
  var run = start_again()
  expect run.shows("✓ Upside Down")

  expect run.status_after("{down.repeat(10)}\rPf{right}\r")
    == "Home in 24 changes, but a goal was missed. Backspace undoes."
  expect run.shows("24 changes, 8 by hand")

  expect run.status_after("s\r").ends_with("Saved as Plain Bob.")
  expect Fs.files["data/book.json"].starts_with(`{"compositions":[` + entry + ",")
}

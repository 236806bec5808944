// Putting back with r what Backspace took.
import random
import system { FakeDisk }
import ./board { Board }
import ./driver { Driver, first_saved, free_ringing, start }
import ./game { Game, other_presses }
import ./keyboard { backspace, clear_field, down, end, escape, home, method_keys, right }
import ./moves { seeded_moves }
import ./player { Press, Typed }
import ./words { cambridge }

with Fs, Disk, FileInfo, FileControl = FakeDisk.new()

const nothing_waiting = "There's nothing to put back."

test "r puts leads back in order, and then keeps the chosen swaps" {
  var run = free_ringing(6)
  run.press("BPPPP{backspace.repeat(3)}")
  expect run.last_row() == "24 136245" and run.calling() == "BP"

  run.press("r")
  expect run.last_row() == "36 164352" and run.shows("164352 plain")
  run.press("rr")
  expect run.last_row() == "60 152436" and run.calling() == "BPPPP"
  expect run.status_after("2r") == nothing_waiting
  expect run.shows("60 changes") and run.rows().has("next 125436")
}

test "a Backspace that finds nothing to take adds nothing to what's waiting" {
  var run = free_ringing(6)
  expect run.status_after("{backspace.repeat(2)}r") == nothing_waiting
  expect run.screen_after("P{backspace.repeat(3)}r").contains("12 changes, 12 by hand")
  expect run.status_after("r") == nothing_waiting
  expect run.status_after("{backspace}r") == "" and run.shows("12 changes, 12 by hand")
}

test "r puts back rows and then their fold, in a challenge" {
  var run = start("{down}\rx\r2\rf{right}{right}\r")
  run.press("{backspace.repeat(4)}rr")
  expect run.rows() == ["0 1234", "1 2143", "2 2413", "next 2413"] and not run.shows("in all")
  expect run.status_after("r") == "Solved! Home in 8 changes. Press s to save it."
  expect run.shows_all(["8 changes, 2 by hand", "×4 in all"])
  expect run.status_after("r") == nothing_waiting
}

test "ringing another lead forgets the one that was waiting" {
  var run = free_ringing(6)
  run.press("PP{backspace}B")
  expect run.last_row() == "24 135642" and run.status_after("r") == nothing_waiting

  run.press("{backspace}r")
  expect run.last_row() == "24 135642" and run.shows("135642 bob") and run.calling() == "PB"
}

test "a refused lead, a cancelled fold, help and cleared swaps forget nothing" {
  var run = free_ringing(6)
  expect run.status_after("BPPPPB{backspace}P").starts_with("In this lead, row 72 would repeat")
  run.press("f{escape}?{escape}2{backspace}")
  expect run.shows("60 changes")

  run.press("3r")
  expect run.last_row() == "72 152364" and run.shows("152364 bob")
  expect run.rows().has("next 152364")
}

test "r does nothing in a fold, and making one or leaving the board forgets what's waiting" {
  var run = free_ringing(6)
  expect run.status_after("PP{backspace}fr")
    == "Rows 0-12 ×2: no row repeats, but not home at row 24."
  expect run.status_after("\rr") == nothing_waiting
  expect run.status_after("{backspace}{escape}y\rr") == nothing_waiting
  expect run.shows_all(["Minor", " 0 changes"])
}

test "r puts back all 720 rows, with their folds" {
  var run = free_ringing(6)
  run.press("BPPPBBPPPPf\rBPPPBBPPPSf\r")
  before = run.screen()
  run.press(backspace.repeat(22))
  expect run.shows(" 0 changes")

  run.press("r".repeat(21))
  expect run.shows("360 changes, 240 by hand") and run.last_row() == "360 124356"
  run.press("r")
  expect run.shows("720 changes, 240 by hand") and run.screen() == before
  expect run.calling() == "BPPPBBPPPPBPPPBBPPPPBPPPBBPPPS".repeat(2)
}

test "r scrolls to the end only if it puts something back" {
  var run = free_ringing(6)
  run.press("PPPv{backspace}{home}r")
  expect run.last_row() == "36 164523"
  expect run.status_after("{home}r") == nothing_waiting and run.rows()[0] == "0 123456"
}

test "Esc and q don't ask about what's waiting" {
  var run = free_ringing(6)
  run.press("P{backspace}{each(escape, "q")}")
  expect run.app.board is none or run.app.has_quit
}

test "a lead that the method no longer has waits until the method has it again" {
  var run = free_ringing(6)
  run.press("1\rPB{backspace.repeat(3)}m{clear_field}{cambridge}\rr")
  expect run.last_row() == "1 213456"
  expect run.status_after("2r") == "To put that plain lead back, change the method back first."
  expect run.rows() == ["0 123456", "1 213456", "next 231456"]

  run.press(method_keys("-1-1-1,2", "16", ""))
  expect run.status_after("rr") == "To put that bob lead back, change the method back first."
  expect run.calling() == ".P"

  run.press("m\t{clear_field}4\rr")
  expect run.calling() == ".PB"
  expect run.status_after("S") == "This method has no single."
}

// Saves `.P` on four bells as Short, and goes on from there or from opening it again.
fn saved_short(is_reopened: Bool) -> Driver {
  var run = free_ringing(4)
  run.press("2\rPs{clear_field}Short\r")
  if is_reopened { first_saved() } else { run }
}

test "a saved composition counts as saved again once all of it is back" {
  var run = saved_short(is_reopened: false)
  files = copy Fs.files
  run.press("{backspace}{backspace}r")
  expect run.last_row() == "1 1324"
  run.press("q")
  expect run.shows("Leave these rows?")
  expect run.status_after("nr") == "That's all! Home in 8 changes. Saved as Short."
  expect run.calling() == ".P"

  run.press("q")
  expect run.app.has_quit and Fs.files == files
}

test "rows, leads and folds are put back in the steps that they're saved in" {
  var run = free_ringing(5, "13\r24\rf{right}{right}\r13\r3\rPf{end}\rBf{right}\r")
  expect run.shows("120 changes, 24 by hand")

  run.press("s{clear_field}Doubles\r")
  steps = `"steps":[{"swap":[1,3]},{"swap":[2,4]},{"fold":{"from_row":0,"times":4}},`
    + `{"swap":[1,3]},{"swap":[3]},{"lead":"plain"},{"fold":{"from_row":10,"times":2}},`
    + `{"lead":"bob"},{"fold":{"from_row":0,"times":3}}]`
  expect Fs.files["data/book.json"].contains(steps)

  run = first_saved()
  opened = run.screen()
  expect run.screen_after(backspace.repeat(9)).contains(" 0 changes")
  for length in [1, 2, 8, 9, 10, 20, 30, 40, 120] {
    expect run.screen_after("r").contains("│ {length} change")
  }

  expect run.screen() == opened and run.status().ends_with("Saved as Doubles.")
}

test "a saved composition that solves a challenge opens beside it, with no calling" {
  var run = saved_short(is_reopened: true)
  expect run.status_after("{backspace}r") == "Solved! Home in 8 changes. Saved as Short."
  expect run.shows_all(["✓ Back rounds", "plain"]) and run.calling() == ""
}

test "a composition that's put back is saved only with the method that it was saved with" {
  var run = saved_short(each(false, true))
  (other_bob, first_bob) = ("m\t{clear_field}12\r", "m\t{clear_field}14\r")
  expect run.status_after("{backspace}{other_bob}r").ends_with("Press s to save it.")
  expect run.status_after("{backspace}{first_bob}r").ends_with("Saved as Short.")

  run.press("{backspace}{other_bob}rs{clear_field}Other\r")
  expect run.status_after("{backspace}{first_bob}r").ends_with("Saved as Short.")
  expect run.status_after("{backspace}{other_bob}r").ends_with("Saved as Other.")
}

test "a saved composition's name is forgotten with what's waiting" {
  var run = saved_short(each(false, true))
  run.press("{backspace}{backspace}{each("1\r1\r", "2\rP")}")
  expect not run.status_after("{backspace}r").contains("Saved as")
  run.press("q")
  expect run.shows("Leave these rows?")
}

// None of these forgets what's waiting to be put back.
const presses_between: List<Press> = other_presses + [
  :swap(0),
  :swap_all,
  :escape,
  :nearly_change_method,
  :change_method(Typed { lead: :unchanged, bob: :seconds, single: :unchanged }),
  :change_method(Typed { lead: :unchanged, bob: :fourths, single: :blank }),
]

test "r puts back what Backspace took, with other keys pressed in between" {
  set_time_limit(120s)
  var rng = random.new(1), rows = 0, leads = 0, folds = 0, altered = 0
  for stage in 4..=8 {
    var game = Game.new(Board.new(stage))
    for move in seeded_moves(stage, stage, has_leads: true)[..25] { game.make(move) }
    for press in [Press.backspace, :put_back, :backspace, :put_back] {
      for _ in 0..8 {
        (before, taken) = (copy game.player.now(), copy game.player.waiting.last())
        game.press([press])
        if press == :put_back and taken is some(whole) {
          if game.player.was_refused {
            altered += 1
          } else if whole.blocks != before.blocks {
            folds += 1
          } else if whole.leads != before.leads {
            leads += 1
          } else {
            rows += 1
          }
        }

        game.press([presses_between[rng.below(presses_between.size)]])
      }
    }
  }

  expect [rows, leads, folds, altered].all(count => count >= 3)
}

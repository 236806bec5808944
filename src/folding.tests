// Choosing, making and cancelling a fold with the keys.
import random
import system { FakeDisk }
import ./board { Board }
import ./chart { down_left, down_right }
import ./driver { free_ringing, start }
import ./game { Action, Actions, Game, other_presses }
import ./keyboard { down, end, escape, home, left, method_keys, page_down, page_up, right, up }
import ./method { Call }
import ./moves { Gaps, seeded_moves }
import ./player { Press }
import ./row { Stage }
import ./words { read_words }

with Fs, Disk, FileInfo, FileControl = FakeDisk.new()

test "a fold says what it would do before Enter" {
  expect free_ringing(4, "x\r2\rf").shows("Rows 0-2 ×2: no row repeats, but not home at row 4.")
  expect free_ringing(4, "x\r2\rf{right}{right}").shows("×4: no row repeats, and home at row 8.")
  expect free_ringing(4, "x\r2\rf{right.repeat(9)}").shows("×5: The bells would be home before")
  expect free_ringing(4, "x\r2\rf{right}{left}{left}").shows("×2:")
}

test "a false fold can't be entered, and Esc leaves everything as it was" {
  keys = "x\r2\rf{down}\r"
  expect free_ringing(4, keys).shows("On time 2, row 3 would repeat 2143 from row 1.")
  expect free_ringing(4, "{keys}{escape}").screen() == free_ringing(4, "x\r2\r").screen()
}

test "there's nothing to fold at the start or at home" {
  expect free_ringing(4, "f").shows("Ring a passage first")
  expect free_ringing(4, "1\r1\rf").shows("The bells are home")
}

test "a fold's key hints fit, and give every key" {
  expect free_ringing(4, "Pf").lines().last()
    == "↑↓ first row  ←→ times  Enter fold  Esc cancel  PgUp PgDn Home End jump"
}

test "Esc cancels a fold without leaving the board" {
  expect start("\r1\rf{escape}").screen() == start("\r1\r").screen()
}

test "in a fold, s and m do nothing, and Esc closes only the dialog that's over it" {
  var run = free_ringing(6, "PPf{end}{right}{right}")
  chosen = run.screen()
  expect run.status() == "Rows 12-24 ×4: no row repeats, and home at row 60."
  expect run.screen_after("s") == chosen and run.screen_after("m") == chosen
  for (key, title) in [("q", "Leave these rows?"), ("?", "How to ring")] {
    expect run.screen_after(key).contains(title)
    expect run.screen_after(escape) == chosen
  }

  expect run.screen_after("\r").contains("60 changes, 24 by hand")
}

test "cancelling a fold gives back the chosen swaps, and making it drops them" {
  var run = start("{down}\r13\r")
  row = "2  4{down_left}{down_right}1  3  2413"
  expect run.screen_after("2f{escape}").contains("next    {row}")
  expect run.screen_after("\r").contains("2    {row}")
  expect run.screen_after("1f").contains("Rows 0-2 ×2")

  folded = run.screen_after("\r")
  expect folded.contains("4 ╰  4  3  2  1") and folded.contains("next    4  3  2  1")
  expect run.status_after("\r") == "Swap at least one pair, or the row would repeat."
}

test "the start of a passage steps over blocks, and stops at the ends" {
  keys = "x\r2\rf\r1\r3\rf"
  expect free_ringing(4, "{keys}{down}").shows("Rows 4-6")
  expect free_ringing(4, "{keys}{down}{down}{down}").shows("Rows 5-6")
  expect free_ringing(4, "{keys}{down}{up}{up}").shows("Rows 0-6")
}

test "a fold's first row moves a lead at a time" {
  var run = free_ringing(6)
  expect run.status_after("PPf{down}") == "Rows 12-24 ×2: no row repeats, but not home at row 36."
  expect run.status_after("{right}{right}\r").contains("Home in 60 changes.")
  expect run.calling() == "PPPPP"
}

test "a fold can't stop partway through a lead, though the lead itself can" {
  var run = free_ringing(3)
  run.press(method_keys("3.1.3.1", "", ""))
  expect run.status_after("Pf") == "Rows 0-4 ×2: The bells would be home before time 2 is over."
  expect run.status_after("{escape}P").contains("Home in 6 changes.") and run.calling() == "PP"
}

test "Home, End, Page Up and Page Down move a fold's first row" {
  var run = free_ringing(6)
  expect run.status_after("BPPPBBPPPPBPPPBBPPPPBPPPBBPPPSf{end}")
    == "Rows 348-360 ×2: On time 2, row 372 would repeat 142563 from row 252."
  expect run.status_after(page_up).starts_with("Rows 228-360 ")
  expect run.status_after(home).starts_with("Rows 0-360 ")
  expect run.status_after(page_down).starts_with("Rows 120-360 ")
  expect run.status_after(page_down.repeat(2)).starts_with("Rows 348-360 ")
  run.press("{home}\r")
  expect run.shows("720 changes, 360 by hand")
}

test "a jump keeps a fold's count unless its first row moves, and never ends inside a block" {
  var run = free_ringing(6)
  four_times = "Rows 12-24 ×4: no row repeats, and home at row 60."
  expect run.status_after("PPf{end}{right}{right}") == four_times
  expect run.status_after(each(end, page_down)) == four_times
  expect run.status_after(home) == "Rows 0-24 ×2: no row repeats, but not home at row 48."
  expect run.status_after("{end}\rf{end}") == "Rows 12-36 ×2: no row repeats, and home at row 60."
}

// The rest compare every step with the model of the player.

test "while a fold is being chosen, only Enter changes the composition" {
  var game = Game.new(Board.new(5))
  game.play(read_words("13 24 0x2 3 1"))
  game.press([:backspace])
  before = game.board().composition()

  game.press([:fold])
  if each(false, true) { game.press([:down]) }  // This one would be refused.
  for press in other_presses + [:swap(0), :swap_at_cursor, :swap_all, :backspace, :fold, :right] {
    game.press([press])
  }

  game.press([:put_back])
  game.press(Call.all.map(call => Press.lead(call)) + [Press.nearly_change_method])
  game.press([:escape])
  expect game.board().composition() == before and game.board().folding is none
}

const fold_presses: List<Press> = [:go_to_top, :go_to_end, :page_up, :page_down, :up, :down, :right]

test "a fold's first row follows the keys, over blocks and leads" {
  stage = each(6..=8)
  var rng = random.new(stage), game = Game.new(Board.new(stage)), whole_pages = 0
  for move in seeded_moves(stage, stage, has_leads: true) {
    game.make(move)
    game.press([:fold])
    if game.player.chosen_fold is none { continue }

    if game.player.now().passage_starts().size > 11 { whole_pages += 1 }
    for _ in 0..4 { game.press([fold_presses[rng.below(fold_presses.size)]]) }
    game.press([:escape])
  }

  expect whole_pages >= 5
}

type Presses = List<Press> where it.size <= 8

test "backing out of a fold or a dialog keeps the rows, blocks and chosen swaps" (
  stage: Stage,
  actions: Actions,
  gaps: Gaps,
  in_fold: Presses,
) {
  var game = Game.new(Board.new(stage))
  game.play(read_words("1"))
  game.act(actions + [Action.press(:escape)])
  game.press(gaps.map(gap => Press.swap(gap % (stage - 1))))
  before = game.board()

  game.press([:nearly_save, :nearly_quit, :read_help, :nearly_change_method, :fold])
  for press in in_fold {
    is_made = press == :enter and game.player.preview() is not none
    if game.player.chosen_fold is not none and not is_made { game.press([press]) }
  }

  game.press([:escape])
  after = game.board()
  expect after.composition() == before.composition() and after.folding is none
  expect after.draft == before.draft and after.cursor == before.cursor
}

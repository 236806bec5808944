// Setting a method with m.
import random
import system { FakeDisk }
import ./board { Board }
import ./driver { free_ringing }
import ./game { Game }
import ./keyboard { backspace, clear_field, down, escape, method_keys }
import ./moves { Move, seeded_moves }
import ./player { Field, Typed }
import ./words { cambridge }

with Fs, Disk, FileInfo, FileControl = FakeDisk.new()

test "bad notation is refused, and the dialog stays open" {
  var run = free_ringing(6)
  for lead in ["13", "41", "7", "123456", "x1y", "x16,12,14", "x16,", ""] {
    run.press("m{clear_field}{lead}\r")
    expect run.shows_all(["Lead: ", "Esc cancel"])
    run.press(escape)
  }

  run.press(method_keys("x16", "14.12.14", "1234"))
  expect run.shows("Bob: It's longer than the lead.")

  run = free_ringing(5)
  run.press("m{clear_field}x1\r")
  expect run.shows("Lead: x and - need an even number of bells.")
}

test "a refused method stays in its dialog, which names the field and the fault" {
  (keys, problem) = each(
    ("{clear_field}13", "Lead: The bells between places 1 and 3 don't pair up."),
    ("{clear_field}41", "Lead: Places have to rise, but 1 follows 4."),
    ("{clear_field}", "Lead: It can't be empty."),
    ("{clear_field}3", "Lead: This would alter a plain lead that's in the composition."),
    (",1", "Lead: There can be only one comma."),
    ("\t{clear_field}7", "Bob: There's no place 7."),
    ("\t{clear_field}x", "Bob: x and - need an even number of bells."),
    ("\t,", "Bob: A comma needs a change on each side."),
    ("\t.", "Bob: A dot needs a change on each side."),
    ("{down}{down}45", "Single: The change 12345 swaps nothing."),
    ("{down}{down}q", `Single: "q" isn't part of place notation.`),
    ("\t\t{".1".repeat(10)}", "Single: It's longer than the lead."),
  )

  var run = free_ringing(5)
  before = run.screen_after("P2")
  expect run.screen_after("m{keys}\r").contains(problem)
  expect run.screen_after(escape) == before
}

test "Cambridge can be written short or in full" {
  var run = free_ringing(6)
  run.press("m{clear_field}{each("-3-4-2-3-4-5,2", cambridge)}\rP")
  expect run.last_row() == "24 156342"
  expect run.status_after("PPPP").contains("Home in 120 changes.")
}

test "a method can change under its leads only if it leaves them alone" {
  var run = free_ringing(6)
  run.press("Pm{clear_field}{cambridge}\r")
  expect run.shows("Lead: This would alter a plain lead")
  run.press(escape)
  expect run.shows("P 156342")

  run.press("m\t{clear_field}16\t{clear_field}\r")
  expect run.status_after("B") == "In this lead, row 24 would repeat 135264 from row 12."
  expect run.status_after("S") == "This method has no single."

  run.press(backspace)
  expect run.shows("0 changes, 0 by hand")
  run.press("m{clear_field}{cambridge}\rP")
  expect run.last_row() == "24 156342"
}

test "leads of any method follow the keys, and so does changing it under them" {
  set_time_limit(120s)
  stage = each(3..=8)
  var rng = random.new(stage), game = Game.new(Board.new(stage)), changed = 0, refused = 0
  for move in [Move.lead(:plain)] + seeded_moves(0, stage, has_leads: true) {
    game.make(move)
    if game.player.now().is_home() { game.press([:backspace]) }
    game.press([:swap(rng.below(2))])
    for _ in 0..3 {
      fields = List.filled_by(3, _ => {
        if rng.below(2) == 0 { Field.unchanged } else { Field.all[rng.below(Field.all.size)] }
      })

      before = copy game.player.now()
      game.press([:change_method(Typed { lead: fields[0], bob: fields[1], single: fields[2] })])
      if not before.leads.is_empty() and fields.any(field => field != :unchanged) {
        if game.player.now() == before { refused += 1 } else { changed += 1 }
      }
    }

    if not game.player.draft.is_empty() { game.press([:backspace]) }
  }

  expect changed >= 3 and refused >= 3
}

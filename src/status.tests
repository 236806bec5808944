import random
import system { FakeDisk }
import ./driver { free_ringing, start }
import ./game { Game }
import ./keyboard { solve_first }

with Fs, Disk, FileInfo, FileControl = FakeDisk.new()

test "the player is told when they're home, and when they're stuck" {
  expect free_ringing(3, "1\r2\r".repeat(3)).shows("Home in 6 changes")
  expect free_ringing(4, "1\r3\r2\r3\r2\r1\r3\r1\r").shows("Every row from here has been rung")
}

test "the player isn't stuck when the only way on is home" {
  keys = "1\r2\r1\r2\r3\r1\r3\r"
  expect free_ringing(4, keys).chart().contains("next    1  3  2  4")
  expect free_ringing(4, keys).status() == ""
  expect free_ringing(4, "{keys}2\r").status()
    == "That's all! Home in 8 changes. Press s to save it."
}

test "the player isn't stuck when the only way on swaps two pairs" {
  keys = "1\r3\r2\r3\r2\r13\r1\r"
  expect free_ringing(4, keys).chart().contains("next    2  3  1  4")
  expect free_ringing(4, keys).status() == ""
  expect free_ringing(4, "{keys}{each(1, 2, 3)}\r").shows("has been rung already")
  expect free_ringing(4, "{keys}13\r").chart().contains(`8    3/\2  4/\1  3241`)
}

test "coming home solves a challenge only if every goal is met" {
  expect start(solve_first).shows("Solved! Home in 6 changes.")
  expect start("\r1\r1\r").shows("Home in 2 changes, but a goal was missed.")
}

test "the status line is right all the way to a dead end, and back from it" {
  var rng = random.new(1), dead_ends = 0, only_home = 0, only_several_pairs = 0
  for stage in [3, 4, 4, 4, 4, 4, 4, 4, 4, 5, 5] {
    var game = Game.new(Board.new(stage))
    loop {
      now = game.player.now()
      ways = now.ways_on()
      away = ways.filter(gaps => now.after_swaps(gaps) is some(next) and not next.is_home())
      if ways.is_empty() { dead_ends += 1 } else if away.is_empty() { only_home += 1 }
      if not ways.is_empty() and ways.all(gaps => gaps.size > 1) { only_several_pairs += 1 }
      game.ring(rng.choice(away) else break)
    }

    game.act([:press(:swap(0)), :press(:enter), :press(:backspace), :press(:backspace)])
  }

  expect dead_ends >= 2 and only_home >= 2 and only_several_pairs >= 2
}

import system { FakeDisk }
import ./challenge { challenges }
import ./driver { free_ringing, start }
import ./keyboard { down }
import ./words { nested_folds }

with Fs, Disk, FileInfo, FileControl = FakeDisk.new()

test "goals are marked as they're met or missed" {
  expect start("{down}\r").shows("○ Back rounds 4321")
  expect start("{down}\rx\r2\rx\r2\r").shows("✓ Back rounds 4321")
  expect start("{down}\r1\r1\r").shows("✗ Back rounds 4321")
}

test "every challenge's brief and goals fit beside the chart" {
  for index, challenge in challenges {
    screen = start("{down.repeat(index)}\r").screen()
    expect not screen.contains("…") and screen.contains("▀")
    for goal in challenge.goals { expect screen.contains(goal.description()) }
  }
}

test "the calling has a letter for each lead and a dot for each other change" {
  expect free_ringing(6, "1\rB2\rPf{down.repeat(3)}\r").shows("│ .B.PP  ")
}

test "a calling that's too long shows its end" {
  screen = free_ringing(8, "{nested_folds(6)}B").screen()
  expect screen.contains("│ ….....") and screen.contains(".....B │\n╰")
}

import system { FakeDisk }
import ./driver { start }
import ./keyboard { down, escape, left, right }

with Fs, Disk, FileInfo, FileControl = FakeDisk.new()

test "the menu describes the challenge that's selected" {
  expect start().shows("• Home in 6 changes")
  expect start(down).shows("• Back rounds 4321")
  expect start("{down}{right}{left}").shows("• Home in 6 changes")
}

test "free ringing can be on any number of bells" {
  expect start("{right}\r").shows("1  2  3  123")
  expect start("{right}{down.repeat(9)}\r").shows("12345678")
}

test "a saved composition that misses a goal earns no tick" {
  expect start("\r1\r1\rs\r{escape}").shows("○ Look To")
}

test "the menu keeps its selection while compositions are rung and saved" {
  var run = start("{right}{down}")
  for name in ["Minimus", "Minimus 2", "Minimus 3"] {
    expect run.status_after("\rPPPs\r").ends_with("Saved as {name}.")
    expect run.screen_after(escape).contains("4 bells have 24 different rows.")
  }

  expect run.screen_after(down.repeat(4)).contains("8 bells have 40,320 different rows.")
}

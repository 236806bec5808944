import system { FakeDisk }
import ./driver { start }
import ./keyboard { down, escape, left, right }

with Fs, Disk, FileInfo, FileControl = FakeDisk.new()

test "the menu describes the challenge that's selected" {
  expect start().shows("• Home in 6 changes")
  expect start(down).shows("• Back rounds 4321")
  expect start("{down}{right}{left}").shows("• Home in 6 changes")
}

test "free ringing can be on any number of bells" {
  expect start("{right}\r").shows("1  2  3  123")
  expect start("{right}{down.repeat(9)}\r").shows("12345678")
}

test "a saved composition that misses a goal earns no tick" {
  expect start("\r1\r1\rs\r{escape}").shows("○ Look To")
}

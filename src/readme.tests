// README.md's examples, typed in the order that it gives them.
import system { FakeDisk }
import ./driver { start }
import ./keyboard { down, escape, right }

with Fs, Disk, FileInfo, FileControl = FakeDisk.new()

test "the README's examples run as shown, from the menu on" {
  var run = start("\r1\r2")
  expect run.chart() == `
        0    1  2  3  123
              \/   │
        1    2/\1  3  213
             │   \/
     next    2  3/\1  231
     swap     1↔ 2↔
    `
  expect run.status_after("\r1\r2\r1\r2\r") == "Solved! Home in 6 changes. Press s to save it."
  expect run.screen_after("s\r{escape}").contains("✓ Look To")

  run.press("{down}\rx\r2\rf{right}{right}\r")
  expect run.status() == "Solved! Home in 8 changes. Press s to save it."
  expect run.chart() == `
        0    1  2  3  4  1234
          ╭   \/    \/
        1 │  2/\1  4/\3  2143
          │  │   \/   │
        2 │  2  4/\1  3  2413
          │  ┄┄┄┄┄┄┄┄┄┄  ×4 in all
        8 ╰  1  2  3  4  1234
    `

  run.press("s\r{escape}{right}{down.repeat(3)}\rBPPPBBPPPPf\rBPPPBBPPPSf\r")
  expect run.shows("Minor")
  expect run.status() == "That's all! Home in 720 changes. Press s to save it."
}

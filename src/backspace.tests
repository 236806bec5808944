// Backspace, which a terminal sends as either of two bytes.
import system { FakeDisk }
import ./driver { free_ringing, screens_after }
import ./keyboard { Input, ScreenKind, backspace, ctrl_h, escape }

with Fs, Disk, FileInfo, FileControl = FakeDisk.new()

test "Backspace clears the swaps first, and then takes back a row" {
  expect free_ringing(4, "1\r1{backspace}").chart() == free_ringing(4, "1\r").chart()
  expect free_ringing(4, "1\r1{backspace}{backspace}").chart() == free_ringing(4).chart()
}

test "Backspace works where it sends Ctrl-H" {
  var run = free_ringing(6)
  run.press("PP{ctrl_h}")
  expect run.shows("12 changes, 12 by hand")
  run.press("r")
  before = run.screen()
  expect run.shows("24 changes, 24 by hand")

  run.press("2{ctrl_h}")
  expect run.rows().last() == "next 156342" and run.screen() == before
  run.press("m{ctrl_h}")
  expect run.shows("x16x16x16,1 ")
  run.press(escape)
  expect run.screen() == before
}

fn with_ctrl_h(bursts: [Text]) -> List<Text> { bursts.map(keys => keys.replace(backspace, ctrl_h)) }

test "Backspace's two bytes do the same on every screen" {
  bursts = [each(ScreenKind.all).keys, backspace, backspace]
  expect screens_after(with_ctrl_h(bursts)) == screens_after(bursts)
}

type FewInputs = List<Input> where it.size <= 15

test "Backspace's two bytes do the same after any keys" (kind: ScreenKind, inputs: FewInputs) {
  bursts = [kind.keys] + inputs.map(input => input.keys) + [backspace]
  expect screens_after(with_ctrl_h(bursts)) == screens_after(bursts)
}

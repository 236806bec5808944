// A fake terminal and machine for the real main. Time is simulated, so waiting takes no time.
import sockets { FakeSignals }
import system { FakeDisk, FakeEnv, FakeLog, FakeStdin, FakeStdout }
import unix { FakeTerminal }
import extra/tui

with Env = FakeEnv { vars: Map.of_pairs([("XDG_DATA_HOME", "/data")]), arguments: [] },
  Fs, Disk, FileInfo, FileControl = FakeDisk.new(),
  Log = FakeLog.new(),
  Signals = FakeSignals.new(),
  Stdin = FakeStdin { input: [], stays_open: true },
  Stdout, Console = FakeStdout.new(),
  Terminal = FakeTerminal.new()

// Sends each of these `gap` after the one before, and returns the screen as it is at the end. Only
// Ctrl-C may end the program.
pub fn last_screen(bursts: [Text], gap: Duration = 1s) -> Text {
  run_as_written()
  for index, keys in bursts + ["\x03"] { Stdin.after(1s + gap * index, keys) }
  expect main() == 130

  (drawn, _) = Stdout.out.cut_bytes("\x1b[?1049l")  // That puts the shell's screen back.
  var pane = tui.Pane.new(80, 24, 0)
  _ = pane.push(drawn)
  pane.frame(0).text()
}

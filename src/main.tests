// These tests run the real main on a fake terminal. Time is simulated, so waiting takes no time.
import sockets { FakeSignals }
import system { FakeDisk, FakeEnv, FakeLog, FakeStdin, FakeStdout }
import unix { FakeTerminal }

with Env = FakeEnv { vars: Map.of_pairs([("XDG_DATA_HOME", "/data")]), arguments: [] },
  Fs, Disk, FileInfo, FileControl = FakeDisk.new(),
  Log = FakeLog.new(),
  Signals = FakeSignals.new(),
  Stdin = FakeStdin { input: [], stays_open: true },
  Stdout, Console = FakeStdout.new(),
  Terminal = FakeTerminal.new()

test "q quits, and the terminal is put back" {
  // If the q were lost, the program would rightly keep running.
  run_as_written()
  Stdin.after(1s, "\r1")
  Stdin.after(2s, "q")
  expect main() == 0 and Terminal.mode is :normal
  expect Stdout.out.contains("213")
}

test "Ctrl-C isn't a success" {
  run_as_written()
  Stdin.after(1s, "\x03")
  expect main() == 130
}

test "the terminal is put back after SIGTERM" {
  run_as_written()  // If the signal were lost, the program would rightly keep running.
  Signals.after(1s, :term)
  _ = main()
  expect Terminal.mode is :normal and Signals.exit_signal == :term
}

test "it says so if there's no terminal" {
  Terminal.attached = false
  expect main() == 1 and Log.lines.any(line => line.contains("can't use the terminal"))
}

test "a book that breaks the rules is named, and left alone" {
  run_as_written()
  book =
    `{"compositions":[{"name":"Bad","bells":4,"steps":[{"swap":[1]},{"swap":[2]},{"swap":[2]}]}]}`
  Fs.files["/data/changes/book.json"] = copy book.bytes
  expect main() == 1 and Fs.files["/data/changes/book.json"] == book
  expect Log.lines.any(line => line.contains(`"Bad" isn't valid. 2134 has been rung already`))
}

test "a book with a step after the bells are home is refused, and left alone" {
  run_as_written()
  book =
    `{"compositions":[{"name":"A","bells":4,"steps":[{"swap":[1]},{"swap":[1]},{"swap":[2]}]}]}`
  Fs.files["/data/changes/book.json"] = copy book.bytes
  expect main() == 1 and Fs.files["/data/changes/book.json"] == book
  ending = `"A" isn't valid. The bells are home, so no row can follow.`
  expect Log.lines.any(line => line.ends_with(ending))
}

test "a file that isn't a book is left alone" {
  run_as_written()
  contents = each("", "shopping list", `{"compositions":[],"from_a_later_version":1}`)
  Fs.files["/data/changes/book.json"] = copy contents.bytes
  expect main() == 1 and Fs.files["/data/changes/book.json"] == contents
  expect Log.lines.any(line => line.contains("can't read"))
}

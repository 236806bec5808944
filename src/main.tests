// How the real main starts and stops, and where it finds the book.
import ./keyboard { down, right }

with main

test "q quits, and the terminal is put back" {
  // If the q were lost, the program would rightly keep running.
  run_as_written()
  Stdin.after(1s, "\r1")
  Stdin.after(2s, "q")
  expect main() == 0 and Terminal.mode is :normal
  expect Stdout.out.contains("213")
}

test "Ctrl-C isn't a success" {
  run_as_written()
  Stdin.after(1s, "\x03")
  expect main() == 130
}

test "the terminal is put back after SIGTERM" {
  run_as_written()  // If the signal were lost, the program would rightly keep running.
  Signals.after(1s, :term)
  _ = main()
  expect Terminal.mode is :normal and Signals.exit_signal == :term
}

test "it says so if there's no terminal" {
  Terminal.attached = false
  expect main() == 1 and Log.lines.any(line => line.contains("can't use the terminal"))
}

test "a book that breaks the rules is named, and left alone" {
  run_as_written()
  book =
    `{"compositions":[{"name":"Bad","bells":4,"steps":[{"swap":[1]},{"swap":[2]},{"swap":[2]}]}]}`
  Fs.files["/data/changes/book.json"] = copy book.bytes
  expect main() == 1 and Fs.files["/data/changes/book.json"] == book
  expect Log.lines.any(line => line.contains(`"Bad" isn't valid. 2134 has been rung already`))
}

test "a book with a step after the bells are home is refused, and left alone" {
  run_as_written()
  Stdin.after(1s, "q")  // So that the test ends even if the book is accepted.
  book =
    `{"compositions":[{"name":"A","bells":4,"steps":[{"swap":[1]},{"swap":[1]},{"swap":[2]}]}]}`
  Fs.files["/data/changes/book.json"] = copy book.bytes
  expect main() == 1 and Fs.files["/data/changes/book.json"] == book
  ending = `"A" isn't valid. The bells are home, so no row can follow.`
  expect Log.lines.any(line => line.ends_with(ending))
}

test "a book with a bad method or lead is named, and left alone" {
  run_as_written()
  Stdin.after(1s, "q")
  (lead, call, reason) = each(
    ("13", "plain", "Lead: The bells between places 1 and 3 don't pair up."),
    ("x", "bob", "This method has no bob."),
    ("x14.14", "plain", "In this lead, row 3 would repeat 2143 from row 1."),
  )

  entry = `"name":"A","bells":4,"method":{"lead":"` + lead + `"},"steps":[{"lead":"` + call + `"}]`
  book = `{"compositions":[{` + entry + "}]}"
  Fs.files["/data/changes/book.json"] = copy book.bytes
  expect main() == 1 and Fs.files["/data/changes/book.json"] == book
  expect Log.lines.any(line => line.ends_with(`"A" isn't valid. ` + reason))
}

test "a book with leads but no method is named, and left alone" {
  run_as_written()
  Stdin.after(1s, "q")
  book = `{"compositions":[{"name":"A","bells":3,"steps":[{"lead":"plain"}]}]}`
  Fs.files["/data/changes/book.json"] = copy book.bytes
  expect main() == 1 and Fs.files["/data/changes/book.json"] == book
  ending = `book.json: "A" isn't valid. It has leads, but no method.`
  expect Log.lines.any(line => line.ends_with(ending))
}

test "a file that isn't a book is left alone" {
  run_as_written()
  contents = each("", "shopping list", `{"compositions":[],"from_a_later_version":1}`)
  Fs.files["/data/changes/book.json"] = copy contents.bytes
  expect main() == 1 and Fs.files["/data/changes/book.json"] == contents
  expect Log.lines.any(line => line.contains("can't read"))
}

const save_minimus = "{right}{down}\rPPPs\r"

test "an unexpanded ~ in XDG_DATA_HOME is passed over, and the book is under HOME" {
  Env.vars = Map.of_pairs([("XDG_DATA_HOME", "~/.local/share"), ("HOME", "/home/ann")])
  expect last_screen([save_minimus]).contains("Saved as Minimus.")
  expect Fs.files.keys() == ["/home/ann/.local/share/changes/book.json"]
}

test "with only relative folders, it says why it can't start" {
  run_as_written()
  Stdin.after(1s, "q")
  Env.vars = Map.of_pairs([("XDG_DATA_HOME", "data"), ("HOME", "home")])
  expect main() == 2 and Fs.files.is_empty()
  expect Log.lines.any(line => line.contains("HOME isn't set to an absolute path"))
}

const unusable: List<Text?> = [none, "", "data", "~/data", "../data", " /data"]

test "the book is under the first variable that's an absolute path, and nowhere else" {
  Env.vars.clear()
  var books = List<Text>()
  for (name, below) in [("XDG_DATA_HOME", ""), ("LOCALAPPDATA", ""), ("HOME", "/.local/share")] {
    value = each(unusable + [some("/{name}")]) else continue
    Env.vars[name] = value
    if value == "/{name}" { books.push("{value}{below}/changes/book.json") }
  }

  if books.first() is some(book) {
    expect last_screen([save_minimus]).contains("Saved as Minimus.")
    expect Fs.files.keys() == [book]
  } else {
    run_as_written()
    Stdin.after(1s, "q")
    expect main() == 2 and Fs.files.is_empty() and Fs.folders.is_empty()
  }
}

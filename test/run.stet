// Types into the built program, PROGRAM, on a terminal of its own, and checks what it draws.
// main lists its stories.
import exec
import io
import net
import settings
import system { Setting }
import tasks
import extra/tui
import ./keys { backspace, clear_field, down, end, escape, home, page_down, page_up, right }
import ./tour { keys_in_sixes }

// Plays the program's output on `screen`, which is a terminal emulator, until that shows `text`.
fn wait_for(terminal: net.Conn, edit screen: tui.Pane, text: Str) {
  while not screen.frame(0).text().contains(text) {
    output = tasks.limit_waits(10s, () => terminal.next()) catch _ { none }
    _ = screen.push(output else panic("it didn't show {text}, but {screen.frame(0).text()}"))
  }
}

// Names a folder inside the one that this script runs in.
fn absolute(variable: Setting, folder: Str) -> exec.EnvVar {
  exec.any_env(variable, "{io.real_path(".")}/{folder}")
}

// Runs the program once. Each step has the keys to type, and the text that they should bring up.
fn play(steps: [(Str, Str)]) { play_in(".", [absolute("XDG_DATA_HOME", "data")], steps) }

fn play_in(folder: Path, variables: [exec.EnvVar], steps: [(Str, Str)]) {
  program = settings.program("PROGRAM") else panic("PROGRAM isn't set")
  options = exec.Start {
    input: :terminal,
    output: :terminal,
    rows: 24,
    columns: 80,
    folder,
    settings: variables,
    input_permit: exec.any_input(),
  }

  :started(child) = exec.start(program, options) else panic("it didn't start")
  terminal = Exec.stream(child, :input) else panic("it has no terminal")
  var screen = tui.Pane.new(80, 24, 0)
  wait_for(terminal, edit screen, "RINGING THE CHANGES")
  for (keys, expected) in steps {
    started = Clock.monotonic()
    terminal.add(keys.bytes)
    wait_for(terminal, edit screen, expected)
    Console.print("{Clock.monotonic() - started}: {expected}")
  }

  terminal.add("q".bytes)

  // Read to the end, since it can't end while the terminal's buffer is full.
  while tasks.limit_waits(10s, () => terminal.next()) is not none {}
  if not exec.wait_for_end(child) is :exited(0) { panic("it didn't end cleanly") }
}

// Returns the swaps that ring every row of these bells and come home, one pair at a time. The last
// bell sweeps to and fro, and the others make one change of their own between sweeps.
fn plain_changes(bells: Int) -> List<Int> {
  if bells == 2 { return [1, 1] }

  var swaps = List<Int>()
  for index, inner in plain_changes(bells - 1) {
    is_sweeping_in = index % 2 == 0
    for step in 1..bells {
      swaps.push(if is_sweeping_in { bells - step } else { step })
    }

    swaps.push(if is_sweeping_in { inner + 1 } else { inner })
  }

  swaps
}

fn swap_step(key: Int) -> Text { "\{\"swap\":[{key}]}" }

// Each lead of this method is one change, which swaps pair 1, 2 or 3.
const short_method = `{"lead":"345678","bob":"145678","single":"125678"}`

fn short_lead_step(key: Int) -> Text {
  call = ["plain", "bob", "single"].get(key - 1) else return swap_step(key)
  "\{\"lead\":\"{call}\"}"
}

// Returns the place notation that swaps just this pair of eight bells.
fn places_for(key: Int) -> Text { "12345678".replace("{key}{key + 1}", "") }

// Returns the steps that ring these swaps, with a fold wherever two of them are rung again at once.
fn folded_steps(keys: [Int], step: fn(Int) -> Text) -> List<Text> {
  var steps = List<Text>(), at = 0
  while at < keys.size {
    if at + 4 <= keys.size and keys[at..at + 2] == keys[at + 2..at + 4] {
      steps.append(keys[at..at + 2].map(step))
      steps.push("\{\"fold\":\{\"from_row\":{at},\"times\":2}}")
      at += 4
    } else {
      steps.push(step(keys[at]))
      at += 1
    }
  }

  steps
}

fn write_book(steps: [Text], copies: Size = 1, method: Str? = none) {
  fields = `"bells":8` + (method.map(text => ",\"method\":{text}") else "")
  entries = List.filled_by(copies, index => {
    name = if index == 0 { "All" } else { "Copy {index}" }
    "\{\"name\":\"{name}\",{fields},\"steps\":[{steps.join(",")}]}"
  })

  io.save("data/changes/book.json", `{"compositions":[` + entries.join(",") + "]}")
}

fn solve_and_start_again() {
  play([
    ("\r1", "213"),
    ("\r2\rf{right}\r", "Solved! Home in 6 changes."),
    ("s\r", "Saved as Look To."),
  ])
  play([("", "✓ Look To")])
}

fn save_and_look_from_elsewhere() {
  variables = [
    exec.EnvVar { name: "XDG_DATA_HOME", value: "~/.local/share" },
    exec.unset("LOCALAPPDATA"),
    absolute("HOME", "home"),
  ]

  io.make_folders("home")
  io.make_folders("first")
  io.make_folders("second")
  play_in("first", variables, [("{right}{down}\rPPPs\r", "Saved as Minimus.")])
  play_in("second", variables, [("{right}{right}", "24 changes of Minimus.")])
  if not io.exists("home/.local/share/changes/book.json") { panic("the book isn't under HOME") }
  if io.list_names("first") + io.list_names("second") != [] { panic("it made a stray file") }
}

// Alt-y mustn't be read as Esc and then y. The swap after it shows that the board is still open.
fn press_alt_y_over_unsaved_rows() {
  play([
    ("\r1\r", "1 change, 1 by hand"),
    ("{escape}y", "1 change, 1 by hand"),
    ("2", "231"),
    ("{backspace}{backspace}", "0 changes"),
  ])
}

fn edit_the_longest_composition() {
  write_book(plain_changes(8).map(swap_step))
  play([
    ("{right}{right}", "40,320 changes of Major."),
    ("\r", "Home in 40,320 changes."),
    (home, "    1    1  2"),
    (backspace.repeat(20), "40,300 changes"),
    ("r".repeat(20), "40,320 changes,"),  // The old status line may not have been drawn over yet.
    ("", "Saved as All."),
    (backspace, "40,319 changes"),
    ("2", "  ✗ row"),  // The two spaces tell the chart's warning from the side panel's.
    ("f", "Rows 0-40319 ×2: On time 2, row 40320 would repeat"),
    (down, "Rows 1-40319"),
    (end, "Rows 40318-40319"),
    (page_up, "Rows 40308-40319"),
    (home, "Rows 0-40319"),
    (page_down, "Rows 10-40319"),
    (escape, "next"),
    ("1\r", "Home in 40,320 changes."),
    ("s\r", "Saved as All 2."),
  ])
}

// Five of these ring every row of seven bells, in Plain Bob.
const peal_part = "SPPPPPBPPPPBPPPPPBPPSPPBPPPPPBPPPPPBPPSBPPSPPSBPPBPSPPSPSPBSSPPSSPSBPSPB"

fn ring_a_peal() {
  play([
    ("{right}{down.repeat(4)}\r", "P 1352746"),
    (peal_part.repeat(5), "Home in 5,040 changes."),
    (backspace, "B home"),
    ("P", "In this lead, row 5040 would repeat"),
    ("f{down}", "Rows 14-5026"),
    (escape, "next"),
    ("m{clear_field}x\r", "Lead: x and - need an even number of bells."),
    ("{clear_field}7.1.7.1.7.1.7,12\rv", " 5025 "),
    ("B", "Home in 5,040 changes."),
    ("s\r", "Saved as Triples."),
    (backspace.repeat(360), " 0 changes"),
    ("r", "14 changes"),
    ("r".repeat(358), "5,026 changes"),
    ("r", "Home in 5,040 changes. Saved as Triples."),
  ])
}

// One lead has all 40,320 rows, so the side panel looks that far ahead for each kind of lead.
fn ring_the_longest_lead() {
  lead = plain_changes(8).map(places_for).join(".")
  method = "\{\"lead\":\"{lead}\",\"bob\":\"18\",\"single\":\"x\"}"
  write_book([`{"lead":"plain"}`], method: method)
  play([
    ("{right}{right}\r", "Home in 40,320 changes."),
    (backspace, "P home"),
    ("r", "40,320 changes,"),
    ("", "Saved as All."),
    (backspace, "P home"),
    ("B", "In this lead, row 40320 would repeat"),
    ("m", "Esc cancel"),
    ("\rP", "Home in 40,320 changes."),
    ("s\r", "Saved as All 2."),
  ])
}

// The start, a save, and s or Esc on a saved composition all read the whole book, and have to do
// that before `wait_for` gives up.
fn add_to_large_book(steps: [Text], copies: Size, length: Str, method: Str? = none) {
  write_book(steps, copies, method)
  play([
    ("\r1\r2\rf{right}\rs\r", "Saved as Look To."),
    (escape, "✓ Look To"),
    ("{right}{right}\r", "Home in {length} changes."),
    ("s", "It's already saved as All."),
  ])
}

fn add_to_large_books() {
  many_folds = folded_steps(keys_in_sixes(), swap_step)
  if many_folds.count(step => step.contains("fold")) < 5000 { panic("it has too few folds") }
  add_to_large_book(many_folds, 5, "40,320")
  add_to_large_book(folded_steps(keys_in_sixes(), short_lead_step), 5, "40,320", short_method)
  add_to_large_book(plain_changes(8).map(swap_step), 5, "40,320")
  add_to_large_book(folded_steps([1, 2, 1, 2, 1, 2], swap_step), 5000, "6")
}

fn main() {
  solve_and_start_again()
  save_and_look_from_elsewhere()
  press_alt_y_over_unsaved_rows()
  edit_the_longest_composition()
  ring_a_peal()
  ring_the_longest_lead()
  add_to_large_books()
}

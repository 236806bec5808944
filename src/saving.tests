// Saving with s, and what the player is told about it.
import system { FakeDisk }
import ./app { App }
import ./board { Board }
import ./book { Book }
import ./challenge { Challenge }
import ./composition { Composition }
import ./driver { Driver, first_saved, free_ringing, on_board, start, start_again }
import ./keyboard { backspace, clear_field, down, escape, method_keys, right, solve_first }
import ./method { MethodText }
import ./storage
import ./words { composed }

with Fs, Disk, FileInfo, FileControl = FakeDisk.new()

fn saved_names() -> List<Text> { storage.load("data").entries.map(entry => copy entry.name) }

test "a saved solution earns its tick, and leaving doesn't ask" {
  expect start("{solve_first}s\r").shows("Saved as Look To.")
  expect start("{solve_first}s{clear_field}Mine\r{escape}").shows("✓ Look To")
  expect saved_names() == ["Look To", "Mine"]
}

test "a saved composition opens as it was, and can be changed and saved beside the first" {
  var run = start("{solve_first}s\r")
  before = run.screen()
  run = start_again()
  expect run.screen_after("{right}{right}").contains("✓ Solves Look To")
  expect run.screen_after("\r") == before
  expect run.screen_after("s").contains("It's already saved as Look To.")
  expect run.screen_after("{backspace}2\rs\r").contains("Saved as Look To 2.")
  expect saved_names() == ["Look To", "Look To 2"]
}

test "saving a composition that misses a goal says so, and leaving doesn't ask" {
  var run = start()
  missed = "Home in 2 changes, but a goal was missed."
  expect run.status_after("\r1\r1\r") == "{missed} Backspace undoes."
  expect run.status_after("s\r") == "{missed} Saved as Look To."
  expect run.screen_after(escape).contains("○ Look To") and run.app.board is none
}

test "only a finished composition with a new name is saved" {
  expect start("\r1\rs").shows("Only a composition that has come home")
  expect start("{solve_first}s{clear_field} \r").shows("Give it a name.")
  expect start("{solve_first}s{escape}").shows("Press s to save it.")
  expect saved_names().is_empty()

  _ = start("{solve_first}s{clear_field} quick fox 1 \r")
  expect start("{solve_first}s{clear_field}quick fox 1\r").shows("That name is taken.")
  expect saved_names() == ["quick fox 1"]
}

test "a save that fails says so, and can be tried again" {
  var run = start()
  Fs.free_bytes = 0
  expect run.screen_after("{solve_first}s\r").contains("Not saved")
  Fs.free_bytes = 1 << 20
  expect run.screen_after("\r").contains("Saved as Look To.")
}

test "a full disk costs neither the saved compositions nor the one on the board" {
  var run = start("\r1\r1\rs{clear_field}Short\r{escape}{solve_first}")
  (book, board) = (run.app.book, run.app.board)
  Fs.free_bytes = each(0, 100)
  expect run.screen_after("s\r").contains("Not saved")
  expect run.screen_after(escape).contains("Press s to save it.")
  expect run.app.board == board and run.app.book == book and storage.load("data") == book

  Fs.free_bytes = 1 << 20
  run.press("s\r")
  expect saved_names() == ["Short", "Look To"]
}

test "a book that was damaged during play isn't overwritten" {
  damaged = each("shopping list", `{"compositions":[{"name":"A","bells":3,"steps":[]}]}`)
  Fs.files["data/book.json"] = copy damaged.bytes
  expect start("{solve_first}s\r").shows("the book is damaged")
  expect Fs.files["data/book.json"] == damaged
}

test "a save that finds the book damaged stays open, and says how" {
  var run = free_ringing(4, "PPP")
  damaged = `{"compositions":[{"name":"A","bells":3,"steps":[{"lead":"plain"}]}]}`
  Fs.files["data/book.json"] = copy damaged.bytes
  run.press("s\r")
  expect run.shows_all([
    "Save as",
    `Not saved, as the book is damaged: "A" isn't`,
    "valid. It has leads, but no method.",
  ])

  expect Fs.files["data/book.json"] == damaged
}

test "a composition whose book was deleted is unsaved, and can be saved again" {
  var run = start("{solve_first}s\r")
  expect run.status_after("s") == "It's already saved as Look To."

  _ = Fs.files.swap_remove("data/book.json")
  expect run.screen_after("q").contains("Leave these rows?") and not run.app.has_quit
  expect run.status_after("n") == "Solved! Home in 6 changes. Press s to save it."
  expect run.status_after("s\r") == "Solved! Home in 6 changes. Saved as Look To."
  expect saved_names() == ["Look To"]
  expect not run.screen_after("q").contains("Leave these rows?") and run.app.has_quit
}

test "a composition whose book was replaced or damaged is unsaved" {
  var run = start("{solve_first}s\r"), other = Book.new()
  other.add("Look To", Frozen.of(composed(3, "2 1 2 1 2 1")))
  Fs.files["data/book.json"] = other.encode().into_bytes()
  expect run.screen_after(escape).contains("Leave these rows?")
  expect run.screen_after("ns{clear_field}Look To\r").contains("That name is taken.")

  run.press("{clear_field}Mine\r")
  other.add("Mine", Frozen.of(composed(3, "1 2 1 2 1 2")))
  expect storage.load("data") == other

  Fs.files["data/book.json"] = copy "\{".bytes
  expect run.screen_after("q").contains("Leave these rows?") and not run.app.has_quit
  expect Fs.files["data/book.json"] == "\{"
}

test "a composition that's opened from the menu is looked for in the file too" {
  var run = start("{solve_first}s\r{escape}{solve_first}s\r{escape}{right}{right}{down}")
  var shorter = Book.new()
  shorter.add("Short", Frozen.of(composed(3, "1 1")))
  Fs.files["data/book.json"] = shorter.encode().into_bytes()
  expect run.status_after("\r").ends_with("Saved as Look To 2.")
  expect run.screen_after(escape).contains("Leave these rows?")
  expect run.screen_after("y").contains("2 changes of Singles.")
}

test "Grandsire is saved with its leads and its method, and undoes as before" {
  var run = free_ringing(5)
  run.press(method_keys("3,1.5.1.5.1", "3.1", "3.123") + "PBPBPS")
  expect run.rows()[1..7]
    == ["10 12534", "20 13425", "30 13542", "40 14235", "50 14523", "60 13245"]
  expect run.status_after("f\r").contains("Home in 120 changes.")

  run.press("s{clear_field}Doubles\r")
  before = run.screen()
  run.press("q")
  expect run.app.has_quit

  run = first_saved()
  expect run.screen() == before
  run.press(backspace)
  expect run.shows("60 changes")
  run.press(backspace)
  expect run.shows("50 changes") and run.last_row() == "50 14523"
  run.press("m")
  expect run.shows_all(["Lead    3,1.5.1.5.1 ", "Bob     3.1 ", "Single  3.123 "])
  run.press("{escape}S")
  expect run.last_row() == "60 13245"
}

// The rest save and leave a finished composition while something else changes the book's file, and
// compare what the player is told with what the file has.

const path = "data/book.json"

// Each of these differs from another only in its bells, rows, blocks, leads or method.
table Piece     | stage: Int | words: Str     | method: MethodText? {
  short         | 3          | "1 1"          | none
  short_on_four | 4          | "1 1"          | none
  six           | 3          | "1 2 1 2 1 2"  | none
  six_backwards | 3          | "2 1 2 1 2 1"  | none
  six_folded    | 3          | "1 2 0x3"      | none
  six_in_leads  | 3          | "P P P"        | none
  six_one_lead  | 3          | "P 1 2 1 2"    | none
  six_with_bob  | 3          | "P P P"        | MethodText { lead: "3.1", bob: "1" }
  six_bobbed    | 3          | "P P B"        | MethodText { lead: "3.1", bob: "1" }
  six_retyped   | 3          | "P P P"        | MethodText { lead: "3 1" }
  hunt          | 4          | "13 2 0x4"     | none
  hunt_nested   | 4          | "13 2 0x2 0x2" | none
}

fn Piece.composition(self) -> Frozen<Composition> { Frozen.of(composed(@stage, @words, @method)) }

table Title | text: Str {
  upper     | "Mine"
  lower     | "mine"
}

data Item { title: Title, piece: Piece }
type Condition = sound | deleted | cut_short | with_bad_entry | denied
type Verdict = free_ringing | solved | missed

// `items` is what the file has, or would have if it were sound.
data Desk {
  run: Driver,
  piece: Piece,
  verdict: Verdict,
  saved_as: Title? = none,
  items: List<Item> = [],
  condition: Condition = :deleted,
}

fn Desk.new(piece: Piece, verdict: Verdict = :free_ringing) -> Desk {
  var board = Board.of(piece.composition())
  if verdict != :free_ringing {
    length = board.composition().touch.length() + if verdict == :missed { 1 } else { 0 }
    board.challenge = Challenge {
      title: "T",
      stage: piece.stage,
      brief: "",
      goals: [:length(length)],
    }
  }

  Desk { run: on_board(board), piece, verdict }
}

fn Desk.expected_status(self) -> Text {
  home = "Home in {@piece.composition().touch.length()} changes"
  saved = @saved_as.map(title => "Saved as {title.text}.")
  match @verdict {
    :free_ringing => "That's all! {home}. {saved else "Press s to save it."}"
    :solved => "Solved! {home}. {saved else "Press s to save it."}"
    :missed => "{home}, but a goal was missed. {saved else "Backspace undoes."}"
  }
}

fn Desk.text(self) -> Text {
  var book = Book.new()
  for item in @items { book.add(item.title.text, item.piece.composition()) }
  book.encode()
}

fn Desk.is_readable(self) -> Bool { @condition is :sound | :deleted }

fn Desk.has_title(self, title: Title) -> Bool { @items.any(item => item.title == title) }

fn Desk.replace_file(edit self, items: [Item], condition: Condition) {
  (@items, @condition) = ([], condition)
  Fs.denied = if condition == :denied { [path] } else { [] }
  if condition == :deleted {
    _ = Fs.files.swap_remove(path)
    return
  }

  for item in items {
    if not @has_title(item.title) { @items.push(item) }
  }

  whole = @text()
  unfinished = `]},{"name":"Bad","bells":3,"steps":[]}]}`
  text: Text = match condition {
    :cut_short => whole[..whole.size - 2]
    :with_bad_entry => whole.trim_suffix("]}]}\n") + unfinished
    else => whole
  }

  Fs.files[path] = text.into_bytes()
}

// Presses s, Esc or q, and returns the screen. Each of them should look at the file, and no more.
fn Desk.press(edit self, key: Str) -> Text {
  if @saved_as is some(title)
      and not (@is_readable() and @items.has(Item { title, piece: @piece })) {
    @saved_as = none
  }

  files = copy Fs.files
  screen = @run.screen_after(key)
  expect Fs.files == files
  screen
}

fn Desk.leave(edit self, key: Str) {
  board = @run.app.board
  is_asked = @press(key).contains("Leave these rows?")
  has_left = @run.app.has_quit or @run.app.board is none
  expect is_asked == (@saved_as is none) and has_left == not is_asked

  if has_left {
    @run = Driver.new(App { ..@run.app, board, has_quit: false })
  } else {
    @run.press("n")
  }
}

fn Desk.save(edit self, title: Title) {
  screen = @press("s")
  expect screen.contains("Save as") == (@saved_as is none)
  if @saved_as is some(saved) {
    expect screen.contains("It's already saved as {saved.text}.")
    @run.press("v")  // Any key clears that.
    return
  }

  files = copy Fs.files
  answer = @run.screen_after("{clear_field}{title.text}\r")
  if @is_readable() and not @has_title(title) {
    @items.push(Item { title, piece: @piece })
    (@saved_as, @condition) = (title, :sound)
    expect Fs.files[path] == @text()
  } else {
    expect answer.contains(if @is_readable() { "That name is taken." } else { "Not saved" })
    expect Fs.files == files
    @run.press(escape)
  }
}

// Takes back up to this many steps, and puts them back. That doesn't change the file.
fn Desk.undo_and_put_back(edit self, steps: Steps) {
  files = copy Fs.files
  @run.press(backspace.repeat(steps))
  expect @run.app.board?.saved_as() is none
  @run.press("r".repeat(steps) + "v")  // The v clears any complaint about a spare r.
  expect Fs.files == files
}

type Steps = Int where 1 <= it <= 7
type Items = List<Item> where it.size <= 2

type Action =
  | save(Title)
  | to_menu
  | quit
  | undo_and_put_back(Steps)
  | replace_file(Items, Condition)
  | spoil_file(Condition)

type Actions = List<Action> where it.size <= 12

fn Desk.act(edit self, actions: [Action]) {
  for action in actions {
    match action {
      :save(title) => @save(title)
      :to_menu => @leave(escape)
      :quit => @leave("q")
      :undo_and_put_back(steps) => @undo_and_put_back(steps)
      :replace_file(items, condition) => @replace_file(items, condition)
      :spoil_file(condition) => @replace_file(@items, condition)
    }

    expect @run.status() == @expected_status()
    expect @run.app.board?.composition() == @piece.composition()
  }
}

const keys_that_look: List<Action> = [:save(:lower), :to_menu, :quit]

test "it counts as saved only under the same name, with the same rows, blocks, leads and method" {
  var desk = Desk.new(each(Piece.all))
  in_file = Item { title: each(Title.all), piece: each(Piece.all) }
  desk.act([:save(:upper), :replace_file([in_file], :sound), each(keys_that_look)])
}

test "it counts as saved only if the whole file can be read" {
  var desk = Desk.new(:six, each(Verdict.all))
  desk.act([:save(:upper), :spoil_file(each(Condition.all)), each(keys_that_look)])
}

test "putting a composition back doesn't make it saved if the file has lost it" {
  var desk = Desk.new(:six_folded, each(Verdict.all))
  again: Action = :undo_and_put_back(each(1, 3))
  desk.act([:save(:upper), again, :spoil_file(each(Condition.all)), again, :quit, again, :quit])
}

test "the player is told the truth, whatever happens to the file" (
  piece: Piece,
  verdict: Verdict,
  actions: Actions,
) {
  var desk = Desk.new(piece, verdict)
  desk.act([Action.save(:upper)] + actions)
}

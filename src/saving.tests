// Saves and leaves a finished composition while something else changes the book's file, and
// compares what the player is told with what the file has.
import system { FakeDisk }
import ./app { App }
import ./board { Board }
import ./book { Book }
import ./challenge { Challenge }
import ./composition { Composition }
import ./driver { Driver, on_board }
import ./keyboard { backspace, clear_field, escape }
import ./method { MethodText }
import ./words { composed }

with Fs, Disk, FileInfo, FileControl = FakeDisk.new()

const path = "data/book.json"

// Each of these differs from another only in its bells, rows, blocks, leads or method.
table Piece     | stage: Int | words: Str     | method: MethodText? {
  short         | 3          | "1 1"          | none
  short_on_four | 4          | "1 1"          | none
  six           | 3          | "1 2 1 2 1 2"  | none
  six_backwards | 3          | "2 1 2 1 2 1"  | none
  six_folded    | 3          | "1 2 0x3"      | none
  six_in_leads  | 3          | "P P P"        | none
  six_one_lead  | 3          | "P 1 2 1 2"    | none
  six_with_bob  | 3          | "P P P"        | MethodText { lead: "3.1", bob: "1" }
  six_bobbed    | 3          | "P P B"        | MethodText { lead: "3.1", bob: "1" }
  six_retyped   | 3          | "P P P"        | MethodText { lead: "3 1" }
  hunt          | 4          | "13 2 0x4"     | none
  hunt_nested   | 4          | "13 2 0x2 0x2" | none
}

fn Piece.composition(self) -> Frozen<Composition> { Frozen.of(composed(@stage, @words, @method)) }

table Title | text: Str {
  upper     | "Mine"
  lower     | "mine"
}

data Item { title: Title, piece: Piece }
type Condition = sound | deleted | cut_short | with_bad_entry | denied
type Verdict = free_ringing | solved | missed

// `items` is what the file has, or would have if it were sound.
data Desk {
  run: Driver,
  piece: Piece,
  verdict: Verdict,
  saved_as: Title? = none,
  items: List<Item> = [],
  condition: Condition = :deleted,
}

fn Desk.new(piece: Piece, verdict: Verdict = :free_ringing) -> Desk {
  var board = Board.of(piece.composition())
  if verdict != :free_ringing {
    length = board.composition.touch.length() + if verdict == :missed { 1 } else { 0 }
    board.challenge = Challenge {
      title: "T",
      stage: piece.stage,
      brief: "",
      goals: [:length(length)],
    }
  }

  Desk { run: on_board(board), piece, verdict }
}

fn Desk.expected_status(self) -> Text {
  home = "Home in {@piece.composition().touch.length()} changes"
  saved = @saved_as.map(title => "Saved as {title.text}.")
  match @verdict {
    :free_ringing => "That's all! {home}. {saved else "Press s to save it."}"
    :solved => "Solved! {home}. {saved else "Press s to save it."}"
    :missed => "{home}, but a goal was missed. {saved else "Backspace undoes."}"
  }
}

fn Desk.text(self) -> Text {
  var book = Book.new()
  for item in @items { book.add(item.title.text, item.piece.composition()) }
  book.encode()
}

fn Desk.is_readable(self) -> Bool { @condition is :sound | :deleted }

fn Desk.has_title(self, title: Title) -> Bool { @items.any(item => item.title == title) }

fn Desk.replace_file(edit self, items: [Item], condition: Condition) {
  (@items, @condition) = ([], condition)
  Fs.denied = if condition == :denied { [path] } else { [] }
  if condition == :deleted {
    _ = Fs.files.swap_remove(path)
    return
  }

  for item in items {
    if not @has_title(item.title) { @items.push(item) }
  }

  whole = @text()
  unfinished = `]},{"name":"Bad","bells":3,"steps":[]}]}`
  text: Text = match condition {
    :cut_short => whole[..whole.size - 2]
    :with_bad_entry => whole.trim_suffix("]}]}\n") + unfinished
    else => whole
  }

  Fs.files[path] = text.into_bytes()
}

// Presses s, Esc or q, and returns the screen. Each of them should look at the file, and no more.
fn Desk.press(edit self, key: Str) -> Text {
  if @saved_as is some(title)
      and not (@is_readable() and @items.has(Item { title, piece: @piece })) {
    @saved_as = none
  }

  files = copy Fs.files
  screen = @run.screen_after(key)
  expect Fs.files == files
  screen
}

fn Desk.leave(edit self, key: Str) {
  board = @run.app.board
  is_asked = @press(key).contains("Leave these rows?")
  has_left = @run.app.has_quit or @run.app.board is none
  expect is_asked == (@saved_as is none) and has_left == not is_asked

  if has_left {
    @run = Driver.new(App { ..@run.app, board, has_quit: false })
  } else {
    @run.press("n")
  }
}

fn Desk.save(edit self, title: Title) {
  screen = @press("s")
  expect screen.contains("Save as") == (@saved_as is none)
  if @saved_as is some(saved) {
    expect screen.contains("It's already saved as {saved.text}.")
    @run.press("v")  // Any key clears that.
    return
  }

  files = copy Fs.files
  answer = @run.screen_after("{clear_field}{title.text}\r")
  if @is_readable() and not @has_title(title) {
    @items.push(Item { title, piece: @piece })
    (@saved_as, @condition) = (title, :sound)
    expect Fs.files[path] == @text()
  } else {
    expect answer.contains(if @is_readable() { "That name is taken." } else { "Not saved" })
    expect Fs.files == files
    @run.press(escape)
  }
}

// Takes back up to this many steps, and puts them back. That doesn't change the file.
fn Desk.undo_and_put_back(edit self, steps: Steps) {
  files = copy Fs.files
  @run.press(backspace.repeat(steps))
  expect @run.app.board?.saved_as is none
  @run.press("r".repeat(steps) + "v")  // The v clears any complaint about a spare r.
  expect Fs.files == files
}

type Steps = Int where 1 <= it <= 7
type Items = List<Item> where it.size <= 2

type Action =
  | save(Title)
  | to_menu
  | quit
  | undo_and_put_back(Steps)
  | replace_file(Items, Condition)
  | spoil_file(Condition)

type Actions = List<Action> where it.size <= 12

fn Desk.act(edit self, actions: [Action]) {
  for action in actions {
    match action {
      :save(title) => @save(title)
      :to_menu => @leave(escape)
      :quit => @leave("q")
      :undo_and_put_back(steps) => @undo_and_put_back(steps)
      :replace_file(items, condition) => @replace_file(items, condition)
      :spoil_file(condition) => @replace_file(@items, condition)
    }

    expect @run.status() == @expected_status()
    expect @run.app.board?.composition == @piece.composition()
  }
}

const keys_that_look: List<Action> = [:save(:lower), :to_menu, :quit]

test "it counts as saved only under the same name, with the same rows, blocks, leads and method" {
  var desk = Desk.new(each(Piece.all))
  in_file = Item { title: each(Title.all), piece: each(Piece.all) }
  desk.act([:save(:upper), :replace_file([in_file], :sound), each(keys_that_look)])
}

test "it counts as saved only if the whole file can be read" {
  var desk = Desk.new(:six, each(Verdict.all))
  desk.act([:save(:upper), :spoil_file(each(Condition.all)), each(keys_that_look)])
}

test "putting a composition back doesn't make it saved if the file has lost it" {
  var desk = Desk.new(:six_folded, each(Verdict.all))
  again: Action = :undo_and_put_back(each(1, 3))
  desk.act([:save(:upper), again, :spoil_file(each(Condition.all)), again, :quit, again, :quit])
}

test "the player is told the truth, whatever happens to the file" (
  piece: Piece,
  verdict: Verdict,
  actions: Actions,
) {
  var desk = Desk.new(piece, verdict)
  desk.act([Action.save(:upper)] + actions)
}

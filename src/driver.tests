// Runs the whole interface with no terminal, for tests to type keys and read the screen.
import system { FakeDisk }
import extra/term_ui as ui
import extra/tui { Frame }
import ./app { App }
import ./board { Board }
import ./chart { down_left, down_right }
import ./keyboard { down, right }
import ./storage
import ./view

with Fs, Disk, FileInfo, FileControl = FakeDisk.new()

const usual_size = (80, 24)

// The program, and what it last showed.
pub data Driver { app: App, session: ui.Session, frame: Frame }

pub fn Driver.new(app: App, size: (Int, Int) = usual_size) -> Driver {
  var driver = Driver { app, session: ui.Session.new(size), frame: Frame.new(size) }
  driver.draw()
  driver
}

// Starts at the menu with an empty book, whatever the disk has, and presses these keys.
pub fn start(keys: Str = "") -> Driver { Driver.new(App { folder: "data" }).after(keys) }

// Starts at the menu with the book that's on the disk.
pub fn start_again(keys: Str = "") -> Driver {
  Driver.new(App { folder: "data", book: storage.load("data") }).after(keys)
}

pub fn first_saved() -> Driver { start_again("{right}{right}\r") }

pub fn free_ringing(bells: Int, keys: Str = "") -> Driver {
  start("{right}{down.repeat(bells - 3)}\r{keys}")
}

pub fn on_board(board: Board, size: (Int, Int) = usual_size) -> Driver {
  Driver.new(App { folder: "data", board }, size)
}

// Starts with no book, sends these with a wait after each, and returns the screen after each.
pub fn screens_after(bursts: [Text]) -> List<Text> {
  Fs.files.clear()
  var run = start()
  bursts.map(bytes => {
    run.send_burst(bytes)
    run.screen()
  })
}

fn Driver.draw(edit self) {
  edit app = @app
  @frame = @session.render((edit provider) => with ui.View = edit provider { view.show(edit app) })
}

// Presses these keys one at a time, so an Esc before a letter is a key of its own.
pub fn Driver.press(edit self, keys: Str) {
  @session.send_keys(keys, uses_alt: false)
  @draw()
}

// Sends bytes that arrive together, so an Esc before a letter means Alt with that letter.
pub fn Driver.send_burst(edit self, bytes: Str) {
  @session.send_keys(bytes)
  @draw()
}

pub fn Driver.resize(edit self, size: (Int, Int)) {
  @session.resize(size)
  @draw()
}

fn Driver.after(take self, keys: Str) -> Driver {
  @press(keys)
  self
}

pub fn Driver.screen_after(edit self, keys: Str) -> Text {
  @press(keys)
  @screen()
}

pub fn Driver.status_after(edit self, keys: Str) -> Text {
  @press(keys)
  @status()
}

pub fn Driver.screen(self) -> Text { @frame.text() }

pub fn Driver.shows(self, part: Str) -> Bool { @screen().contains(part) }

pub fn Driver.shows_all(self, parts: [Str]) -> Bool { parts.all(part => @shows(part)) }

// Returns every line, even a blank one at the bottom.
pub fn Driver.lines(self) -> List<Text> { @screen().split('\n').map(line => copy line) }

// Returns the line below a board's panels.
pub fn Driver.status(self) -> Text { copy @lines()[@frame.rows - 2].trim() }

// Returns what's between these two columns on each line inside the panels.
fn Driver.columns(self, first: Size, after: Size) -> List<Text> {
  @lines()[1..@frame.rows - 3].map(line => {
    line.char_list()[first..after].map(char => "{char}").join("")
  })
}

// Returns the left of the chart, without its blank lines, and with plain slashes.
pub fn Driver.chart(self) -> Text {
  @columns(1, 41)
    .filter(line => not line.is_blank())
    .map(line => copy line.trim_end())
    .join("\n")
    .replace(down_right, `\`)
    .replace(down_left, "/")
}

// Returns the chart's rows, such as "12 135264", and then the one that Enter would ring.
pub fn Driver.rows(self) -> List<Text> {
  bells = @app.board?.stage() else panic("no board is open")
  @columns(1, 10 + 3 * bells).filter_map(line => {
    label = line.first_bytes(5).trim()
    if label != "next" and label.to_int() is none { return none }
    digits = line[5..].char_list().filter(char => char.is_digit()).map(char => "{char}")
    "{label} {digits.join("")}"
  })
}

pub fn Driver.last_row(self) -> Text {
  @rows().last_where(row => not row.starts_with("next")) else panic("no row is in view")
}

pub fn Driver.calling(self) -> Text {
  lines = @columns(52, 78).map(line => copy line.trim())
  lines[(lines.find("Calling") else return "") + 1..].join("")
}

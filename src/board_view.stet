// The screen on which rows are rung, and its keys.
import extra/term_ui as ui
import extra/tui { Key, Style }
import ./board { Board }
import ./chart
import ./composition { Composition }
import ./goal { Progress }
import ./messages { explain_fold }
import ./method { Call }
import ./ribbon
import ./row { Row, max_bells }
import ./styles { bad, good, muted }

const side_columns = 30
const too_narrow = "Enlarge the window to 80 by 24."

// In a fold, Page Up and Page Down do as much as this many presses of ↑ or ↓.
const starts_per_page = 10

pub fn show(edit board: Board) {
  // A complaint is about one key, so it lasts until the next.
  ui.intercept_keys(_ => {
    board.complaint.clear()
    false
  })

  var fits_every_bell = false
  ui.row(height: :fill, () => {
    ui.panel(copy board.title, width: :fill, border_style: muted, () => {
      ui.with_size((columns, lines) => {
        fits_every_bell = chart.fits_every_bell(board, columns, lines)
        ui.canvas((edit frame) => chart.draw(edit frame, board))
        if board.folding is none { scrolling_keys(edit board, lines) }
      })
    })

    side_panel(board)
  })

  (message, style) = status(board)
  ui.label(message, style: style)
  ui.label(key_hints(board), style: muted)
  if not fits_every_bell {
    // This covers the key hints, or the panels in a window so short that they push the hints off.
    ui.overlay(:bottom_left, width: :fill, () => ui.label(too_narrow, style: bad))
  }

  if ui.is_pressed(:char('v')) { board.shows_every_row = not board.shows_every_row }
  if ui.is_pressed(:char('b')) { board.follow_next_bell() }
  if board.folding is none { ringing_keys(edit board) } else { folding_keys(edit board) }
}

table progress_mark(progress: Progress) -> Str {
  :open   => "○"
  :met    => "✓"
  :missed => "✗"
}

table progress_style(progress: Progress) -> Style {
  :open   => Style {}
  :met    => good
  :missed => bad
}

fn side_panel(board: Board) {
  composition = board.shown()
  title = if board.challenge is none { "Free ringing" } else { "Challenge" }
  ui.panel(title, width: :fixed(side_columns), gap: 1, padding: (1, 0), border_style: muted, () => {
    if board.challenge is some(challenge) {
      ui.text(challenge.brief)
      ui.column(
        () => for goal in challenge.goals {
          progress = goal.progress(composition.value)
          ui.label(
            "{progress_mark(progress)} {goal.description()}",
            style: progress_style(progress),
          )
        }
      )
    }

    by_hand = composition.changes_by_hand().with_commas()
    ui.text("{changes(composition.touch.length())}, {by_hand} by hand")
    ui.canvas(height: :fixed(ribbon.lines_for(board.stage())), (edit frame) => {
      ribbon.draw(edit frame, composition.touch.rows, board.followed)
    })

    if board.challenge is none {
      if not composition.touch.is_home() { next_leads(composition.value) }
      if composition.has_leads() { calling(composition.calling()) }
    }
  })
}

fn next_leads(composition: Composition) {
  ui.column(() => {
    ui.label("Next lead (m for method)", style: muted)
    for call in Call.all.filter(call => composition.method.has(call)) {
      (end, style) = lead_end(composition, call)
      ui.label("{call.letter} {end}", style: style)
    }
  })
}

fn lead_end(composition: Composition, call: Call) -> (Text, Style) {
  row = composition.next_lead_end(call) catch reason {
    :bad_change(:repeat(repeat)) = reason else panic("only a repeat can refuse this lead")
    return ("✗ row {repeat.earlier}", bad)
  }

  if row == Row.rounds(row.stage()) { ("home", good) } else { (row.digits(), Style {}) }
}

// Fills the rest of the panel, and shows only the end of a calling that doesn't fit.
fn calling(letters: Str) {
  ui.column(height: :fill, () => {
    ui.label("Calling", style: muted)
    ui.canvas((edit frame) => {
      room = frame.columns * frame.rows
      if room == 0 { return }

      shown: Text = if letters.size <= room { letters } else { "…{letters.last_bytes(room - 1)}" }
      for at, char in shown.char_list() {
        frame.put(at % frame.columns, at / frame.columns, "{char}", Style {})
      }
    })
  })
}

fn changes(count: Size) -> Text { count.with_noun("change", "changes") }

fn home_status(board: Board) -> (Text, Style) {
  home = "Home in {changes(board.composition().touch.length())}"
  saved = board.saved_as().map(name => "Saved as {name}.")
  saving = saved else "Press s to save it."
  challenge = board.challenge else return ("That's all! {home}. {saving}", good)
  if challenge.is_solved_by(board.composition().value) { return ("Solved! {home}. {saving}", good) }
  ("{home}, but a goal was missed. {saved else "Backspace undoes."}", bad)
}

fn status(board: Board) -> (Text, Style) {
  if not board.complaint.is_empty() { return (board.complaint, bad) }

  touch = board.composition().touch
  if board.folding is some(folding) {
    passage = "Rows {folding.start}-{touch.length()} ×{folding.times}:"
    return match folding.outcome {
      :folded(folded) => {
        ending = if folded.touch.is_home() { "and home" } else { "but not home" }
        ("{passage} no row repeats, {ending} at row {folded.touch.length()}.", good)
      }
      :refused(reason) => ("{passage} {explain_fold(reason)}", bad)
    }
  }

  if touch.is_home() { return home_status(board) }
  if touch.is_stuck() {
    return ("Every row from here has been rung. Backspace undoes.", bad)
  }

  ("", Style {})
}

fn key_hints(board: Board) -> Text {
  if board.folding is not none {
    return "↑↓ first row  ←→ times  Enter fold  Esc cancel  PgUp PgDn Home End jump"
  }

  if board.is_home() {
    return "s save  v unfold  b follow  ↑↓ scroll  Bksp undo  ? help  Esc menu"
  }

  "1-{board.stage() - 1} swap  x all  Enter ring  Bksp undo  f fold  b follow  ? help  Esc menu"
}

fn scrolling_keys(edit board: Board, lines: Size) {
  page = chart.rows_in_view(board, lines)
  furthest = chart.max_scroll(board, lines)
  steps: List<(Key, Int)> = [
    (:up, 1),
    (:down, -1),
    (:page_up, page),
    (:page_down, -page),
    (:home, furthest),
    (:end, -furthest),
  ]

  for (key, rows) in steps {
    if ui.is_pressed(key) {
      board.scrolled_back = (min(board.scrolled_back, furthest) + rows).clamp(0, furthest)
    }
  }
}

fn folding_keys(edit board: Board) {
  composition = copy board.composition()
  if edit board.folding is some(folding) {
    if ui.is_pressed(:up) { folding.move_start(composition.value, -1) }
    if ui.is_pressed(:down) { folding.move_start(composition.value, 1) }
    if ui.is_pressed(:page_up) { folding.move_start(composition.value, -starts_per_page) }
    if ui.is_pressed(:page_down) { folding.move_start(composition.value, starts_per_page) }
    if ui.is_pressed(:home) { folding.move_to_first_start(composition.value) }
    if ui.is_pressed(:end) { folding.move_to_last_start(composition.value) }
    if ui.is_pressed(:left) { folding.repeat_less(composition.value) }
    if ui.is_pressed(:right) { folding.repeat_more(composition.value) }
  }

  if ui.is_pressed(:enter) { board.finish_fold() }
  if ui.is_pressed(:escape) { board.folding = none }
}

fn ringing_keys(edit board: Board) {
  for gap in 0..max_bells - 1 {
    if ui.is_pressed(:char(Char(u8('1' + gap)))) { board.toggle(gap) }
  }

  for call in Call.all {
    if ui.is_pressed(:char(call.letter)) { board.ring_lead(call) }
  }

  if ui.is_pressed(:left) { board.move_cursor(-1) }
  if ui.is_pressed(:right) { board.move_cursor(1) }
  if ui.is_pressed(:char(' ')) { board.toggle(board.cursor) }
  if ui.is_pressed(:char('x')) { board.swap_all() }
  if ui.is_pressed(:enter) { board.ring() }
  if is_backspace_pressed() { board.undo() }
  if ui.is_pressed(:char('r')) { board.put_back() }
  if ui.is_pressed(:char('f')) { board.begin_fold() }
}

// Some terminals send Backspace as Ctrl-H.
fn is_backspace_pressed() -> Bool {
  ui.is_pressed(:backspace) or ui.is_pressed(:char('h'), mods: :ctrl)
}

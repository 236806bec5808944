// What each key does on a board. ? and q work on every screen, so they're in view.stet.
import extra/term_ui as ui
import ./app { App }
import ./board { Board }
import ./chart
import ./method { Call }
import ./row { max_bells }

// In a fold, Page Up and Page Down do as much as this many presses of ↑ or ↓.
const starts_per_page = 10

pub fn handle(edit app: App) {
  edit board = app.board else return

  // A complaint is about one key, so it lasts until the next.
  ui.intercept_keys(_ => {
    board.complaint.clear()
    false
  })

  if ui.is_pressed(:char('v')) { board.shows_every_row = not board.shows_every_row }
  if ui.is_pressed(:char('b')) { board.follow_next_bell() }
  if board.folding is not none { return folding_keys(edit board) }

  ringing_keys(edit board)
  if ui.is_pressed(:escape) { app.request_exit(:to_menu) }
  if ui.is_pressed(:char('s')) { app.begin_save() }
  if ui.is_pressed(:char('m')) { app.begin_method() }
}

fn ringing_keys(edit board: Board) {
  for gap in 0..max_bells - 1 {
    if ui.is_pressed(:char(Char(u8('1' + gap)))) { board.toggle(gap) }
  }

  for call in Call.all {
    if ui.is_pressed(:char(call.letter)) { board.ring_lead(call) }
  }

  if ui.is_pressed(:left) { board.move_cursor(-1) }
  if ui.is_pressed(:right) { board.move_cursor(1) }
  if ui.is_pressed(:char(' ')) { board.toggle(board.cursor) }
  if ui.is_pressed(:char('x')) { board.swap_all() }
  if ui.is_pressed(:enter) { board.ring() }
  if is_backspace_pressed() { board.undo() }
  if ui.is_pressed(:char('r')) { board.put_back() }
  if ui.is_pressed(:char('f')) { board.begin_fold() }
}

// Some terminals send Backspace as Ctrl-H.
fn is_backspace_pressed() -> Bool {
  ui.is_pressed(:backspace) or ui.is_pressed(:char('h'), mods: :ctrl)
}

fn folding_keys(edit board: Board) {
  composition = copy board.composition()
  if edit board.folding is some(folding) {
    if ui.is_pressed(:up) { folding.move_start(composition.value, -1) }
    if ui.is_pressed(:down) { folding.move_start(composition.value, 1) }
    if ui.is_pressed(:page_up) { folding.move_start(composition.value, -starts_per_page) }
    if ui.is_pressed(:page_down) { folding.move_start(composition.value, starts_per_page) }
    if ui.is_pressed(:home) { folding.move_to_first_start(composition.value) }
    if ui.is_pressed(:end) { folding.move_to_last_start(composition.value) }
    if ui.is_pressed(:left) { folding.repeat_less(composition.value) }
    if ui.is_pressed(:right) { folding.repeat_more(composition.value) }
  }

  if ui.is_pressed(:enter) { board.finish_fold() }
  if ui.is_pressed(:escape) { board.folding = none }
}

// The chart's panel calls this, since only it knows how many lines the chart has.
pub fn scrolling_keys(edit board: Board, lines: Size) {
  if board.folding is not none { return }

  page = chart.rows_in_view(board, lines)
  if ui.is_pressed(:up) { scroll_back(edit board, lines, 1) }
  if ui.is_pressed(:down) { scroll_back(edit board, lines, -1) }
  if ui.is_pressed(:page_up) { scroll_back(edit board, lines, page) }
  if ui.is_pressed(:page_down) { scroll_back(edit board, lines, -page) }
  if ui.is_pressed(:home) { board.scrolled_back = chart.max_scroll(board, lines) }
  if ui.is_pressed(:end) { board.scrolled_back = 0 }
}

fn scroll_back(edit board: Board, lines: Size, rows: Int) {
  furthest = chart.max_scroll(board, lines)
  board.scrolled_back = (min(board.scrolled_back, furthest) + rows).clamp(0, furthest)
}

// The screen on which rows are rung, and its keys.
import extra/term_ui as ui
import extra/tui { Key, Style }
import ./board { Board }
import ./chart
import ./row { max_bells }

pub fn show(edit board: Board) {
  ui.panel("Ringing the Changes", height: :fill, () => {
    ui.canvas((edit frame) => chart.draw(edit frame, board))
  })

  status_line(board)
  ui.label("1-{board.stage() - 1} swap  x all  Enter ring  Bksp undo  q quit", style: Style {
    dim: true,
  })

  ringing_keys(edit board)
}

fn status_line(board: Board) {
  touch = board.composition.touch
  if not board.complaint.is_empty() {
    ui.label(board.complaint, style: Style { color: :red, bold: true })
  } else if touch.is_home() {
    ui.label("That's all! Home in {touch.length()} changes.", style: Style {
      color: :green,
      bold: true,
    })
  } else if touch.is_stuck() {
    ui.label("Every row from here has been rung. Backspace undoes.", style: Style {
      color: :yellow,
    })
  } else {
    ui.label("")
  }
}

fn ringing_keys(edit board: Board) {
  // A complaint is about one key, so it lasts until the next.
  ui.intercept_keys(_ => {
    board.complaint.clear()
    false
  })

  for gap in 0..max_bells - 1 {
    if ui.is_pressed(:char(Char(u8('1' + gap)))) { board.toggle(gap) }
  }

  if ui.is_pressed(:left) { board.move_cursor(-1) }
  if ui.is_pressed(:right) { board.move_cursor(1) }
  if ui.is_pressed(:char(' ')) { board.toggle(board.cursor) }
  if ui.is_pressed(:char('x')) { board.swap_all() }
  if ui.is_pressed(:enter) { board.ring() }
  if ui.is_pressed(:backspace) { board.undo() }
  if ui.is_pressed(:char('b')) { board.follow_next_bell() }
}

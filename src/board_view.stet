// Lays out the screen on which rows are rung.
import extra/term_ui as ui
import ./board { Board }
import ./board_keys { scrolling_keys }
import ./chart
import ./side_panel
import ./status
import ./styles { bad, muted }

pub fn show(edit board: Board) {
  ui.row(height: :fill, () => {
    chart_panel(edit board)
    side_panel.show(board)
  })

  (message, style) = status.line(board)
  ui.label(message, style: style)
  ui.label(status.key_hints(board), style: muted)
}

fn chart_panel(edit board: Board) {
  ui.panel(copy board.title, width: :fill, border_style: muted, () => {
    ui.with_size((columns, lines) => {
      ui.canvas((edit frame) => chart.draw(edit frame, board))
      if not chart.fits_every_bell(board, columns, lines) { ask_for_larger_window() }
      scrolling_keys(edit board, lines)
    })
  })
}

// This covers the key hints, or the panels in a window so short that they push the hints off.
fn ask_for_larger_window() {
  ui.overlay(:bottom_left, width: :fill, () => {
    ui.label("Enlarge the window to 80 by 24.", style: bad)
  })
}

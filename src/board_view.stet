// Lays out the screen on which rows are rung.
import extra/term_ui as ui
import ./board { Board }
import ./board_keys { scrolling_keys }
import ./chart
import ./side_panel
import ./status
import ./styles { bad, muted }

const too_narrow = "Enlarge the window to 80 by 24."

pub fn show(edit board: Board) {
  var fits_every_bell = false
  ui.row(height: :fill, () => {
    ui.panel(copy board.title, width: :fill, border_style: muted, () => {
      ui.with_size((columns, lines) => {
        fits_every_bell = chart.fits_every_bell(board, columns, lines)
        ui.canvas((edit frame) => chart.draw(edit frame, board))
        scrolling_keys(edit board, lines)
      })
    })

    side_panel.show(board)
  })

  (message, style) = status.line(board)
  ui.label(message, style: style)
  ui.label(status.key_hints(board), style: muted)
  if not fits_every_bell {
    // This covers the key hints, or the panels in a window so short that they push the hints off.
    ui.overlay(:bottom_left, width: :fill, () => ui.label(too_narrow, style: bad))
  }
}

// Draws many rows in a small space. Time runs from left to right and the first place is at the top,
// so the bells' trails make a plait. Each cell holds two places, as its upper and lower halves.
import extra/tui { Color, Frame, Style }
import ./row { Bell, Row, Stage }
import ./styles { bell_color }

const faded: Color = :numbered(238)

pub fn lines_for(stage: Stage) -> Size { stage.ceil_div(2) }

// Draws the last rows that fit. They're twice as wide if there's room for all of them.
pub fn draw(edit frame: Frame, rows: [Row], followed: Bell? = none) {
  cell = if rows.size * 2 <= frame.columns { "▀▀" } else { "▀" }
  for index, row in rows.last_items(frame.columns) {
    for line in 0..lines_for(row.stage()) {
      upper = color(row.bells[2 * line], followed)
      lower = if row.bells.get(2 * line + 1) is some(bell) { color(bell, followed) } else { :usual }
      frame.put(index * cell.char_count(), line, cell, Style { color: upper, background: lower })
    }
  }
}

fn color(bell: Bell, followed: Bell?) -> Color {
  if followed is some(other) and other != bell { faded } else { bell_color(bell) }
}

// Draws rows from top to bottom, with a colored trail for each bell. Two bells that swap cross over
// two lines, the second of which is their new row's:
//
//     1  2  3
//      \/   |
//     2/\1  3
import extra/tui { Color, Frame, Style }
import ./board { Board }
import ./row { Bell, Change, Row }
import ./touch { Touch }

const number_columns = 6
const columns_per_place = 3
const lines_per_row = 2

// The next row, and a line for the keys that swap its pairs.
const draft_lines = lines_per_row + 1

// These box-drawing diagonals reach the corners of their cells, so they join up.
pub const down_right = "\u{2572}"
pub const down_left = "\u{2571}"

const muted = Style { dim: true }

pub table bell_color(bell: Bell) -> Color {
  1    => :numbered(203)  // red
  2    => :numbered(39)   // blue
  3    => :numbered(178)  // gold
  4    => :numbered(41)   // green
  5    => :numbered(170)  // purple
  6    => :numbered(37)   // teal
  7    => :numbered(208)  // orange
  else => :numbered(105)  // violet
}

// What every part of one drawing has in common.
data Pen { first_place_column: Int, note_column: Int, followed: Bell? }

fn Pen.column(self, place: Int) -> Int { @first_place_column + place * columns_per_place }

fn Pen.style(self, bell: Bell) -> Style {
  if @followed is some(other) and other != bell { return muted }
  Style { color: bell_color(bell), bold: true }
}

// Draws the bells of a row on this line.
fn Pen.row(self, edit frame: Frame, line: Int, row: Row) {
  for place, bell in row.bells {
    style = Style { ..@style(bell), reverse: @followed == some(bell) }
    frame.put(@column(place), line, "{bell}", style)
  }
}

// Draws the trails that leave `before`, for a row that's on this line.
fn Pen.trails(self, edit frame: Frame, line: Int, before: Row, change: Change) {
  for place, bell in before.bells {
    column = @column(place)
    step = change.destination(place) - place
    mark = if step > 0 { down_right } else if step < 0 { down_left } else { "│" }
    frame.put(column + step, line - 1, mark, @style(bell))
    if step != 0 { frame.put(column + 2 * step, line, mark, @style(bell)) }
  }
}

pub fn draw(edit frame: Frame, board: Board) {
  touch = board.composition.touch
  first_place_column = number_columns + 2
  pen = Pen {
    first_place_column,
    note_column: first_place_column + touch.stage * columns_per_place,
    followed: board.followed,
  }

  room = frame.rows - if touch.is_home() { 0 } else { draft_lines }
  first = max(touch.rows.size - max(room.ceil_div(lines_per_row), 1), 0)
  for number in first..touch.rows.size {
    draw_row(edit frame, pen, (number - first) * lines_per_row, touch, number)
  }

  if not touch.is_home() {
    draw_draft(edit frame, pen, (touch.rows.size - first) * lines_per_row, board)
  }
}

fn draw_row(edit frame: Frame, pen: Pen, line: Int, touch: Touch, number: Size) {
  row = touch.rows[number]
  if number > 0 {
    pen.trails(edit frame, line, touch.rows[number - 1], touch.changes[number - 1])
  }

  frame.put(0, line, "{number}".pad_start(number_columns - 1), muted)
  pen.row(edit frame, line, row)
  frame.put(pen.note_column, line, row.digits(), muted)
}

// Draws the row that Enter would ring, and warns if it's a repeat.
fn draw_draft(edit frame: Frame, pen: Pen, line: Int, board: Board) {
  touch = board.composition.touch
  next = touch.last_row().after(board.draft)
  pen.trails(edit frame, line, touch.last_row(), board.draft)
  frame.put(0, line, " next", Style { bold: true })
  pen.row(edit frame, line, next)

  match touch.refusal(board.draft) {
    some(:repeat(repeat)) => {
      frame.put(pen.note_column, line, "✗ row {repeat.earlier}", Style { color: :red, bold: true })
    }
    some(_) => {}
    none => frame.put(pen.note_column, line, next.digits(), Style {})
  }

  frame.put(0, line + 1, " swap", muted)
  for gap in 0..touch.stage - 1 {
    is_chosen = board.draft.swaps[gap]
    style = Style { dim: not is_chosen, bold: is_chosen, reverse: gap == board.cursor }
    frame.put(pen.column(gap) + 1, line + 1, "{gap + 1}↔", style)
  }
}

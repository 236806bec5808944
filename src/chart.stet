// Draws rows from top to bottom, with a colored trail for each bell. Two bells that swap cross over
// two lines, the second of which is their new row's:
//
//     1  2  3
//      \/   |
//     2/\1  3
import unicode
import extra/tui { Frame, Style }
import ./board { Board }
import ./composition { Composition }
import ./method { Call }
import ./row { Bell, Change, Row }
import ./styles { bad, bell_color, muted, strong }
import ./tunes

const number_columns = 6
const min_bracket_columns = 2
const columns_per_place = 3
const lines_per_row = 2

// The next row, and a line for the keys that swap its pairs.
const draft_lines = lines_per_row + 1

// These box-drawing diagonals reach the corners of their cells, so they join up.
pub const down_right = "\u{2572}"
pub const down_left = "\u{2571}"

const tune_style = Style { color: :yellow, bold: true }
const block_style = Style { color: :cyan }
const lead_style = Style { color: :cyan, bold: true }

// What every part of one drawing has in common.
data Pen { first_place_column: Int, note_column: Int, followed: Bell? }

fn Pen.column(self, place: Int) -> Int { @first_place_column + place * columns_per_place }

fn Pen.style(self, bell: Bell) -> Style {
  if @followed is some(other) and other != bell { return muted }
  Style { color: bell_color(bell) }
}

// Draws the bells of a row on this line.
fn Pen.row(self, edit frame: Frame, line: Int, row: Row) {
  for place, bell in row.bells {
    style = Style { ..@style(bell), reverse: @followed == some(bell) }
    frame.put(@column(place), line, "{bell}", style)
  }
}

// Deep brackets can leave no room for a whole note, and a number that's cut would read as another.
fn Pen.note(self, edit frame: Frame, line: Int, text: Str, style: Style) {
  frame.put(@note_column, line, unicode.truncate(text, frame.columns - @note_column), style)
}

// Writes a row's name beside it, or its bells side by side if it has no name. A lead's last row has
// its call next, or above its number if there's no room for both.
fn Pen.caption(
  self,
  edit frame: Frame,
  line: Int,
  row: Row,
  plain_style: Style,
  lead: Call? = none,
) {
  name = tunes.name_of(row)
  text = if name is some(tune) { "♪ {tune}" } else { row.digits() }
  @note(edit frame, line, text, if name is none { plain_style } else { tune_style })

  call = lead else return
  column = @note_column + text.char_count() + 1
  if column + call.name.size <= frame.columns {
    frame.put(column, line, call.name, lead_style)
  } else {
    frame.put(0, line - 1, call.name.pad_start(number_columns - 1), lead_style)
  }
}

// Draws the trails that leave `before`, for a row that's on this line.
fn Pen.trails(self, edit frame: Frame, line: Int, before: Row, change: Change) {
  for place, bell in before.bells {
    column = @column(place)
    step = change.destination(place) - place
    mark = if step > 0 { down_right } else if step < 0 { down_left } else { "│" }
    frame.put(column + step, line - 1, mark, @style(bell))
    if step != 0 { frame.put(column + 2 * step, line, mark, @style(bell)) }
  }
}

// Returns the numbers of the rows to draw. A folded block has only its passage and its last row,
// and a lead has only its last row.
fn listed_rows(board: Board) -> List<Size> {
  composition = board.shown()
  var numbers = List<Size>(), next = 0
  if not board.shows_every_row {
    for block in composition.blocks {
      for number in next..=block.passage_end { numbers.push(number) }
      next = block.end
    }
  }

  for number in next..=composition.touch.length() { numbers.push(number) }
  if not board.shows_every_row {
    numbers.retain(number => not composition.is_inside_lead(number))
  }

  numbers
}

fn has_draft(board: Board) -> Bool { board.folding is none and not board.is_home() }

// Returns how many rows fit in a chart that has this many lines.
pub fn rows_in_view(board: Board, lines: Size) -> Size {
  room = lines - if has_draft(board) { draft_lines } else { 0 }
  max(room.ceil_div(lines_per_row), 1)
}

pub fn max_scroll(board: Board, lines: Size) -> Size {
  rows_out_of_view(listed_rows(board), board, lines)
}

fn rows_out_of_view(listed: [Size], board: Board, lines: Size) -> Size {
  max(listed.size - rows_in_view(board, lines), 0)
}

// What's in view: the numbers of the rows, the brackets beside them and where the bells go.
data Layout { visible: List<Size>, brackets: List<List<Bracket>>, pen: Pen, draft_line: Int }

fn Layout.new(board: Board, lines: Size) -> Layout {
  listed = listed_rows(board)
  var first = max(rows_out_of_view(listed, board, lines) - board.scrolled_back, 0)
  if board.folding is some(folding) {
    first = min(first, listed.partition_point(number => number < folding.start))
  }

  visible = listed[first..].first_items(lines / lines_per_row + 1)
  brackets = brackets_beside(visible, board)
  first_place_column = number_columns + max(brackets.size, min_bracket_columns) + 1
  pen = Pen {
    first_place_column,
    note_column: first_place_column + board.stage() * columns_per_place,
    followed: board.followed,
  }

  Layout { visible, brackets, pen, draft_line: (listed.size - first) * lines_per_row }
}

// Returns whether a chart of this size is wide enough for every bell of a row.
pub fn fits_every_bell(board: Board, columns: Size, lines: Size) -> Bool {
  Layout.new(board, lines).pen.column(board.stage() - 1) < columns
}

pub fn draw(edit frame: Frame, board: Board) {
  composition = board.shown()
  Layout { visible, brackets, pen, draft_line } = Layout.new(board, frame.rows)
  for index, number in visible {
    line = index * lines_per_row
    draw_row(edit frame, pen, line, composition.value, number)
    if index > 0 {
      draw_join(edit frame, pen, line, composition.value, visible[index - 1], number)
    }
  }

  for level, column in brackets {
    for bracket in column {
      draw_bracket(edit frame, number_columns + level, visible, bracket)
    }
  }

  if has_draft(board) { draw_draft(edit frame, pen, draft_line, board) }
}

// Joins two rows that are listed together, which a fold's repeats or a lead may lie between.
fn draw_join(
  edit frame: Frame,
  pen: Pen,
  line: Int,
  composition: Composition,
  from: Size,
  to: Size,
) {
  before = composition.touch.rows[from]
  if to == from + 1 {
    pen.trails(edit frame, line, before, composition.touch.changes[from])
  } else {
    width = (before.bells.size - 1) * columns_per_place + 1
    frame.put(pen.column(0), line - 1, "┄".repeat(width), block_style)
  }

  if composition.blocks.first_where(block => block.end == to) is some(block) {
    pen.note(edit frame, line - 1, "×{block.times()} in all", block_style)
  }
}

// Marks the changes between two rows.
data Bracket { start: Size, end: Size, style: Style }

// Returns the brackets that reach these rows, in columns, with the outermost first.
fn brackets_beside(visible: [Size], board: Board) -> List<List<Bracket>> {
  composition = board.shown()
  var brackets = composition.blocks
    .filter(block => block.end >= visible[0] and block.start < visible[visible.size - 1])
    .map(block => Bracket { start: block.start, end: block.end, style: block_style })

  if board.folding is some(folding) {
    is_folded = folding.outcome is :folded(_)
    end = composition.touch.length()
    brackets.retain(bracket => not (is_folded and bracket.end == end))
    style = Style { color: if is_folded { :green } else { :red }, bold: true }
    brackets.push(Bracket { start: folding.start, end, style })
  }

  var columns = List<List<Bracket>>()
  for index, bracket in brackets {
    level = brackets[index + 1..].count(outer => outer.start <= bracket.start)
    columns.grow_to(level + 1, [])
    columns[level].push(bracket)
  }

  columns
}

fn draw_bracket(edit frame: Frame, column: Int, visible: [Size], bracket: Bracket) {
  for index, number in visible {
    if not (bracket.start < number <= bracket.end) { continue }

    line = index * lines_per_row
    is_first = index > 0 and visible[index - 1] == bracket.start
    frame.put(column, line - 1, if is_first { "╭" } else { "│" }, bracket.style)
    frame.put(column, line, if number == bracket.end { "╰" } else { "│" }, bracket.style)
  }
}

fn draw_row(edit frame: Frame, pen: Pen, line: Int, composition: Composition, number: Size) {
  row = composition.touch.rows[number]
  frame.put(0, line, "{number}".pad_start(number_columns - 1), muted)
  pen.row(edit frame, line, row)
  pen.caption(edit frame, line, row, muted, composition.lead_ending_at(number))
}

// Draws the row that Enter would ring, and warns if it's a repeat.
fn draw_draft(edit frame: Frame, pen: Pen, line: Int, board: Board) {
  touch = board.composition().touch
  next = touch.last_row().after(board.draft)
  pen.trails(edit frame, line, touch.last_row(), board.draft)
  frame.put(0, line, " next", strong)
  pen.row(edit frame, line, next)

  match touch.refusal(board.draft) {
    some(:repeat(repeat)) => pen.note(edit frame, line, "✗ row {repeat.earlier}", bad)
    some(_) => {}
    none => pen.caption(edit frame, line, next, Style {})
  }

  frame.put(0, line + 1, " swap", muted)
  for gap in 0..touch.stage - 1 {
    is_chosen = board.draft.swaps[gap]
    style = Style { dim: not is_chosen, bold: is_chosen, reverse: gap == board.cursor }
    frame.put(pen.column(gap) + 1, line + 1, "{gap + 1}↔", style)
  }
}

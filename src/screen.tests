// Reads a board's screen back, a cell at a time, and compares it with a model of the player.
import extra/tui { Color, Frame, Style }
import ./chart { down_left, down_right }
import ./goal { Goal }
import ./method { Call }
import ./model { Model }
import ./player { Player }
import ./styles { bell_color }
import ./tunes { tune_name }

data Cell { text: Text, style: Style }

// What's inside the two panels, and the line below them.
data Screen { chart: List<List<Cell>>, side: List<List<Cell>>, status: Text }

const columns = 80
const side_column = 50
const label_columns = 6

fn Screen.new(frame: Frame) -> Screen {
  lines = frame.runs().map(runs => {
    var cells = List<Cell>()
    for run in runs {
      for char in run.text.chars { cells.push(Cell { text: "{char}", style: run.style }) }
    }

    cells.grow_to(columns, Cell { text: " ", style: Style {} })
    cells
  })

  inside = lines[1..lines.size - 3]
  Screen {
    chart: inside.map(line => copy line[1..side_column - 1]),
    side: inside.map(line => copy line[side_column + 2..columns - 2]),
    status: text_of(lines[lines.size - 2]),
  }
}

fn text_of(cells: [Cell]) -> Text { copy cells.map(cell => cell.text).join("").trim() }

fn digits_of(row: [Int]) -> Text { row.map(bell => "{bell}").join("") }

pub fn check_screen(frame: Frame, player: Player, goals: [Goal]) {
  screen = Screen.new(frame)
  shown = player.preview() else player.now()
  screen.check_chart(player, shown)
  screen.check_side(player, shown, goals)
  screen.check_leads(shown, is_free: goals.is_empty())
  screen.check_status(player, goals)
}

// Returns the numbers of the rows that no folded block or lead hides.
fn unhidden_rows(player: Player, shown: Model) -> List<Int> {
  List.filled_by(shown.rows.size, number => number).filter(number => {
    is_repeat = shown.blocks.any(block => block.passage_end < number < block.end)
    player.shows_every_row
      or not (is_repeat or shown.leads.any(lead => lead.start < number < lead.end))
  })
}

fn has_draft(player: Player) -> Bool { player.chosen_fold is none and not player.now().is_home() }

// Checks which rows are in view, and returns their numbers and those of the rows below them.
fn Screen.check_labels(self, player: Player, shown: Model) -> List<Int> {
  // `check_caption` checks the calls that are among these.
  labels = @chart
    .map(line => text_of(line[..label_columns]))
    .map(label => if Call.from_name(label) is none { copy label } else { "" })
  listed = unhidden_rows(player, shown)
  first = listed.find_where(number => "{number}" == labels[0]) else panic("it's not a listed row")

  // The rows are in order, on every other line, with none left out.
  var expected = List<Text>()
  for number in listed[first..] { expected.append(["{number}", ""]) }
  if has_draft(player) { expected.append(["next", "swap"]) } else { _ = expected.pop() }

  // The latest row is in view unless the player has looked elsewhere, and no room is wasted.
  if player.chosen_fold is some(chosen) {
    expect labels.has("{chosen.start}")
  } else if not player.may_be_scrolled {
    expect expected.size <= labels.size
  }

  expect first == 0 or expected.size >= labels.size - 1
  expected.grow_to(labels.size, "")
  expect labels == expected[..labels.size]
  copy listed[first..]
}

fn Screen.check_chart(self, player: Player, shown: Model) {
  numbers = @check_labels(player, shown)
  indent = @chart[0][label_columns..].find_where(cell => cell.text.to_int() is not none)
  margin = label_columns + (indent else panic("the first row has no bells"))
  view = ChartView { lines: @chart, margin, stage: shown.stage(), followed: player.followed }
  for index, number in numbers {
    line = 2 * index
    if line >= @chart.size { return }

    view.check_row(line, shown.rows[number])
    view.check_caption(line, shown, number)
    if index > 0 {
      view.check_join(line, shown, numbers[index - 1], number)
      view.check_brackets(line, brackets(player, shown), numbers[index - 1], number)
    }
  }

  draft_line = 2 * numbers.size
  if has_draft(player) and draft_line < @chart.size { view.check_draft(draft_line, player) }
}

fn caption(row: [Int]) -> Text {
  digits = digits_of(row)
  if tune_name(digits) is some(name) { "♪ {name}" } else { copy digits }
}

// Returns the first and last row of each block, and of a fold that would be refused.
fn brackets(player: Player, shown: Model) -> List<(Int, Int)> {
  var spans = shown.blocks.map(block => (block.start, block.end))
  if player.chosen_fold is some(chosen) and player.preview() is none {
    spans.push((chosen.start, shown.length()))
  }

  spans
}

// `margin` is the column of the first place.
data ChartView { lines: List<List<Cell>>, margin: Int, stage: Int, followed: Int? }

fn ChartView.column(self, place: Int) -> Int { @margin + 3 * place }

fn ChartView.places(self, line: Int) -> [Cell] { @lines[line][@margin..@column(@stage)] }

fn ChartView.check_cell(self, line: Int, column: Int, text: Str, bell: Int) {
  cell = @lines[line][column]
  color: Color = if (@followed else bell) == bell { bell_color(bell) } else { :usual }
  expect cell.text == text and cell.style.color == color
}

fn ChartView.check_row(self, line: Int, row: [Int]) {
  for place, bell in row { @check_cell(line, @column(place), "{bell}", bell) }
}

// A note is whole, or else shows that deep brackets have left no room for its end.
fn ChartView.check_note(self, line: Int, note: Str) {
  cells = @lines[line][@column(@stage)..]
  if note.char_count() <= cells.size {
    expect text_of(cells) == note
  } else {
    start = note.char_list()[..cells.size - 1].map(char => "{char}").join("")
    expect text_of(cells) == "{start}…"
  }
}

// A lead's call follows the caption if there's room, and is otherwise above the row's number.
fn ChartView.check_caption(self, line: Int, shown: Model, number: Int) {
  plain = caption(shown.rows[number])
  call = shown.leads.filter(lead => lead.end == number).map(lead => lead.call.name).join("")
  marked = copy "{plain} {call}".trim()
  has_room = marked.char_count() <= @lines[line][@column(@stage)..].size
  @check_note(line, if has_room { marked } else { plain })
  if line > 0 {
    expect text_of(@lines[line - 1][..label_columns]) == if has_room { "" } else { call }
  }
}

fn ChartView.count_marks(self, line: Int) -> Int { @places(line).count(cell => cell.text != " ") }

// Each bell's trail leads from its place in one row to its place in the next, and there's no other.
fn ChartView.check_trails(self, line: Int, before: [Int], after: [Int]) {
  var moving = 0
  for from, bell in before {
    step = (after.find(bell) else panic("it's there")) - from
    mark = if step == 0 { "│" } else if step == 1 { down_right } else { down_left }
    @check_cell(line - 1, @column(from) + step, mark, bell)
    if step != 0 {
      @check_cell(line, @column(from) + 2 * step, mark, bell)
      moving += 1
    }
  }

  expect @count_marks(line - 1) == @stage and @count_marks(line) == @stage + moving
}

fn ChartView.check_join(self, line: Int, shown: Model, from: Int, to: Int) {
  if to == from + 1 {
    @check_trails(line, shown.rows[from], shown.rows[to])
  } else {
    expect text_of(@places(line - 1)) == "┄".repeat(3 * @stage - 2) and @count_marks(line) == @stage
  }

  counts = shown.blocks.filter(block => block.end == to).map(block => "×{block.times} in all")
  @check_note(line - 1, counts.join(""))
}

// The outermost bracket is on the left.
fn ChartView.check_brackets(self, line: Int, spans: [(Int, Int)], previous: Int, number: Int) {
  var above = "", beside = ""
  for (start, end) in spans.filter(((from, to)) => from < number <= to).reversed() {
    above.add(if previous == start { "╭" } else { "│" })
    beside.add(if number == end { "╰" } else { "│" })
  }

  expect text_of(@lines[line - 1][label_columns..@margin]) == above
  expect text_of(@lines[line][label_columns..@margin]) == beside
}

fn ChartView.check_draft(self, line: Int, player: Player) {
  rows = player.now().rows
  var next = copy rows[rows.size - 1]
  for gap in player.draft { next.swap(gap, gap + 1) }
  @check_row(line, next)
  @check_trails(line, rows[rows.size - 1], next)

  if player.draft.is_empty() { return @check_note(line, "") }
  @check_note(line, if rows.find(next) is some(n) and n > 0 { "✗ row {n}" } else { caption(next) })
}

fn changes_in(model: Model) -> Text { model.length().with_noun("change", "changes") }

fn Screen.check_side(self, player: Player, shown: Model, goals: [Goal]) {
  lines = @side.map(line => text_of(line))
  marked = lines.filter(line => ["○", "✓", "✗"].any(mark => line.starts_with(mark)))
  expect marked == goals.map(goal => "{mark_for(goal, shown)} {goal.description()}")
  expect lines.has("{changes_in(shown)}, {shown.by_hand} by hand")

  // The plait's right edge is the latest row.
  var colors = List<Color>()
  for line in @side {
    if line.last_where(cell => cell.text == "▀") is some(cell) {
      colors.append([cell.style.color, cell.style.background])
    }
  }

  for place, bell in shown.rows[shown.length()] {
    expect (colors[place] == bell_color(bell)) == ((player.followed else bell) == bell)
  }
}

// Returns what the panel should say of this lead, or none if the method doesn't have it.
fn lead_preview(model: Model, call: Call) -> Text? {
  rows = (try model.with_lead(call)).rows
  letter = call.name[..1].upper_ascii()
  for number in model.rows.size..rows.size {
    if rows[1..number].find(rows[number]) is some(n) { return "{letter} ✗ row {n + 1}" }
  }

  last = rows[rows.size - 1]
  if last == rows[0] { "{letter} home" } else { "{letter} {digits_of(last)}" }
}

fn calling_of(model: Model) -> Text {
  var calling = "", next = 0
  for lead in model.leads {
    calling.add(".".repeat(lead.start - next) + lead.call.name[..1].upper_ascii())
    next = lead.end
  }

  calling + ".".repeat(model.length() - next)
}

fn Screen.check_leads(self, shown: Model, is_free: Bool) {
  lines = @side.map(line => text_of(line))
  previews = lines.filter(line => ["P ", "B ", "S "].any(start => line.starts_with(start)))
  if is_free and not shown.is_home() {
    expect previews == Call.all.filter_map(call => lead_preview(shown, call))
  } else {
    expect previews.is_empty()
  }

  expect lines.has("Calling") == (is_free and not shown.leads.is_empty())
  below = lines[(lines.find("Calling") else return) + 1..]
  (calling, room) = (calling_of(shown), below.size * @side[0].size)
  expect below.join("")
    == if calling.size <= room { calling } else { "…{calling.last_bytes(room - 1)}" }
}

fn mark_for(goal: Goal, model: Model) -> Text {
  is_home = model.is_home()
  (is_done, is_spoiled) = match goal {
    :length(changes) => (is_home and model.length() == changes, model.length() >= changes)
    :rings(row) => (model.rows.any(rung => digits_of(rung) == row.digits()), false)
    :keeps_to(novice, first, last) => {
      limit(model.path(novice).all(place => first <= place + 1 <= last), is_home)
    }
    :hunts(novice) => limit(model.hunts(novice), is_home)
    :by_hand_at_most(changes) => limit(model.by_hand <= changes, is_home)
  }

  if is_done { "✓" } else if is_spoiled or is_home { "✗" } else { "○" }
}

// Returns whether a limit has been kept all the way home, and whether it has been broken.
fn limit(holds: Bool, is_home: Bool) -> (Bool, Bool) { (holds and is_home, not holds) }

fn Screen.check_status(self, player: Player, goals: [Goal]) {
  now = player.now()
  expect (@status == "There's nothing to put back.") == player.found_nothing_waiting
  if player.found_nothing_waiting { return }

  if player.chosen_fold is some(chosen) {
    expect @status.starts_with("Rows {chosen.start}-{now.length()} ×{chosen.times}:")
    expect @status.contains("no row repeats") == (player.preview() is not none)
  } else if not now.is_home() {
    stuck = "Every row from here has been rung. Backspace undoes."
    if player.was_refused {
      expect @status != "" and @status != stuck and not @status.contains("Home in")
    } else {
      expect @status == if now.ways_on().is_empty() { stuck } else { "" }
    }
  } else if @status != "The bells are home, so no row can follow." {
    is_solved = not goals.is_empty() and goals.all(goal => mark_for(goal, now) == "✓")
    expect @status.contains("Home in {changes_in(now)}")
    expect @status.starts_with("Solved!") == is_solved
  }
}

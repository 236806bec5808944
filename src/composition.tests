import ./helpers { composed, toggled }
import ./touch { Repeat }

test "a folded passage makes the same rows as ringing it by hand" {
  folded = composed(4, "13 2 0x4")
  expect folded.touch.rows == composed(4, "13 2 13 2 13 2 13 2").touch.rows
  expect folded.touch.is_home() and folded.changes_by_hand() == 2
  expect folded.blocks.map(block => (block.length(), block.times())) == [(2, 4)]
}

test "blocks nest: Plain Bob rings all 24 rows from four changes" {
  plain_bob = composed(4, "13 2 0x3 13 3 0x3")
  expect plain_bob.touch.is_home() and plain_bob.touch.length() == 24
  expect plain_bob.changes_by_hand() == 4
}

test "a block can't repeat a row from before it, or one of its own" {
  expect composed(4, "1 2 3 2 2x3") fails :broken(3, :repeat(Repeat { number: 7, earlier: 1, .. }))
  expect composed(4, "1 2 1 0x2") fails :broken(2, :repeat(Repeat { number: 4, earlier: 2, .. }))
}

test "a block can't pass through the opening row and carry on" {
  expect composed(4, "13 2 0x5") fails :broken(5, :already_home)
  expect composed(4, "1 3 1 2 3 3x3") fails :broken(3, :already_home)
  expect composed(4, "1 1 1x2") fails :broken(2, :already_home)
}

test "a huge count is refused at the first bad row" {
  expect composed(4, "13 2 0x{Int.max_value()}") fails :broken(5, :already_home)
}

test "a passage has at least one change, and doesn't cut a block" {
  expect composed(4, "13 2 2x2") fails :no_passage
  expect composed(4, "13 2 0x2 3 1x2") fails :starts_inside_block
}

test "undo takes back a change or a fold at a time" {
  var composition = composed(4, "13 2 0x3 13")
  for earlier in ["13 2 0x3", "13 2", "13", "", ""] {
    composition.undo()
    expect composition == composed(4, earlier)
  }
}

// The model follows the spec's words. It keeps whole rows, and judges the finished list of them.
data Model { rows: List<List<Int>>, folded: List<(Int, Int)> = [], by_hand: Int = 0 }

fn Model.is_true(self) -> Bool {
  for later, row in @rows {
    first = @rows.find(row) else panic("it's there")
    if first != later and not (first == 0 and later == @rows.size - 1) { return false }
  }

  true
}

// Moves the last row's bells in the way that took `before` to `after`.
fn Model.imitate(edit self, before: [Int], after: [Int]) {
  last = @rows[@rows.size - 1]
  @rows.push(after.map(bell => last[before.find(bell) else panic("it's there")]))
}

type Small = Int where 0 <= it <= 3
type Move = ring(Small, Small?) | fold(back: Small, extra: Small) | undo

// Returns the model after a change or a fold, or none if the rules forbid it.
fn Model.after_swaps(self, swaps: [Bool]) -> Model? {
  var next = copy self, row = @rows[@rows.size - 1]
  for gap, is_swapped in swaps {
    if not is_swapped { continue }
    if gap + 1 >= row.size { return none }
    row.swap(gap, gap + 1)
  }

  if row == @rows[@rows.size - 1] { return none }
  next.rows.push(row)
  next.by_hand += 1
  if next.is_true() { next } else { none }
}

fn Model.after_fold(self, start: Int, times: Int) -> Model? {
  if start == @rows.size - 1 or @folded.any(((from, to)) => from < start < to) { return none }

  var next = copy self
  for _ in 1..times {
    for n in start..@rows.size - 1 { next.imitate(@rows[n], @rows[n + 1]) }
  }

  next.folded.push((start, next.rows.size - 1))
  if next.is_true() { next } else { none }
}

test "changes, folds and undo agree with a model" (extra_bells: Small, moves: List<Move>) {
  stage = 3 + extra_bells
  var composition = Composition.new(stage)
  var history: List<Model> = [Model { rows: [List.filled_by(stage, place => place + 1)] }]
  for move in moves {
    model = history[history.size - 1]
    var expected: Model? = none, is_accepted = true
    match move {
      :ring(first, second) => {
        change = if second is some(gap) { toggled([first, gap + 1]) } else { toggled([first]) }
        expected = model.after_swaps(change.swaps)
        composition.ring(change) catch _ { is_accepted = false }
      }
      :fold(back, extra) => {
        start = max(model.rows.size - 1 - back * back, 0)
        expected = model.after_fold(start, 2 + extra)
        composition.fold(start, 2 + extra) catch _ { is_accepted = false }
      }
      :undo => {
        history.truncate(max(history.size - 1, 1))
        expected = history.pop()
        composition.undo()
      }
    }

    expect is_accepted == (expected is not none)
    if expected is some(next) { history.push(next) }

    now = history[history.size - 1]
    expect composition.touch.rows.map(row => row.bells.map(bell => Int(bell))) == now.rows
    expect composition.changes_by_hand() == now.by_hand
  }
}

import ./helpers { composed }
import ./model { Model, model_of }
import ./moves {
  Move, change_on, has_blocks_side_by_side, has_nested_blocks, make_move, passage_start,
  seeded_moves,
}
import ./touch { Repeat }

test "a folded passage makes the same rows as ringing it by hand" {
  folded = composed(4, "13 2 0x4")
  expect folded.touch.rows == composed(4, "13 2 13 2 13 2 13 2").touch.rows
  expect folded.touch.is_home() and folded.changes_by_hand() == 2
  expect folded.blocks.map(block => (block.length(), block.times())) == [(2, 4)]
}

test "blocks nest: Plain Bob rings all 24 rows from four changes" {
  plain_bob = composed(4, "13 2 0x3 13 3 0x3")
  expect plain_bob.touch.is_home() and plain_bob.touch.length() == 24
  expect plain_bob.changes_by_hand() == 4
}

test "a block can't repeat a row from before it, or one of its own" {
  expect composed(4, "1 2 3 2 2x3") fails :broken(3, :repeat(Repeat { number: 7, earlier: 1, .. }))
  expect composed(4, "1 2 1 0x2") fails :broken(2, :repeat(Repeat { number: 4, earlier: 2, .. }))
}

test "a block can't pass through the opening row and carry on" {
  expect composed(4, "13 2 0x5") fails :broken(5, :already_home)
  expect composed(4, "1 3 1 2 3 3x3") fails :broken(3, :already_home)
  expect composed(4, "1 1 1x2") fails :broken(2, :already_home)
}

test "a huge count is refused at the first bad row" {
  expect composed(4, "13 2 0x{Int.max_value()}") fails :broken(5, :already_home)
}

test "a passage has at least one change, and doesn't cut a block" {
  expect composed(4, "13 2 2x2") fails :no_passage
  expect composed(4, "13 2 0x2 3 1x2") fails :starts_inside_block
}

test "undo takes back a change or a fold at a time" {
  var composition = composed(4, "13 2 0x3 13")
  for earlier in ["13 2 0x3", "13 2", "13", "", ""] {
    composition.undo()
    expect composition == composed(4, earlier)
  }
}

fn gaps_of(change: Change) -> List<Int> {
  List.filled_by(change.swaps.size, gap => gap).filter(gap => change.swaps[gap])
}

// Makes each move in both, and returns the composition that they end with.
fn compare_with_model(stage: Stage, moves: [Move]) -> Composition {
  var composition = Composition.new(stage), history: List<Model> = [Model.new(stage)]
  for move in moves {
    model = history[history.size - 1]
    expected = match move {
      :ring(gaps) => model.after_swaps(gaps_of(change_on(stage, gaps)))
      :fold(back, extra) => model.after_fold(passage_start(model.length(), back), 2 + extra)
      :undo => {
        history.truncate(max(history.size - 1, 1))
        history.pop()
      }
    }

    expect make_move(edit composition, move) == (expected is not none)
    if expected is some(next) { history.push(next) }
    expect model_of(composition) == history[history.size - 1]
  }

  composition
}

test "changes, folds and undo agree with a model" (stage: Stage, moves: List<Move>) {
  _ = compare_with_model(stage, moves)
}

test "long compositions on four to eight bells agree with the model" {
  stage = each(4..=8)
  made = List.filled_by(40, seed => compare_with_model(stage, seeded_moves(seed, stage)))
  expect made.count(has_nested_blocks) >= 5 and made.count(has_blocks_side_by_side) >= 5
}

// Tries every change and every fold from here, and undoes each.
fn compare_every_move(edit composition: Composition, model: Model, moves_left: Size) {
  expect model_of(composition) == model
  if moves_left == 0 { return }

  for change in Change.all(composition.touch.stage) {
    if model.after_swaps(gaps_of(change)) is some(next) {
      composition.ring(change)
      compare_every_move(edit composition, next, moves_left - 1)
      composition.undo()
    } else {
      expect composition.ring(change) fails _
    }
  }

  for start in 0..=model.length() {
    for times in 2..=4 {
      if model.after_fold(start, times) is some(next) {
        composition.fold(start, times)
        compare_every_move(edit composition, next, moves_left - 1)
        composition.undo()
      } else {
        expect composition.fold(start, times) fails _
      }
    }
  }

  expect model_of(composition) == model
}

test "every short composition agrees with the model" {
  (stage, move_count) = each((3, 7), (4, 5), (5, 3))
  var composition = Composition.new(stage)
  compare_every_move(edit composition, Model.new(stage), move_count)
}

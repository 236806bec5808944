import ./model { Model, model_of }
import ./moves {
  Move, change_on, has_blocks_side_by_side, has_nested_blocks, has_repeated_lead, make_move,
  passage_start, seeded_moves,
}
import ./touch { Repeat }
import ./words { composed }

test "a folded passage makes the same rows as ringing it by hand" {
  folded = composed(4, "13 2 0x4")
  expect folded.touch.rows == composed(4, "13 2 13 2 13 2 13 2").touch.rows
  expect folded.touch.is_home() and folded.changes_by_hand() == 2
  expect folded.blocks.map(block => (block.length(), block.times())) == [(2, 4)]
}

test "blocks nest: Plain Bob rings all 24 rows from four changes" {
  plain_bob = composed(4, "13 2 0x3 13 3 0x3")
  expect plain_bob.touch.is_home() and plain_bob.touch.length() == 24
  expect plain_bob.changes_by_hand() == 4
}

test "a block can't repeat a row from before it, or one of its own" {
  expect composed(4, "1 2 3 2 2x3") fails :broken(3, :repeat(Repeat { number: 7, earlier: 1, .. }))
  expect composed(4, "1 2 1 0x2") fails :broken(2, :repeat(Repeat { number: 4, earlier: 2, .. }))
}

test "a block can't pass through the opening row and carry on" {
  expect composed(4, "13 2 0x5") fails :broken(5, :already_home)
  expect composed(4, "1 3 1 2 3 3x3") fails :broken(3, :already_home)
  expect composed(4, "1 1 1x2") fails :broken(2, :already_home)
}

test "a huge count is refused at the first bad row" {
  expect composed(4, "13 2 0x{Int.max_value()}") fails :broken(5, :already_home)
}

test "a passage has at least one change, and doesn't cut a block" {
  expect composed(4, "13 2 2x2") fails :no_passage
  expect composed(4, "13 2 0x2 3 1x2") fails :starts_inside_block
}

test "undo takes back a change or a fold at a time" {
  var composition = composed(4, "13 2 0x3 13")
  for earlier in ["13 2 0x3", "13 2", "13", "", ""] {
    composition.undo()
    expect composition == composed(4, earlier)
  }
}

test "a lead makes the same rows as ringing it by hand, and they count as by hand" {
  lead = composed(4, "P")
  expect lead.touch == composed(4, "13 2 13 2 13 2 13 3").touch and lead.changes_by_hand() == 8
}

test "a lead that would repeat a row is refused whole, and names the first" {
  var composition = composed(6, "B P P P P")
  expect composition.ring_lead(:plain) fails :bad_change(:repeat(Repeat {
    number: 72,
    earlier: 12,
    ..,
  }))

  expect composition == composed(6, "B P P P P")
  expect composed(4, "13 2 13 P") fails :bad_change(:repeat(Repeat { number: 4, earlier: 2, .. }))
}

test "a lead needs its call, and can't follow home" {
  expect composed(4, "S") fails :blank_call(:single)
  expect composed(4, "1 1 {each("P", "S")}") fails :bad_change(:already_home)
}

test "a lead that reaches home partway stops there" {
  composition = composed(4, "2 P")
  expect composition.touch.is_home() and composition.touch.length() == 8
  expect composition.lead_ending_at(8) == :plain
}

test "a passage can hold whole leads, but not part of one" {
  folded = composed(6, "P P 12x4")
  expect folded.in_lead == composed(6, "P P P P P").in_lead and folded.changes_by_hand() == 24
  expect composed(6, "P P {each(1, 11, 13, 23)}x2") fails :starts_inside_lead
}

test "undo takes back a whole lead, or the fold that repeats it" {
  var composition = composed(6, "1 B 2 P 14x2")
  for earlier in ["1 B 2 P", "1 B 2", "1 B", "1", ""] {
    composition.undo()
    expect composition == composed(6, earlier)
  }
}

test "a method is accepted just when the leads that were rung are still its leads" {
  var composition = composed(6, each("", "1", "P", "B", "S", "B 2 S", "B P 0x2"))
  before = copy composition
  text = MethodText {
    lead: each("x16x16x16,12", "-1-1-1,2", "x16x16x16,14", "x16x16x14,12", "x16x16x16,12.14", "3x"),
    bob: each("14", "4", "x14", "16", "12", "", "13"),
    single: each("1234", "", "x16x"),
  }

  if model_of(before).after_method(text) is some(expected) {
    composition.set_method(text)
    expect model_of(composition) == expected
  } else {
    expect composition.set_method(text) fails _
    expect composition == before
  }
}

test "a method that would alter a lead names the field that does it" {
  var composition = composed(6, "B")
  for (lead, bob, field) in [
    ("x16x16x14,12", "14", Call.plain),
    ("x16x16x16,12.14", "14", Call.plain),
    ("x16x16x16,12", "", Call.bob),
    ("x16x16x16,16", "16", Call.bob),
  ] {
    expect composition.set_method(MethodText { lead, bob }) fails BadMethod {
      call: field,
      fault: :alters_lead(:bob),
    }
  }
}

test "a lead is put back only if the method would ring it as it was" {
  whole = composed(6, "1 B 2")
  var composition = composed(6, "1")
  for (lead, bob) in [
    ("x16x16x14,12", "14"),
    ("x16x16x16,12", "16"),
    ("x16x16x16,14", ""),          // Its plain lead is the old bob.
    ("x16x16x16x16x16x", "x"),     // Its bob stops a change short.
    ("x16x16x16x16x16x14x", "x"),  // Its bob goes a change further.
  ] {
    composition.set_method(MethodText { lead, bob })
    before = copy composition
    expect composition.put_back(whole) fails :lead_altered(:bob)
    expect composition == before
  }

  text = MethodText { lead: "-1-1-1,6", bob: "4" }
  composition.set_method(text)
  composition.put_back(whole)
  expect composition == composed(6, "1 B", text)
}

test "a lead that came home is put back if the method's is the same as far as home" {
  whole = composed(4, "2 P")
  var composition = composed(4, "2", MethodText { lead: each("x14x14x14", "x14x14x14.12") })
  expect composition.put_back(whole) fails :lead_altered(:plain)

  text = MethodText { lead: each("x14x14x14x", "x14x14,14", "x14x14x14x12x") }
  composition.set_method(text)
  composition.put_back(whole)
  expect composition == composed(4, "2 P", text) and composition.touch == whole.touch
}

// Undoes everything, and then puts it back. `history` has what each step should make.
fn check_putting_back(whole: Composition, history: [Model]) {
  var composition = copy whole
  for _ in history { composition.undo() }
  for model in history[1..] {
    composition.put_back(whole)
    expect model_of(composition) == model
  }

  expect composition.put_back(whole) fails :nothing_waiting
  expect composition == whole
}

fn gaps_of(change: Change) -> List<Int> {
  List.filled_by(change.swaps.size, gap => gap).filter(gap => change.swaps[gap])
}

// Makes each move in both, and returns the composition that they end with.
fn compare_with_model(stage: Stage, moves: [Move]) -> Composition {
  var composition = Composition.new(stage), history: List<Model> = [Model.new(stage)]
  for move in moves {
    model = history[history.size - 1]
    expected = match move {
      :ring(gaps) => model.after_swaps(gaps_of(change_on(stage, gaps)))
      :lead(call) => model.after_lead(call)
      :fold(back, extra) => model.after_fold(passage_start(model.length(), back), 2 + extra)
      :undo => {
        history.truncate(max(history.size - 1, 1))
        history.pop()
      }
    }

    expect make_move(edit composition, move) == (expected is not none)
    if expected is some(next) { history.push(next) }
    expect model_of(composition) == history[history.size - 1]
  }

  check_putting_back(composition, history)
  composition
}

test "changes, leads, folds and undo agree with a model" (stage: Stage, moves: List<Move>) {
  _ = compare_with_model(stage, moves)
}

test "long compositions on four to eight bells agree with the model" {
  stage = each(4..=8)
  made = List.filled_by(40, seed => compare_with_model(stage, seeded_moves(seed, stage)))
  expect made.count(has_nested_blocks) >= 5 and made.count(has_blocks_side_by_side) >= 5
}

test "long compositions with leads agree with the model" {
  stage = each(5..=8)
  made = List.filled_by(20, seed => {
    compare_with_model(stage, seeded_moves(seed, stage, has_leads: true))
  })

  expect made.count(has_repeated_lead) >= 5
}

// Tries every change, lead and fold from here, and undoes each.
fn compare_every_move(edit composition: Composition, model: Model, moves_left: Size) {
  expect model_of(composition) == model
  if moves_left == 0 { return }

  for change in Change.all(composition.touch.stage) {
    if model.after_swaps(gaps_of(change)) is some(next) {
      composition.ring(change)
      compare_every_move(edit composition, next, moves_left - 1)
      composition.undo()
    } else {
      expect composition.ring(change) fails _
    }
  }

  for call in Call.all {
    if model.after_lead(call) is some(next) {
      composition.ring_lead(call)
      compare_every_move(edit composition, next, moves_left - 1)
      composition.undo()
    } else {
      expect composition.ring_lead(call) fails _
    }
  }

  for start in 0..=model.length() {
    for times in 2..=4 {
      if model.after_fold(start, times) is some(next) {
        composition.fold(start, times)
        compare_every_move(edit composition, next, moves_left - 1)
        composition.undo()
      } else {
        expect composition.fold(start, times) fails _
      }
    }
  }

  expect model_of(composition) == model
}

test "every short composition agrees with the model" {
  (stage, move_count) = each((3, 7), (4, 5), (5, 3))
  var composition = Composition.new(stage)
  compare_every_move(edit composition, Model.new(stage), move_count)
}

// Moves for tests to draw, or to make from a seed.
import random
import ./composition { Composition }
import ./method { Call }
import ./row { Change, Gap, Stage }
import ./words { toggled }

pub type Small = Int where 0 <= it <= 3
pub type Reach = Int where 0 <= it <= 13
pub type Gaps = List<Gap> where it.size <= 4

// A fold's passage is rung `2 + extra` times.
pub type Move = ring(Gaps) | lead(Call) | fold(back: Reach, extra: Small) | undo

// The change can have one gap too many for the stage.
pub fn change_on(stage: Stage, gaps: Gaps) -> Change { toggled(gaps.map(gap => gap % stage)) }

// The reach `5 + stage` is one lead of the standard method, on four bells or more.
pub fn passage_start(length: Int, back: Reach) -> Size {
  max(length - [0, 1, 2, 3, 4, 5, 6, 9, 40, 8, 10, 12, 14, 16][back], 0)
}

// Returns false if the move is refused.
pub fn make_move(edit composition: Composition, move: Move) -> Bool {
  match move {
    :ring(gaps) => {
      composition.ring(change_on(composition.touch.stage, gaps)) catch _ { return false }
    }
    :lead(call) => composition.ring_lead(call) catch _ { return false }
    :fold(back, extra) => {
      start = passage_start(composition.touch.length(), back)
      composition.fold(start, 2 + extra) catch _ { return false }
    }
    :undo => composition.undo()
  }

  true
}

// Drawn moves soon come home or get stuck, and then little more is accepted. These back out again.
pub fn seeded_moves(seed: Int, stage: Stage, has_leads: Bool = false) -> List<Move> {
  var rng = random.new(seed), composition = Composition.new(stage), moves = List<Move>()
  for _ in 0..60 {
    move: Move = if composition.touch.is_home() or composition.touch.is_stuck() {
      :undo
    } else if moves.last() is some(:lead(_)) and rng.below(2) == 0 {
      :fold(5 + stage, rng.below(2))
    } else if has_leads and rng.below(3) == 0 {
      :lead(Call.all[rng.below(3)])
    } else if rng.below(2) == 0 {
      :fold(rng.below(9), rng.below(2))
    } else {
      :ring(List.filled_by(1 + rng.below(4), _ => rng.below(stage - 1)))
    }

    _ = make_move(edit composition, move)
    moves.push(move)
  }

  moves
}

pub fn has_nested_blocks(composition: Composition) -> Bool {
  blocks = composition.blocks
  blocks.any(outer => blocks.any(inner => outer.start <= inner.start and inner.end < outer.end))
}

pub fn has_blocks_side_by_side(composition: Composition) -> Bool {
  blocks = composition.blocks
  blocks.any(first => blocks.any(second => first.end <= second.start))
}

pub fn has_repeated_lead(composition: Composition) -> Bool {
  composition.blocks.any(block => {
    composition.in_lead[block.passage_end..block.end].any(mark => mark is not none)
  })
}

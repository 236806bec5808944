// Rules about several calls together, and lemmas. Nothing runs these, but they're proved.
part of composition

// **Undo costs nothing.** After a row or a fold, it gives back just what the player had before.
pub fn undo_takes_back_a_row(before: Composition, change: Change) -> ProofOnly<Bool> {
  claim result

  var after = copy before
  after.ring(change) catch _ { return proof_only(after.is_same_as(before)) }
  after.undo()
  proof_only(after.is_same_as(before))
}

pub fn undo_takes_back_a_fold(before: Composition, start: Size, times: Times) -> ProofOnly<Bool> {
  claim result

  var after = copy before
  after.fold(start, times) catch _ { return proof_only(after.is_same_as(before)) }
  after.undo()
  proof rows_follow_changes(after.touch, before.touch)
  proof_only(after.is_same_as(before))
}

// No change is among the repeats of two blocks, so the repeats can be added up a block at a time.
proof fn repeats_add_up(blocks: [Block], length: Int) {
  require length >= 0, every block in blocks { block.end <= length }
  require every later in 0..blocks.size {
    every earlier in 0..later { blocks[earlier].end <= blocks[later].passage_end }
  }

  claim count_by_hand(blocks, length) == length - blocks.sum(block => block.end - block.passage_end)
  decreases (blocks.size, length)

  if length == 0 { return }

  if blocks.last() is some(last) and last.end == length {
    earlier = blocks[..blocks.size - 1]
    repeats_add_up(earlier, last.passage_end)
    prove every n in last.passage_end..=length {
      count_by_hand(blocks, n) == count_by_hand(blocks, last.passage_end)
    }
  } else {
    repeats_add_up(blocks, length - 1)
  }
}

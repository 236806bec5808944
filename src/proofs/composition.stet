// Rules about several calls together. Nothing runs these, but they're proved.
part of composition

// **Undo costs nothing.** After a row or a fold, it gives back just what the player had before.
pub fn undo_takes_back_a_row(before: Composition, change: Change) -> ProofOnly<Bool> {
  claim result

  var after = copy before
  after.ring(change) catch _ { return proof_only(after.is_same_as(before)) }
  after.undo()
  proof_only(after.is_same_as(before))
}

pub fn undo_takes_back_a_fold(before: Composition, start: Size, times: Times) -> ProofOnly<Bool> {
  claim result

  var after = copy before
  after.fold(start, times) catch _ { return proof_only(after.is_same_as(before)) }
  after.undo()
  prove after.touch.changes == before.touch.changes
  prove after.blocks == before.blocks
  proof rows_follow_changes(after.touch, before.touch)
  proof_only(after.is_same_as(before))
}

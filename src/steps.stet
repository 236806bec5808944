// Takes a composition apart into the rows, leads and folds that made it, to save or put them back.
part of composition

// A lead's last row is number `end`.
pub type NextStep = fold(Block) | lead(call: Call, end: Size) | row(Change)

// Returns the step that was taken when the composition had this many changes and blocks.
pub fn Composition.step_after(self, length: Size, blocks: Size) -> NextStep {
  require length < @touch.length()

  if @blocks.get(blocks) is some(block) and block.passage_end == length { return :fold(block) }

  first = @in_lead[length] else return :row(@touch.changes[length])

  // Only home, which ends the composition, cuts a lead short.
  :lead(first.call, min(length + @method.length(), @touch.length()))
}

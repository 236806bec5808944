// Puts back what undo took. The composition from before the first undo has it all, in order, so
// that's the only thing to keep.
part of composition

pub type PutBackRefusal =
  | nothing_waiting
  // The method has changed since a lead with this call was taken, and would ring it differently.
  | lead_altered(Call)

// Makes the next row, lead or fold of `whole`, which is this composition as it was before any undo.
// The method may have changed since then.
pub fn Composition.put_back(edit self, whole: Composition) fails PutBackRefusal {
  length = @touch.length()
  if length == whole.touch.length() { fail PutBackRefusal.nothing_waiting }

  if whole.blocks.get(@blocks.size) is some(block) and block.passage_end == length {
    @fold(block.start, block.times()) catch _ { panic("this fold was made before") }
  } else if whole.in_lead[length] is some(first) {
    if not @has_same_next_lead(whole, first.call) { fail PutBackRefusal.lead_altered(first.call) }
    @ring_lead(first.call) catch _ { panic("this lead was rung before") }
  } else {
    @ring(whole.touch.changes[length]) catch _ { panic("this row was rung before") }
  }
}

// Returns whether this call would ring just the lead that `whole` has next. If that came home, it
// doesn't matter how the method's lead would go on.
fn Composition.has_same_next_lead(self, whole: Composition, call: Call) -> Bool {
  end = min(@touch.length() + whole.method.length(), whole.touch.length())
  taken = whole.touch.changes[@touch.length()..end]
  lead = @method.changes(call)
  came_home = whole.touch.rows[end] == whole.touch.rows[0]
  @method.has(call) and taken == if came_home { lead.first_items(taken.size) } else { lead[..] }
}

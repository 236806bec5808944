// Puts back what undo took. The composition from before the first undo has it all, in order, so
// that's the only thing to keep.
part of composition

pub type PutBackRefusal =
  | nothing_waiting
  // The method has changed since a lead with this call was taken, and would ring it differently.
  | lead_altered(Call)

// Says that `whole` is this composition and then any more rows, leads and folds, whatever its
// method.
pub spec fn Composition.is_on_way_to(self, whole: Composition) -> Bool {
  @touch.stage == whole.touch.stage
    and @touch.changes.is_prefix_of(whole.touch.changes)
    and @blocks.is_prefix_of(whole.blocks)
    and @in_lead.is_prefix_of(whole.in_lead)
    and not whole.is_inside_lead(@touch.changes.size)
    and every n in @blocks.size..whole.blocks.size {
      @touch.changes.size <= whole.blocks[n].passage_end
    }
}

// Makes the next row, lead or fold of `whole`, which is this composition as it was before any undo.
// The method may have changed since then.
pub fn Composition.put_back(edit self, whole: Composition) fails PutBackRefusal {
  proved require @is_on_way_to(whole)

  spec before = old self
  claim @is_on_way_to(whole) and @method == before.method
  claim if fails { identical(self, before) } else { before.touch.length() < @touch.length() }
  claim (fails :nothing_waiting) == (before.touch.length() == whole.touch.length())
  claim if fails :lead_altered(call) {
    whole.in_lead[@touch.length()]?.call == call and not whole.method.has_same_lead(@method, call)
  }

  length = @touch.length()
  if length == whole.touch.length() { fail PutBackRefusal.nothing_waiting }

  match whole.step_after(length, @blocks.size) {
    :fold(block) => {
      prove has_repeat(whole.touch, @touch, block.start, block.times())
        and not cuts_a_block(@blocks, block.start)
        and not @is_inside_lead(block.start)
      @fold(block.start, block.times()) catch _ {
        prove false  // `whole` has this very block, so it can't be refused.
        panic("this fold was made before")
      }

      proof repeats_agree(self, whole, before.blocks.size)
    }
    :lead(call, end) => {
      proof lead_runs_on_from(whole, length)
      if not @has_same_next_lead(whole, call, end) { fail PutBackRefusal.lead_altered(call) }

      prove has_lead_next(whole.touch, self, call)
      @ring_lead(call) catch _ {
        prove false  // `whole` has these very rows, so they can't be refused.
        panic("this lead was rung before")
      }

      proof home_is_the_end(@touch, whole.touch)
      prove @touch.length() == end
    }
    :row(change) => {
      proof can_continue(@touch, whole.touch)
      @ring(change) catch _ {
        prove false  // `whole` has this very row, so it can't be refused.
        panic("this row was rung before")
      }
    }
  }
}

// Returns whether this call would ring just the lead that `whole` has from here to row `end`. If
// that came home, it doesn't matter how the method's lead would go on.
fn Composition.has_same_next_lead(self, whole: Composition, call: Call, end: Size) -> Bool {
  taken = whole.touch.changes[@touch.length()..end]
  lead = @method.changes(call)
  came_home = whole.touch.rows[end] == whole.touch.rows[0]
  @method.has(call) and taken == if came_home { lead.first_items(taken.size) } else { lead[..] }
}

// A composition is a touch, together with the passages in it that were folded into blocks, and the
// leads of a method that it has.
part leads, steps, put_back, proofs/composition

import ./method { BadMethod, Call, Method, MethodText }
import ./row { Change, Row, Stage }
import ./touch {
  Refusal, Touch, can_continue, changes_settle_all, home_is_the_end, rows_follow_changes,
}

// How often a passage is rung in all, counting the first time.
pub type Times = Int where it >= 2

// The passage from row `start` to row `passage_end` is rung again and again until row `end`.
pub data Block { start: Size, passage_end: Size, end: Size } where start < passage_end < end

pub fn Block.length(self) -> Size { @passage_end - @start }

pub spec fn Block.is_whole(self) -> Bool { (@end - @start) % (@passage_end - @start) == 0 }

// This is the count that's saved, and that the chart shows.
pub fn Block.times(self) -> Size {
  claim if @is_whole() {
    result >= 2 and @start + (@passage_end - @start) * result == @end
  }

  (@end - @start) / @length()
}

// Blocks are in the order that they were folded, so one that's inside another comes before it.
// `in_lead` has an item for each change, even one that a fold repeats. It's none outside a lead.
pub type Composition {
  pub readonly touch: Touch,
  pub readonly blocks: List<Block>,
  pub readonly method: Method,
  pub readonly in_lead: List<InLead?>,
}
  claim every block in @blocks { block.end <= @touch.changes.size }
  claim every later in 0..@blocks.size {
    every earlier in 0..later { @blocks[earlier].end <= @blocks[later].passage_end }
  }
  // **Whole passages.** A block doesn't stop partway through its passage.
  claim every block in @blocks { block.is_whole() }
  // **No cuts.** A block is wholly inside a later one's passage, or wholly before it.
  claim every later in 0..@blocks.size {
    every earlier in 0..later {
      @blocks[later].start <= @blocks[earlier].start or @blocks[earlier].end <= @blocks[later].start
    }
  }
  // **Honest blocks.** What's shown as a repeat is the same changes as the time before.
  claim every block in @blocks {
    every n in block.passage_end..block.end {
      @touch.changes[n] == @touch.changes[n - (block.passage_end - block.start)]
    }
  }
  claim @method.stage == @touch.stage and @in_lead.size == @touch.changes.size
  // **Honest leads.** Each change in a lead is the one that the method has there for its call.
  claim every n in 0..@in_lead.size {
    if @in_lead[n] is some(mark) {
      @method.has(mark.call)
        and mark.at < @method.length()
        and @touch.changes[n] == @method.change(mark.call, mark.at)
    }
  }
  // **Whole leads.** A lead goes from its first change to its last, unless the bells come home.
  claim are_leads_in_order(@in_lead, @method.length())
  claim @touch.is_home() or not is_partway(@in_lead, @method.length(), @in_lead.size)
  // **Folded leads.** A block cuts no lead, and repeats the leads that its passage has.
  claim every block in @blocks {
    not is_partway(@in_lead, @method.length(), block.start)
      and not is_partway(@in_lead, @method.length(), block.passage_end)
      and not is_partway(@in_lead, @method.length(), block.end)
  }
  claim every block in @blocks {
    every n in block.passage_end..block.end {
      @in_lead[n] == @in_lead[n - (block.passage_end - block.start)]
    }
  }

pub type FoldRefusal =
  | no_passage
  | starts_inside_block
  | starts_inside_lead
  // The passage breaks a rule when it's rung for this time.
  | broken(time: Int, reason: Refusal)

pub fn Composition.new(stage: Stage) -> Composition {
  claim result.touch.stage == stage and result.touch.changes.is_empty()
  claim result.method.is_standard()

  Composition { touch: Touch.new(stage), blocks: [], method: Method.standard(stage), in_lead: [] }
}

pub fn Composition.ring(edit self, change: Change) fails Refusal {
  claim succeeds == (old @touch).allows(change)
  claim @touch.stage == old @touch.stage and @method == old @method
  claim if succeeds {
    @touch.changes == old @touch.changes + [change]
      and @blocks == old @blocks
      and @in_lead == old @in_lead + [none]
  }

  claim if succeeds { @changes_by_hand() == (old self).changes_by_hand() + 1 }
  claim if fails { identical(self, old self) }

  @touch.ring(change)
  @in_lead.push(none)
}

// A passage can hold whole blocks, but not part of one.
pub fn Composition.is_inside_block(self, number: Size) -> Bool {
  @blocks.any(block => block.start < number < block.end)
}

// Folds the passage from row `start` to the last row into a block.
pub fn Composition.fold(edit self, start: Size, times: Times) fails FoldRefusal {
  spec passage_end = (old @touch).changes.size

  claim if succeeds {
    @touch.changes.size == start + (passage_end - start) * times
      and @touch.changes[..passage_end] == old @touch.changes
      and @blocks == old @blocks + [Block { start, passage_end, end: @touch.changes.size }]
  }

  claim if succeeds { @blocks[@blocks.size - 1].times() == times }
  claim @changes_by_hand() == (old self).changes_by_hand()
  claim @touch.stage == old @touch.stage and @method == old @method
  claim if succeeds { (old @in_lead).is_prefix_of(@in_lead) }
  claim if fails { self == old self }

  // **True folds.** A touch is any rows that keep the rules. If there's one that has this passage
  // this often, the fold is accepted and makes its changes, unless it would cut a block or a lead.
  claim every wanted: Touch {
    if has_repeat(wanted, old @touch, start, times)
        and not cuts_a_block(old @blocks, start)
        and not (old self).is_inside_lead(start) {
      succeeds and @touch.changes.is_prefix_of(wanted.changes)
    }
  }

  if start >= @touch.length() { fail FoldRefusal.no_passage }
  if @is_inside_block(start) { fail FoldRefusal.starts_inside_block }
  if @is_inside_lead(start) { fail FoldRefusal.starts_inside_lead }

  // Reading a book makes every fold again, so copying the touch here would make that very slow.
  length = @touch.length()
  repeat_passage(edit @touch, start, times) catch reason {
    @touch.shorten_to(length)
    proof changes_settle_all(@touch, old @touch)
    fail reason
  }

  repeat_marks(edit @in_lead, start, times)
  proof repeats_keep_leads(old self, @touch.changes, @in_lead, start)
  @blocks.push(Block { start, passage_end: length, end: @touch.length() })
}

// Every repeat is rung a change at a time, so it meets the same checks as a row made by hand.
// A refusal leaves the rows that were rung before it.
fn repeat_passage(edit touch: Touch, start: Size, times: Times) fails FoldRefusal {
  require start < touch.changes.size

  spec before = old touch
  claim if succeeds {
    touch.changes.size == start + (before.changes.size - start) * times
  }

  claim touch.stage == before.stage
  claim repeats_passage(touch.changes, before.changes, start)
  claim every wanted: Touch {
    if has_repeat(wanted, before, start, times) {
      succeeds and touch.changes.is_prefix_of(wanted.changes)
    }
  }

  length = touch.length() - start
  for done in 1..times {
    invariant touch.changes.size == start + length * done

    // Every change that has been added is the one from a passage earlier.
    invariant repeats_passage(touch.changes, before.changes, start)
    invariant every wanted: Touch {
      if has_repeat(wanted, before, start, times) { touch.changes.is_prefix_of(wanted.changes) }
    }

    for offset in 0..length {
      invariant touch.changes.size == start + length * done + offset

      prove every wanted: Touch {
        if has_repeat(wanted, before, start, times) {
          touch.allows(touch.changes[touch.length() - length])
        }
      } by {
        can_continue(touch, wanted)
      }

      touch.ring(touch.changes[touch.length() - length]) catch reason {
        fail FoldRefusal.broken(done + 1, reason)
      }
    }
  }
}

pub spec fn cuts_a_block(blocks: [Block], start: Int) -> Bool {
  not every block in blocks { start <= block.start or block.end <= start }
}

// Says that `longer` begins as `original` does, and has rung the passage from row `start` on
// `times` times in all before it does anything else.
pub spec fn has_repeat(longer: Touch, original: Touch, start: Int, times: Int) -> Bool {
  end = start + (original.changes.size - start) * times
  longer.stage == original.stage
    and 0 <= end <= longer.changes.size
    and repeats_passage(longer.changes[..end], original.changes, start)
}

spec fn repeats_passage(longer: [Change], original: [Change], start: Int) -> Bool {
  0 <= start < original.size <= longer.size
    and longer[..original.size] == original
    and every n in original.size..longer.size { longer[n] == longer[n - (original.size - start)] }
}

// Takes back the last change, lead or fold. Undoing a fold leaves its passage, rung once.
pub fn Composition.undo(edit self) {
  spec was = old self

  claim @touch.stage == was.touch.stage and @method == was.method
  claim @in_lead == was.in_lead[..@touch.changes.size]
  claim @touch.rows.is_prefix_of(was.touch.rows)
  claim if was.blocks.first_where(block => block.end == was.touch.changes.size) is some(block) {
    @touch.changes == was.touch.changes[..block.passage_end] and @blocks + [block] == was.blocks
  } else if was.in_lead.last() is some(some(last)) {
    @touch.changes == was.touch.changes[..was.touch.changes.size - 1 - last.at]
      and @blocks == was.blocks
  } else {
    @touch.changes == was.touch.changes[..max(was.touch.changes.size - 1, 0)]
      and @blocks == was.blocks
  }

  claim every whole: Composition {
    if was.is_on_way_to(whole) { @is_on_way_to(whole) }
  }

  if @touch.length() == 0 { return }

  var length = @touch.length() - 1
  if @blocks.last() is some(block) and block.end == @touch.length() {
    length = block.passage_end
    _ = @blocks.pop()
  } else if @in_lead[length] is some(last) {
    proof lead_runs_up_to(@in_lead, @method.length(), length)
    length -= last.at
  }

  @touch.shorten_to(length)
  @in_lead.truncate(length)
}

// The same bells, rows, changes, blocks, leads and method.
pub spec fn Composition.is_same_as(self, other: Composition) -> Bool {
  @touch.stage == other.touch.stage
    and @touch.rows == other.touch.rows
    and @touch.changes == other.touch.changes
    and @blocks == other.blocks
    and @in_lead == other.in_lead
    and @method == other.method
}

// Counts the changes that the player rang, as rows or in leads, and not those that a fold repeats.
pub fn Composition.changes_by_hand(self) -> Int {
  claim never panics
  claim result == count_by_hand(@blocks, @touch.changes.size)

  proof repeats_add_up(@blocks, @touch.changes.size)
  @touch.length() - @blocks.sum(block => block.end - block.passage_end)
}

// Goes through the first `length` changes, and counts each that isn't one of a block's repeats.
pub spec fn count_by_hand(blocks: [Block], length: Int) -> Int {
  range_list(0, length).count(n => not is_repeated(blocks, n))
}

spec fn is_repeated(blocks: [Block], n: Int) -> Bool {
  any block in blocks { block.passage_end <= n < block.end }
}

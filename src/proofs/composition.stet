// Rules about several calls together, and lemmas. Nothing runs these, but they're proved.
part of composition

// **Undo costs nothing.** After a row, a lead or a fold, it gives back just what the player had
// before.
pub fn undo_takes_back_a_row(before: Composition, change: Change) -> ProofOnly<Bool> {
  claim result

  var after = copy before
  after.ring(change) catch _ { return proof_only(after.is_same_as(before)) }
  after.undo()
  proof_only(after.is_same_as(before))
}

pub fn undo_takes_back_a_lead(before: Composition, call: Call) -> ProofOnly<Bool> {
  claim result

  var after = copy before
  after.ring_lead(call) catch _ { return proof_only(after.is_same_as(before)) }
  after.undo()
  proof rows_follow_changes(after.touch, before.touch)
  proof_only(after.is_same_as(before))
}

pub fn undo_takes_back_a_fold(before: Composition, start: Size, times: Times) -> ProofOnly<Bool> {
  claim result

  var after = copy before
  after.fold(start, times) catch _ { return proof_only(after.is_same_as(before)) }
  after.undo()
  proof rows_follow_changes(after.touch, before.touch)
  proof_only(after.is_same_as(before))
}

// **Put back exactly.** Whenever the composition is as an undo left it, just what that undo took is
// put back, however much else is waiting. Only a method with a different lead can stop that.
pub fn put_back_reverses_undo(
  before: Composition,
  whole: Composition,
  now: Composition,
) -> ProofOnly<Bool> {
  proved require before.is_on_way_to(whole), before.touch.length() > 0

  claim result

  var undone = copy before
  undone.undo()
  if now.touch != undone.touch or now.blocks != undone.blocks or now.in_lead != undone.in_lead {
    return proof_only(true)
  }

  var after = copy now
  after.put_back(whole) catch reason {
    return proof_only(
      reason is :lead_altered(call) and not whole.method.has_same_lead(now.method, call)
    )
  }

  // A lead that's taken back from its end is the one that's put back from its start.
  proof lead_runs_up_to(whole.in_lead, whole.method.length(), before.touch.length() - 1)
  proof lead_runs_on_from(whole, now.touch.length())
  prove after.touch.length() == before.touch.length() and after.blocks.size == before.blocks.size
  proof rows_follow_changes(after.touch, before.touch)
  proof_only(
    after.touch.rows == before.touch.rows
      and after.blocks == before.blocks
      and after.in_lead == before.in_lead
      and after.changes_by_hand() == before.changes_by_hand()
  )
}

// **Exact leads.** Wherever a lead ends, the changes before it are just what its method and its
// call say. They're all of them, unless the bells came home first.
pub proof fn leads_are_exact(composition: Composition, end: Size, call: Call) {
  require end <= composition.touch.length(), composition.lead_ending_at(end) == call

  spec lead = composition.method.changes(call)
  spec rung = (composition.in_lead[end - 1]?.at else 0) + 1
  claim composition.method.has(call) and composition.touch.changes[end - rung..end] == lead[..rung]
  claim rung == lead.size or composition.touch.rows[end] == composition.touch.rows[0]
  claim not composition.is_inside_lead(end - rung)
  claim every n in end - rung + 1..end { composition.is_inside_lead(n) }

  lead_runs_up_to(composition.in_lead, composition.method.length(), end - 1)
}

// A change in a lead has all of that lead's earlier changes just before it.
proof fn lead_runs_up_to(marks: [InLead?], length: Int, number: Int) {
  require are_leads_in_order(marks, length), 0 <= number < marks.size

  claim if marks[number] is some(last) {
    last.at <= number and every n in number - last.at..=number {
      marks[n] is some(mark) and mark.call == last.call and mark.at == last.at - (number - n)
    }
  }

  if marks[number] is some(last) and last.at > 0 { lead_runs_up_to(marks, length, number - 1) }
}

// A change in a lead has the rest of that lead just after it, for as far as the changes go.
pub proof fn lead_runs_on_from(composition: Composition, start: Int) {
  require 0 <= start < composition.in_lead.size

  spec marks = composition.in_lead
  claim if marks[start] is some(first) and first.at == 0 {
    every n in start..min(start + composition.method.length(), marks.size) {
      marks[n] is some(mark) and mark.call == first.call and mark.at == n - start
    }
  }
}

// Repeating a passage of whole leads makes more whole leads, with the same changes.
proof fn repeats_keep_leads(before: Composition, changes: [Change], marks: [InLead?], start: Int) {
  spec size = before.in_lead.size
  spec method = before.method

  require repeats_passage(changes, before.touch.changes, start), marks.size == changes.size
  require before.in_lead.is_prefix_of(marks)
  require every n in size..marks.size { marks[n] == marks[n - (size - start)] }
  require not is_partway(marks, method.length(), start),
    not is_partway(marks, method.length(), size)

  claim are_leads_in_order(marks, method.length())
  claim every n in 0..marks.size {
    if marks[n] is some(mark) {
      method.has(mark.call)
        and mark.at < method.length()
        and changes[n] == method.change(mark.call, mark.at)
    }
  }

  decreases marks.size

  if marks.size > size {
    repeats_keep_leads(before, changes[..changes.size - 1], marks[..marks.size - 1], start)
  }
}

// Two compositions that have the same leads before a block's repeats have the same leads in them.
pub proof fn repeats_agree(this: Composition, that: Composition, index: Size) {
  require index < this.blocks.size,
    index < that.blocks.size,
    this.blocks[index] == that.blocks[index]

  spec block = this.blocks[index]

  require this.in_lead[..block.passage_end] == that.in_lead[..block.passage_end]

  claim every n in 0..block.end { this.in_lead[n] == that.in_lead[n] }
}

// No change is among the repeats of two blocks, so the repeats can be added up a block at a time.
proof fn repeats_add_up(blocks: [Block], length: Int) {
  require length >= 0, every block in blocks { block.end <= length }
  require every later in 0..blocks.size {
    every earlier in 0..later { blocks[earlier].end <= blocks[later].passage_end }
  }

  claim count_by_hand(blocks, length) == length - blocks.sum(block => block.end - block.passage_end)
  decreases (blocks.size, length)

  if length == 0 { return }

  if blocks.last() is some(last) and last.end == length {
    earlier = blocks[..blocks.size - 1]
    repeats_add_up(earlier, last.passage_end)
    prove every n in last.passage_end..=length {
      count_by_hand(blocks, n) == count_by_hand(blocks, last.passage_end)
    }
  } else {
    repeats_add_up(blocks, length - 1)
  }
}

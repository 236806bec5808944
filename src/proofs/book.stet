// What the saved steps mean, and why a book is read just as it was written.
part of book

// How many of a composition's changes and blocks have been made.
spec data Position { length: Int, blocks: Int }

spec fn position_of(composition: Composition) -> Position {
  Position { length: composition.touch.changes.size, blocks: composition.blocks.size }
}

// Returns how far into the composition these steps go, or none if they aren't its steps.
spec fn reached(steps: [Step], composition: Composition) -> Position? {
  step = steps.last() else return Position { length: 0, blocks: 0 }
  position_after(try reached(steps[..steps.size - 1], composition), step, composition)
}

// Returns none unless this step makes the composition's next change, lead or block.
spec fn position_after(from: Position, step: Step, composition: Composition) -> Position? {
  match step {
    :swap(keys) => {
      change = try composition.touch.changes.get(from.length)
      if not are_keys_of(keys, change) or composition.in_lead[from.length] is not none {
        return none
      }

      Position { length: from.length + 1, blocks: from.blocks }
    }
    :fold(fold) => {
      block = try composition.blocks.get(from.blocks)
      if block.start != fold.from_row or block.passage_end != from.length { return none }
      if block.end != block.start + (block.passage_end - block.start) * fold.times { return none }
      Position { length: block.end, blocks: from.blocks + 1 }
    }
    :lead(call) => {
      first = try try composition.in_lead.get(from.length)
      if first.call != call or first.at != 0 { return none }
      length = min(from.length + composition.method.length(), composition.touch.changes.size)
      Position { length, blocks: from.blocks }
    }
  }
}

spec fn are_keys_of(keys: [SwapKey], change: Change) -> Bool {
  (every gap in 0..change.swaps.size { change.swaps[gap] == keys.has(gap + 1) })
    and every later in 0..keys.size {
      every earlier in 0..later { keys[earlier] != keys[later] }
    }
}

spec fn are_steps_of(steps: [Step], composition: Composition) -> Bool {
  reached(steps, composition) == position_of(composition)
}

spec fn describes(saved: SavedEntry, composition: Composition) -> Bool {
  saved.bells == composition.touch.stage
    and is_method_of(saved.method, composition)
    and are_steps_of(saved.steps, composition)
}

spec fn is_method_of(saved: MethodText?, composition: Composition) -> Bool {
  if saved is some(text) { return composition.method.text == text }
  composition.method.is_standard() and not composition.has_leads()
}

spec fn describes_book(saved: SavedBook, book: Book) -> Bool {
  saved.compositions.size == book.entries.size and every n in 0..book.entries.size {
    saved.compositions[n].name == book.entries[n].name
      and describes(saved.compositions[n], book.entries[n].composition.value)
  }
}

pub spec fn Book.is_written_in(self, bytes: [u8]) -> Bool {
  text = json.unmarked(bytes)
  is_utf8(text) and any saved: SavedBook {
    json.means_as_saved(text, saved) and describes_book(saved, self)
  }
}

// Says that `original` has all that `partial` has, in the same order, under the same method.
// `is_on_way_to`, which is for putting back, differs in two ways. It allows another method, since
// the player can change that while steps wait. And it says that the rest of the original is whole
// steps, which here follows from `reached`.
spec fn is_start_of(partial: Composition, original: Composition) -> Bool {
  partial.touch.stage == original.touch.stage
    and partial.touch.changes.is_prefix_of(original.touch.changes)
    and partial.blocks.is_prefix_of(original.blocks)
    and partial.in_lead.is_prefix_of(original.in_lead)
    and partial.method == original.method
}

spec fn is_next_step(partial: Composition, step: Step, original: Composition) -> Bool {
  is_start_of(partial, original)
    and position_after(position_of(partial), step, original) is not none
}

// The original has this very row, block or lead, so the step meets the claim that says when
// `ring`, `fold` or `ring_lead` is accepted.
proof fn next_step_keeps_the_rules(partial: Composition, step: Step) {
  claim every original: Composition {
    if is_next_step(partial, step, original) {
      match step {
        :swap(keys) => {
          change = original.touch.changes[partial.touch.changes.size]
          partial.touch.allows(change) and change.has_gaps(keys.map(key => key - 1))
        }
        :fold(fold) => has_repeat(original.touch, partial.touch, fold.from_row, fold.times)
          and not cuts_a_block(partial.blocks, fold.from_row)
          and not partial.is_inside_lead(fold.from_row)
        :lead(call) => partial.method.has(call) and has_lead_next(original.touch, partial, call)
      }
    }
  } by {
    if step is :swap(_) { can_continue(partial.touch, original.touch) }
    if step is :lead(_) { lead_runs_on_from(original, partial.touch.changes.size) }
  }
}

proof fn reaches_on_the_way(steps: [Step], composition: Composition, count: Int) {
  require 0 <= count <= steps.size, reached(steps, composition) is not none

  claim reached(steps[..count], composition) is not none

  if count < steps.size {
    reaches_on_the_way(steps[..steps.size - 1], composition, count)
  }
}

// Steps that made part of a composition still make that part when more has been rung.
proof fn reaches_as_far(steps: [Step], partial: Composition, longer: Composition) {
  require is_start_of(partial, longer), reached(steps, partial) is not none

  claim reached(steps, longer) == reached(steps, partial)

  if steps.size == 0 { return }

  earlier = steps[..steps.size - 1]
  reaches_as_far(earlier, partial, longer)

  // A lead that stops early has come home, so nothing more can have been rung.
  if steps.last() is some(:lead(_)) and reached(earlier, partial) is some(from) {
    lead_runs_on_from(partial, from.length)
    home_is_the_end(partial.touch, longer.touch)
  }
}

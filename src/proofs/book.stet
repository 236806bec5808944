// What the saved steps mean, and why a book is read just as it was written.
part of book

// How many of a composition's changes and blocks have been made.
spec data Position { length: Int, blocks: Int }

spec fn position_of(composition: Composition) -> Position {
  Position { length: composition.touch.changes.size, blocks: composition.blocks.size }
}

// Returns how far into the composition these steps go, or none if they aren't its steps.
spec fn reached(steps: [Step], composition: Composition) -> Position? {
  step = steps.last() else return Position { length: 0, blocks: 0 }
  position_after(try reached(steps[..steps.size - 1], composition), step, composition)
}

// Returns none unless this step makes the composition's next change, lead or block.
spec fn position_after(from: Position, step: Step, composition: Composition) -> Position? {
  match step {
    :swap(keys) => {
      change = try composition.touch.changes.get(from.length)
      if not are_keys_of(keys, change) or composition.in_lead[from.length] is not none {
        return none
      }

      Position { length: from.length + 1, blocks: from.blocks }
    }
    :fold(fold) => {
      block = try composition.blocks.get(from.blocks)
      if block.start != fold.from_row or block.passage_end != from.length { return none }
      if block.end != block.start + (block.passage_end - block.start) * fold.times { return none }
      Position { length: block.end, blocks: from.blocks + 1 }
    }
    :lead(call) => {
      first = try try composition.in_lead.get(from.length)
      if first.call != call or first.at != 0 { return none }
      length = min(from.length + composition.method.length(), composition.touch.changes.size)
      Position { length, blocks: from.blocks }
    }
  }
}

spec fn are_keys_of(keys: [SwapKey], change: Change) -> Bool {
  (every gap in 0..change.swaps.size { change.swaps[gap] == keys.has(gap + 1) })
    and every later in 0..keys.size {
      every earlier in 0..later { keys[earlier] != keys[later] }
    }
}

spec fn are_steps_of(steps: [Step], composition: Composition) -> Bool {
  reached(steps, composition) == position_of(composition)
}

spec fn describes(saved: SavedEntry, composition: Composition) -> Bool {
  saved.bells == composition.touch.stage
    and is_method_of(saved.method, composition)
    and are_steps_of(saved.steps, composition)
}

spec fn is_method_of(saved: MethodText?, composition: Composition) -> Bool {
  if saved is some(text) { return composition.method.text == text }
  composition.method.is_standard() and not composition.has_leads()
}

spec fn describes_book(saved: SavedBook, book: Book) -> Bool {
  saved.compositions.size == book.entries.size and every n in 0..book.entries.size {
    saved.compositions[n].name == book.entries[n].name
      and describes(saved.compositions[n], book.entries[n].composition.value)
  }
}

pub spec fn Book.is_written_in(self, bytes: [u8]) -> Bool {
  text = json.unmarked(bytes)
  is_utf8(text) and any saved: SavedBook {
    json.means_as_saved(text, saved) and describes_book(saved, self)
  }
}

spec fn is_start_of(partial: Composition, original: Composition) -> Bool {
  partial.touch.stage == original.touch.stage
    and partial.touch.changes.is_prefix_of(original.touch.changes)
    and partial.blocks.is_prefix_of(original.blocks)
    and partial.in_lead.is_prefix_of(original.in_lead)
    and partial.method == original.method
}

proof fn reaches_on_the_way(steps: [Step], composition: Composition, count: Int) {
  require 0 <= count <= steps.size, reached(steps, composition) is not none

  claim reached(steps[..count], composition) is not none

  if count < steps.size {
    reaches_on_the_way(steps[..steps.size - 1], composition, count)
  }
}

// Steps that made part of a composition still make that part when more has been rung.
proof fn reaches_as_far(steps: [Step], partial: Composition, longer: Composition) {
  require is_start_of(partial, longer), reached(steps, partial) is not none

  claim reached(steps, longer) == reached(steps, partial)

  if steps.size == 0 { return }

  earlier = steps[..steps.size - 1]
  reaches_as_far(earlier, partial, longer)

  // A lead that stops early has come home, so nothing more can have been rung.
  if steps.last() is some(:lead(_)) and reached(earlier, partial) is some(from) {
    lead_runs_on_from(partial, from.length)
    home_is_the_end(partial.touch, longer.touch)
  }
}

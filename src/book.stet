// The book of saved compositions, and its file format. The file holds the steps that made each one
// and not its rows, so reading it rings every row again under the usual rules.
part proofs/book

import json { Json }
import ./composition {
  Composition, FoldRefusal, LeadRefusal, Times, cuts_a_block, has_lead_next, has_repeat,
  lead_runs_on_from, repeats_agree,
}
import ./method { BadMethod, Call, MethodText }
import ./row { Change, Stage, max_bells }
import ./touch { Refusal, can_continue, changes_settle_all, home_is_the_end, rows_follow_changes }

pub type Name = Text where not it.is_blank(), "a name can't be blank"

pub type Entry { pub readonly name: Name, pub readonly composition: Frozen<Composition> }
  // **Finished.** Only a composition that has come home is in the book.
  claim @composition.touch.is_home()

pub type Book { pub readonly entries: List<Entry> = [] }
  // No two compositions have the same name.
  claim every later in 0..@entries.size {
    every earlier in 0..later { @entries[earlier].name != @entries[later].name }
  }

pub type AddRefusal = not_finished | name_taken

pub fn Book.new() -> Book { Book {} }

pub fn Book.has_name(self, name: Str) -> Bool { @entries.any(entry => entry.name == name) }

// Returns whether the book has these very bells, rows, blocks, leads and method under this name.
pub fn Book.has(self, name: Str, composition: Composition) -> Bool {
  claim result == any entry in @entries {
    entry.name == name and entry.composition.is_same_as(composition)
  }

  prove every entry in @entries {
    if entry.composition.is_same_as(composition) { entry.composition.value == composition }
  } by {
    changes_settle_all(entry.composition.touch, composition.touch)
  }

  @entries.any(entry => entry.name == name and entry.composition.value == composition)
}

pub fn Book.add(edit self, name: Name, composition: Frozen<Composition>) fails AddRefusal {
  claim succeeds == (composition.touch.is_home() and not (old self).has_name(name))
  claim if succeeds {
    identical(@entries, old @entries + [Entry { name, composition }])
  }

  claim if fails { identical(self, old self) }

  if not composition.touch.is_home() { fail AddRefusal.not_finished }
  if @has_name(name) { fail AddRefusal.name_taken }
  @entries.push(Entry { name, composition })
}

// Returns the title, with a number after it if that's needed to make it new.
pub fn Book.unused_name(self, title: Str) -> Text {
  var name = copy title, number = 1
  while @has_name(name) {
    number += 1
    name = "{title} {number}"
  }

  name
}

// The first of the two places that a swap exchanges, which is also its key.
type SwapKey = Int where 1 <= it < max_bells

data SavedFold { from_row: Size, times: Times }
type Step = swap(List<SwapKey>) | fold(SavedFold) | lead(Call)
data SavedEntry { name: Name, bells: Stage, method: MethodText?, steps: List<Step> }
data SavedBook { compositions: List<SavedEntry> }

SavedBook is Json { is_saved = true }

// **It comes back as it was made.** Reading what was written succeeds, and gives the same book.
pub proof fn reads_back(book: Book) { claim Book.decode(book.encode()).is_same_as(book) }

pub spec fn Book.is_same_as(self, other: Book) -> Bool { are_same_entries(@entries, other.entries) }

spec fn are_same_entries(these: [Entry], those: [Entry]) -> Bool {
  these.size == those.size and every n in 0..these.size {
    these[n].name == those[n].name and these[n].composition.is_same_as(those[n].composition.value)
  }
}

pub fn Book.encode(self) -> Text {
  claim @is_written_in(result)

  compositions = @entries.map(entry => SavedEntry {
    name: entry.name,
    bells: entry.composition.touch.stage,
    method: method_to_save(entry.composition.value),
    steps: steps_of(entry.composition.value),
  })

  json.encode(SavedBook { compositions }) + "\n"
}

// A composition that has nothing to do with methods is saved without one.
fn method_to_save(composition: Composition) -> MethodText? {
  method = composition.method
  if composition.has_leads() or not method.is_standard() { method.text } else { none }
}

fn steps_of(composition: Composition) -> List<Step> {
  claim are_steps_of(result, composition)

  var steps = List<Step>(), length = 0, blocks = 0
  while length < composition.touch.length() {
    invariant reached(steps, composition) == Position { length, blocks }
    invariant 0 <= length <= composition.touch.length() and 0 <= blocks <= composition.blocks.size
    invariant not composition.is_inside_lead(length)
    invariant every block in composition.blocks[blocks..] { length <= block.passage_end }

    match composition.step_after(length, blocks) {
      :fold(block) => {
        steps.push(:fold(SavedFold { from_row: block.start, times: block.times() }))
        length = block.end
        blocks += 1
      }
      :lead(call, end) => {
        proof lead_runs_on_from(composition, length)
        steps.push(:lead(call))
        length = end
      }
      :row(change) => {
        steps.push(swap_step(change))
        length += 1
      }
    }
  }

  steps
}

fn swap_step(change: Change) -> Step {
  claim result is :swap(keys) and are_keys_of(keys, change) and keys.is_sorted()

  var keys = List<SwapKey>()
  for gap, is_swapped in change.swaps {
    if is_swapped { keys.push(gap + 1) }
  }

  :swap(keys)
}

pub type Fault =
  | bell_in_two_swaps
  | bad_change(Refusal)
  | bad_fold(FoldRefusal)
  | bad_lead(LeadRefusal)
  | bad_method(BadMethod)
  | leads_without_method
  | not_added(AddRefusal)

pub data BadEntry { name: Text, fault: Fault }

// One bad entry makes the whole book unreadable, since the next save would otherwise drop it.
pub fn Book.decode(bytes: [u8]) -> Book fails json.Error | BadEntry {
  claim every original: Book {
    if original.is_written_in(bytes) { succeeds and result.is_same_as(original) }
  }

  // **Read as written.** Each entry and each step in the text is in the book, and nothing else is.
  claim if succeeds { result.is_written_in(bytes) }

  file = json.decode_saved<SavedBook>(bytes)
  prove every original: Book {
    if original.is_written_in(bytes) { describes_book(file, original) }
  }

  var book = Book.new()
  for at, saved in file.compositions {
    invariant book.entries.size == at
    invariant every n in 0..at {
      file.compositions[n].name == book.entries[n].name
        and describes(file.compositions[n], book.entries[n].composition.value)
    }

    invariant every original: Book {
      if describes_book(file, original) { are_same_entries(book.entries, original.entries[..at]) }
    }

    composition = replay(saved) catch fault { fail BadEntry { name: saved.name, fault } }
    book.add(saved.name, Frozen.of(composition)) catch reason {
      fail BadEntry { name: saved.name, fault: :not_added(reason) }
    }
  }

  book
}

fn replay(saved: SavedEntry) -> Composition fails Fault {
  claim every original: Composition {
    if describes(saved, original) { succeeds and result.is_same_as(original) }
  }

  claim if succeeds { describes(saved, result) }

  var composition = Composition.new(saved.bells)
  if saved.method is some(text) {
    composition.set_method(text) catch reason { fail Fault.bad_method(reason) }
  }

  for at, step in saved.steps {
    invariant composition.touch.stage == saved.bells
      and are_steps_of(saved.steps[..at], composition)
    invariant every original: Composition {
      if describes(saved, original) {
        is_start_of(composition, original)
          and reached(saved.steps[..at], original) == position_of(composition)
      }
    }

    prove every original: Composition {
      if describes(saved, original) { reached(saved.steps[..at + 1], original) is not none }
    } by {
      reaches_on_the_way(saved.steps, original, at + 1)
    }

    spec before = composition
    take_step(edit composition, step)
    proof reaches_as_far(saved.steps[..at], before, composition)
  }

  prove every original: Composition {
    if describes(saved, original) { composition.is_same_as(original) }
  } by {
    rows_follow_changes(composition.touch, original.touch)
  }

  if saved.method is none and composition.has_leads() { fail Fault.leads_without_method }
  composition
}

fn take_step(edit composition: Composition, step: Step) fails Fault {
  spec before = old composition

  claim every original: Composition {
    if is_next_step(before, step, original) {
      succeeds
        and is_start_of(composition, original)
        and position_after(position_of(before), step, original) == position_of(composition)
    }
  } by {
    // A fold has the original's leads in its repeats, and a lead ends where the original's does.
    if succeeds and step is :fold(_) { repeats_agree(composition, original, before.blocks.size) }
    if succeeds and step is :lead(_) {
      lead_runs_on_from(original, before.touch.changes.size)
      home_is_the_end(composition.touch, original.touch)
    }
  }

  claim if succeeds {
    is_start_of(before, composition)
      and position_after(position_of(before), step, composition) == position_of(composition)
  }

  proof next_step_keeps_the_rules(before, step)
  match step {
    :swap(keys) => {
      change = Change.of(keys.map(key => key - 1)) else fail Fault.bell_in_two_swaps
      composition.ring(change) catch reason { fail Fault.bad_change(reason) }
    }
    :fold(fold) => {
      composition.fold(fold.from_row, fold.times) catch reason { fail Fault.bad_fold(reason) }
    }
    :lead(call) => {
      composition.ring_lead(call) catch reason { fail Fault.bad_lead(reason) }
    }
  }
}

// The book of saved compositions, and its file format. The file holds the steps that made each one
// and not its rows, so reading it rings every row again under the usual rules.
import json { Json }
import ./composition { Composition, FoldRefusal, Times }
import ./row { Change, Stage, max_bells }
import ./touch { Refusal }

pub type Name = Text where not it.is_blank(), "a name can't be blank"

pub type Entry { pub readonly name: Name, pub readonly composition: Frozen<Composition> }
  // **Finished.** Only a composition that has come home is in the book.
  claim @composition.touch.is_home()

pub type Book { pub readonly entries: List<Entry> = [] }

pub type AddRefusal = not_finished | name_taken

pub fn Book.new() -> Book { Book {} }

pub fn Book.has_name(self, name: Str) -> Bool { @entries.any(entry => entry.name == name) }

pub fn Book.add(edit self, name: Name, composition: Frozen<Composition>) fails AddRefusal {
  claim succeeds == (composition.touch.is_home() and not (old self).has_name(name))
  claim if succeeds {
    identical(@entries, old @entries + [Entry { name, composition }])
  }

  claim if fails { identical(self, old self) }

  if not composition.touch.is_home() { fail AddRefusal.not_finished }
  if @has_name(name) { fail AddRefusal.name_taken }
  @entries.push(Entry { name, composition })
}

// Returns the title, with a number after it if that's needed to make it new.
pub fn Book.unused_name(self, title: Str) -> Text {
  var name = copy title, number = 1
  while @has_name(name) {
    number += 1
    name = "{title} {number}"
  }

  name
}

// The first of the two places that a swap exchanges, which is also its key.
type SwapKey = Int where 1 <= it < max_bells

data SavedFold { from_row: Size, times: Times }
type Step = swap(List<SwapKey>) | fold(SavedFold)
data SavedEntry { name: Name, bells: Stage, steps: List<Step> }
data SavedBook { compositions: List<SavedEntry> }

SavedBook is Json { is_saved = true }

pub fn Book.encode(self) -> Text {
  compositions = @entries.map(entry => SavedEntry {
    name: entry.name,
    bells: entry.composition.touch.stage,
    steps: steps_of(entry.composition.value),
  })

  json.encode(SavedBook { compositions }) + "\n"
}

fn steps_of(composition: Composition) -> List<Step> {
  changes = composition.touch.changes
  var steps = List<Step>(), next = 0
  for block in composition.blocks {
    for change in changes[next..block.passage_end] { steps.push(swap_step(change)) }
    steps.push(:fold(SavedFold { from_row: block.start, times: block.times() }))
    next = block.end
  }

  for change in changes[next..] { steps.push(swap_step(change)) }
  steps
}

fn swap_step(change: Change) -> Step {
  var keys = List<SwapKey>()
  for gap, is_swapped in change.swaps {
    if is_swapped { keys.push(gap + 1) }
  }

  :swap(keys)
}

pub type Fault =
  | bell_in_two_swaps
  | bad_change(Refusal)
  | bad_fold(FoldRefusal)
  | not_added(AddRefusal)

pub data BadEntry { name: Text, fault: Fault }

// One bad entry makes the whole book unreadable, since the next save would otherwise drop it.
pub fn Book.decode(bytes: [u8]) -> Book fails json.Error | BadEntry {
  var book = Book.new()
  for saved in json.decode_saved<SavedBook>(bytes).compositions {
    composition = replay(saved) catch fault { fail BadEntry { name: saved.name, fault } }
    book.add(saved.name, Frozen.of(composition)) catch reason {
      fail BadEntry { name: saved.name, fault: :not_added(reason) }
    }
  }

  book
}

fn replay(saved: SavedEntry) -> Composition fails Fault {
  var composition = Composition.new(saved.bells)
  for step in saved.steps {
    match step {
      :swap(keys) => {
        change = Change.of(keys.map(key => key - 1)) else fail Fault.bell_in_two_swaps
        composition.ring(change) catch reason { fail Fault.bad_change(reason) }
      }
      :fold(fold) => {
        composition.fold(fold.from_row, fold.times) catch reason { fail Fault.bad_fold(reason) }
      }
    }
  }

  composition
}

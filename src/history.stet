// A board's composition, with what Backspace has taken from it and the name that it's saved under.
// A new row, lead or fold starts a new History, which forgets both.
import ./composition { Composition, PutBackRefusal }
import ./method { BadMethod, MethodText }

data SavedName { method: Frozen<MethodText>, name: Text }

// Compositions and methods are frozen because the interface copies its state for each key, and
// either can have 40,320 changes.
pub type History {
  pub readonly composition: Frozen<Composition>,
  // The composition before Backspace began on it. The steps that only this has are waiting for r.
  pub readonly whole: Frozen<Composition>,
  // The names that `whole` is saved under, by method. The player can take a step back, change the
  // method and put the step back. That's a different composition to the book, and can be saved too.
  names: List<SavedName> = [],
}
  // **Nothing stale.** What's waiting always goes on from the composition as it is.
  claim @composition.is_on_way_to(@whole.value)

// Nothing is waiting, and it isn't saved.
pub fn History.new(composition: Frozen<Composition>) -> History {
  claim result.composition == composition and result.whole == composition

  History { composition, whole: composition }
}

// Returns the name that the composition has in the book. It has none while any of it is waiting,
// and has it again once r brings it home.
pub fn History.saved_as(self) -> Text? {
  if not @composition.touch.is_home() { return none }

  // The screen asks this for every key, and a Map would hash the whole method each time.
  @names.last_where(saved => saved.method.value == @composition.method.text)?.name
}

pub fn History.set_saved_as(edit self, name: Text?) {
  require @composition.touch.is_home()

  method = @composition.method.text
  @names.retain(saved => saved.method.value != method)
  if name is some(text) {
    @names.push(SavedName { method: Frozen.of(method), name: text })
  }
}

pub fn History.set_method(edit self, text: MethodText) fails BadMethod {
  claim @whole == old @whole and @names == old @names

  @composition.edit_value(composition => composition.set_method(text))
}

pub fn History.undo(edit self) { @composition.edit_value(composition => composition.undo()) }

pub fn History.put_back(edit self) fails PutBackRefusal {
  whole = @whole
  @composition.edit_value(composition => composition.put_back(whole.value))
}

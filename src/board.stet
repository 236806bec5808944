// The composition that the player is working on, and what they can do to it.
import ./book { Entry }
import ./challenge { Challenge, solved_by }
import ./composition { Composition }
import ./folding { Folding }
import ./messages { explain, explain_fold, explain_lead, explain_put_back }
import ./method { BadMethod, Call, MethodText }
import ./row { Bell, Change, Gap, Stage, stage_name }

// What Backspace has taken, and r can put back.
pub data Waiting {
  // The composition before Backspace began on it.
  whole: Frozen<Composition>,
  // The names that it was saved under, by its method. Nothing else in it can change while it waits.
  names: Map<MethodText, Text> = Map(),
}

pub type Board {
  pub title: Text,
  pub challenge: Challenge? = none,
  // The interface copies its state for each key, and a composition can have 40,320 rows.
  pub readonly composition: Frozen<Composition>,
  // The name that the composition has in the book, until it's changed.
  pub saved_as: Text? = none,
  pub readonly waiting: Waiting? = none,
  // The swaps that have been chosen for the next row. They wait while a fold is being chosen.
  pub draft: Change = Change.empty(),
  pub cursor: Gap = 0,
  pub folding: Folding? = none,
  // Whether the chart has every row, or leaves out those inside leads and those that blocks repeat.
  pub shows_every_row: Bool = false,
  // How many rows the chart has been scrolled up from its end.
  pub scrolled_back: Size = 0,
  // This bell's trail stands out from the others.
  pub followed: Bell? = none,
  // Says why the last key did nothing.
  pub complaint: Text = "",
}
  // **Nothing stale.** What's waiting always goes on from the composition as it is.
  claim if @waiting is some(waiting) { @composition.is_on_way_to(waiting.whole.value) }

pub fn Board.new(stage: Stage) -> Board { Board.of(Frozen.of(Composition.new(stage))) }

pub fn Board.of(composition: Frozen<Composition>) -> Board {
  Board { title: stage_name(composition.touch.stage), composition }
}

pub fn Board.for_challenge(challenge: Challenge) -> Board {
  Board { ..Board.new(challenge.stage), title: challenge.title, challenge }
}

pub fn Board.for_entry(entry: Entry) -> Board {
  Board {
    title: entry.name,
    challenge: solved_by(entry.composition.value).last(),
    composition: entry.composition,
    saved_as: entry.name,
  }
}

pub fn Board.has_unsaved_rows(self) -> Bool {
  @composition.touch.length() > 0 and @saved_as is none
}

pub fn Board.stage(self) -> Stage { @composition.touch.stage }

pub fn Board.is_home(self) -> Bool { @composition.touch.is_home() }

// While a fold is being chosen, the screen shows what it would make.
pub fn Board.shown(self) -> Frozen<Composition> {
  if @folding?.outcome is some(:folded(folded)) { folded } else { @composition }
}

pub fn Board.move_cursor(edit self, step: Int) {
  @scrolled_back = 0
  @cursor = (@cursor + step).floor_mod(@stage() - 1)
}

// This also scrolls to the end, so that nothing is edited out of sight.
fn Board.set_draft(edit self, draft: Change) {
  @draft = draft
  @scrolled_back = 0
}

pub fn Board.toggle(edit self, gap: Gap) {
  if @is_home() { return @complain(explain(:already_home)) }
  if gap >= @stage() - 1 { return @complain(explain(:no_such_bell)) }

  var draft = copy @draft
  draft.toggle(gap)
  @set_draft(draft)
  @cursor = gap
}

// Chooses every pair from the front, or if that's chosen already, every pair after the first bell.
pub fn Board.swap_all(edit self) {
  if @is_home() { return @complain(explain(:already_home)) }

  from_front = Change.every_pair(@stage(), 0)
  @set_draft(if @draft == from_front { Change.every_pair(@stage(), 1) } else { from_front })
}

pub fn Board.ring(edit self) {
  draft = @draft
  @composition.edit_value(composition => composition.ring(draft)) catch reason {
    return @complain(explain(reason))
  }

  @waiting = none
  @set_draft(Change.empty())
}

pub fn Board.ring_lead(edit self, call: Call) {
  @composition.edit_value(composition => composition.ring_lead(call)) catch reason {
    return @complain(explain_lead(reason))
  }

  @waiting = none
  @set_draft(Change.empty())
}

pub fn Board.set_method(edit self, text: MethodText) fails BadMethod {
  claim @waiting == old @waiting

  @composition.edit_value(composition => composition.set_method(text))
}

// Clears the chosen swaps if there are any, and otherwise takes back a row, a lead or a fold.
pub fn Board.undo(edit self) {
  claim if (old @draft).is_empty() {
    @waiting?.whole == ((old @waiting)?.whole else old @composition)
  } else {
    @waiting == old @waiting and @composition == old @composition
  }

  if @draft.is_empty() {
    var waiting = @waiting.take() else Waiting { whole: @composition }
    if @saved_as.take() is some(name) { waiting.names[@composition.method.text] = name }
    @waiting = waiting
    @composition.edit_value(composition => composition.undo())
  }

  @set_draft(Change.empty())
}

// Puts back the row, lead or fold that `undo` last took.
pub fn Board.put_back(edit self) {
  spec before = old self

  claim @waiting?.whole == before.waiting?.whole
    and @composition.method == before.composition.method

  // Only a change of method can keep something waiting.
  claim if before.waiting?.whole is some(whole) and whole.method == @composition.method {
    before.composition.touch.length() < @composition.touch.length()
      or before.composition.touch.length() == whole.touch.length()
  }

  // **Nothing else.** If nothing comes back, only the complaint changes.
  claim if @composition.touch.length() == before.composition.touch.length() {
    self == Board { ..before, complaint: @complaint }
  } else {
    @draft.is_empty()
      and self == Board {
        ..before,
        composition: @composition,
        saved_as: @saved_as,
        waiting: @waiting,
        draft: @draft,
        scrolled_back: 0,
      }
  }

  edit waiting = @waiting else return @complain(explain_put_back(:nothing_waiting))
  @composition.edit_value(composition => composition.put_back(waiting.whole.value)) catch reason {
    return @complain(explain_put_back(reason))
  }

  // A saved composition ends at home, so by then all of it is back.
  if @composition.touch.is_home() {
    @saved_as = waiting.names.swap_remove(@composition.method.text)
  }

  @set_draft(Change.empty())
}

pub fn Board.begin_fold(edit self) {
  if @is_home() { return @complain(explain(:already_home)) }
  if @composition.touch.length() == 0 { return @complain(explain_fold(:no_passage)) }

  @scrolled_back = 0
  @folding = Folding.new(@composition.value)
}

// A fold that's refused stays on the screen, to be corrected.
pub fn Board.finish_fold(edit self) {
  if @folding?.outcome is some(:folded(folded)) {
    @composition = folded
    @waiting = none
    @folding = none
    @set_draft(Change.empty())
  }
}

// Goes through the bells in turn, and then back to following none.
pub fn Board.follow_next_bell(edit self) {
  next = (@followed else 0) + 1
  @followed = if next <= @stage() { next } else { none }
}

pub fn Board.complain(edit self, complaint: Str) { @complaint = complaint }

// The composition that the player is working on, and what they can do to it.
import ./book { Entry }
import ./challenge { Challenge, solved_by }
import ./composition { Composition }
import ./folding { Folding }
import ./history { History }
import ./messages { explain, explain_fold, explain_lead, explain_put_back }
import ./method { BadMethod, Call, MethodText }
import ./row { Bell, Change, Gap, Stage, stage_name }

pub type Board {
  pub title: Text,
  pub challenge: Challenge? = none,
  pub readonly history: History,
  // The swaps that have been chosen for the next row. They wait while a fold is being chosen.
  pub draft: Change = Change.empty(),
  pub cursor: Gap = 0,
  pub folding: Folding? = none,
  // Whether the chart has every row, or leaves out those inside leads and those that blocks repeat.
  pub shows_every_row: Bool = false,
  // How many rows the chart has been scrolled up from its end.
  pub scrolled_back: Size = 0,
  // This bell's trail stands out from the others.
  pub followed: Bell? = none,
  // Says why the last key did nothing.
  pub complaint: Text = "",
}

pub fn Board.new(stage: Stage) -> Board { Board.of(Frozen.of(Composition.new(stage))) }

pub fn Board.of(composition: Frozen<Composition>) -> Board {
  Board { title: stage_name(composition.touch.stage), history: History.new(composition) }
}

pub fn Board.for_challenge(challenge: Challenge) -> Board {
  Board { ..Board.new(challenge.stage), title: challenge.title, challenge }
}

pub fn Board.for_entry(entry: Entry) -> Board {
  var history = History.new(entry.composition)
  history.set_saved_as(entry.name)
  Board { title: entry.name, challenge: solved_by(entry.composition.value).last(), history }
}

pub fn Board.composition(self) -> read Frozen<Composition> { @history.composition }

pub fn Board.saved_as(self) -> Text? { @history.saved_as() }

pub fn Board.set_saved_as(edit self, name: Text?) { @history.set_saved_as(name) }

pub fn Board.has_unsaved_rows(self) -> Bool {
  @composition().touch.length() > 0 and @saved_as() is none
}

pub fn Board.stage(self) -> Stage { @composition().touch.stage }

pub fn Board.is_home(self) -> Bool { @composition().touch.is_home() }

// While a fold is being chosen, the screen shows what it would make.
pub fn Board.shown(self) -> Frozen<Composition> {
  if @folding?.outcome is some(:folded(folded)) { folded } else { @composition() }
}

pub fn Board.move_cursor(edit self, step: Int) {
  @scrolled_back = 0
  @cursor = (@cursor + step).floor_mod(@stage() - 1)
}

// This also scrolls to the end, so that nothing is edited out of sight.
fn Board.set_draft(edit self, draft: Change) {
  @draft = draft
  @scrolled_back = 0
}

pub fn Board.toggle(edit self, gap: Gap) {
  if @is_home() { return @complain(explain(:already_home)) }
  if gap >= @stage() - 1 { return @complain(explain(:no_such_bell)) }

  var draft = copy @draft
  draft.toggle(gap)
  @set_draft(draft)
  @cursor = gap
}

// Chooses every pair from the front, or if that's chosen already, every pair after the first bell.
pub fn Board.swap_all(edit self) {
  if @is_home() { return @complain(explain(:already_home)) }

  from_front = Change.every_pair(@stage(), 0)
  @set_draft(if @draft == from_front { Change.every_pair(@stage(), 1) } else { from_front })
}

// Every new row, lead or fold ends here. It forgets what was waiting, and drops the chosen swaps.
fn Board.go_on_to(edit self, next: Frozen<Composition>) {
  @history = History.new(next)
  @set_draft(Change.empty())
}

pub fn Board.ring(edit self) {
  var next = copy @composition().value
  next.ring(@draft) catch reason { return @complain(explain(reason)) }
  @go_on_to(Frozen.of(next))
}

pub fn Board.ring_lead(edit self, call: Call) {
  var next = copy @composition().value
  next.ring_lead(call) catch reason { return @complain(explain_lead(reason)) }
  @go_on_to(Frozen.of(next))
}

pub fn Board.set_method(edit self, text: MethodText) fails BadMethod {
  claim @history.whole == old @history.whole

  @history.set_method(text)
}

// Clears the chosen swaps if there are any, and otherwise takes back a row, a lead or a fold.
pub fn Board.undo(edit self) {
  claim @history.whole == old @history.whole
  claim if not (old @draft).is_empty() { @history == old @history }

  if @draft.is_empty() { @history.undo() }
  @set_draft(Change.empty())
}

// Puts back the row, lead or fold that `undo` last took.
pub fn Board.put_back(edit self) {
  spec before = old self
  spec whole = before.history.whole
  spec length = before.composition().touch.length()

  claim @history.whole == whole and @composition().method == before.composition().method

  // Only a change of method can keep something waiting, and only a lead that it alters.
  claim length < @composition().touch.length()
    or length == whole.touch.length()
    or (whole.in_lead[length] is some(first)
      and not whole.method.has_same_lead(@composition().method, first.call))

  // **Nothing else.** If nothing comes back, only the complaint changes.
  claim if @composition().touch.length() == length {
    self == Board { ..before, complaint: @complaint }
  } else {
    @draft.is_empty()
      and self == Board { ..before, history: @history, draft: @draft, scrolled_back: 0 }
  }

  @history.put_back() catch reason { return @complain(explain_put_back(reason)) }
  @set_draft(Change.empty())
}

pub fn Board.begin_fold(edit self) {
  if @is_home() { return @complain(explain(:already_home)) }
  if @composition().touch.length() == 0 { return @complain(explain_fold(:no_passage)) }

  @scrolled_back = 0
  @folding = Folding.new(@composition().value)
}

// A fold that's refused stays on the screen, to be corrected.
pub fn Board.finish_fold(edit self) {
  if @folding?.outcome is some(:folded(folded)) {
    @go_on_to(folded)
    @folding = none
  }
}

// Goes through the bells in turn, and then back to following none.
pub fn Board.follow_next_bell(edit self) {
  next = (@followed else 0) + 1
  @followed = if next <= @stage() { next } else { none }
}

pub fn Board.complain(edit self, complaint: Str) { @complaint = complaint }

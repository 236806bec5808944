// The composition that the player is working on, and what they can do to it.
import ./composition { Composition }
import ./row { Bell, Change, Gap, Stage }
import ./touch { Refusal }

pub data Board {
  // The interface copies its state for each key, and a composition can have 40,320 rows.
  composition: Frozen<Composition>,
  // The swaps that have been chosen for the next row.
  draft: Change = Change.empty(),
  cursor: Gap = 0,
  // This bell's trail stands out from the others.
  followed: Bell? = none,
  // Says why the last key did nothing.
  complaint: Text = "",
}

pub fn Board.new(stage: Stage) -> Board { Board { composition: Frozen.of(Composition.new(stage)) } }

pub fn Board.stage(self) -> Stage { @composition.touch.stage }

pub fn Board.is_home(self) -> Bool { @composition.touch.is_home() }

pub fn Board.move_cursor(edit self, by: Int) { @cursor = (@cursor + by).floor_mod(@stage() - 1) }

pub fn Board.toggle(edit self, gap: Gap) {
  if @is_home() { return @complain(explain(:already_home)) }
  if gap >= @stage() - 1 { return @complain(explain(:no_such_bell)) }

  @cursor = gap
  @draft.toggle(gap)
}

// Chooses every pair from the front, or if that's chosen already, every pair after the first bell.
pub fn Board.swap_all(edit self) {
  if @is_home() { return @complain(explain(:already_home)) }

  from_front = Change.every_pair(@stage(), 0)
  @draft = if @draft == from_front { Change.every_pair(@stage(), 1) } else { from_front }
}

pub fn Board.ring(edit self) {
  draft = @draft
  @composition.edit_value(composition => composition.ring(draft)) catch reason {
    return @complain(explain(reason))
  }

  @draft = Change.empty()
}

// Clears the chosen swaps if there are any, and otherwise takes back a row or a fold.
pub fn Board.undo(edit self) {
  if @draft.is_empty() { @composition.edit_value(composition => composition.undo()) }
  @draft = Change.empty()
}

// Goes through the bells in turn, and then back to following none.
pub fn Board.follow_next_bell(edit self) {
  next = (@followed else 0) + 1
  @followed = if next <= @stage() { next } else { none }
}

fn Board.complain(edit self, complaint: Str) { @complaint = complaint }

pub fn explain(reason: Refusal) -> Text {
  match reason {
    :already_home => "The bells are home, so no row can follow. Backspace undoes."
    :nothing_swapped => "Swap at least one pair, or the row would repeat."
    :no_such_bell => "There's no pair of bells there."
    :repeat(repeat) => "{repeat.row.digits()} has been rung already, at row {repeat.earlier}."
  }
}

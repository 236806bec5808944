// A fold that the player is still choosing, and what would come of it.
import ./composition { Composition, FoldRefusal, Times }

pub type Outcome = folded(Frozen<Composition>) | refused(FoldRefusal)

// The passage runs from row `start` to the last row.
pub type Folding {
  pub readonly start: Size,
  pub readonly times: Times,
  pub readonly outcome: Outcome,
}

pub fn Folding.new(composition: Composition, start: Size = 0, times: Times = 2) -> Folding {
  var folded = copy composition
  folded.fold(start, times) catch reason {
    return Folding { start, times, outcome: :refused(reason) }
  }

  Folding { start, times, outcome: :folded(Frozen.of(folded)) }
}

// Returns the nearest row above or below this one at which a passage can begin.
fn next_start(composition: Composition, from: Size, step: Int) -> Size? {
  var start = from + step
  while 0 <= start < composition.touch.length() {
    if not composition.is_inside_block(start) and not composition.is_inside_lead(start) {
      return start
    }

    start += step
  }

  none
}

// The count goes back to 2, but only if the start moves.
fn Folding.set_start(edit self, composition: Composition, start: Size) {
  if start != @start { self = Folding.new(composition, start) }
}

// Goes this many steps up or down the rows at which a passage can begin, or as far as they go.
pub fn Folding.move_start(edit self, composition: Composition, steps: Int) {
  var start = @start
  for _ in 0..steps.abs() {
    start = next_start(composition, start, steps.sign()) else break
  }

  @set_start(composition, start)
}

pub fn Folding.move_to_first_start(edit self, composition: Composition) {
  @set_start(composition, 0)
}

pub fn Folding.move_to_last_start(edit self, composition: Composition) {
  last = next_start(composition, composition.touch.length(), -1)
  @set_start(composition, last else panic("a passage can always begin at row 0"))
}

// The count stops at the first that's refused, since every higher one has the same bad row.
pub fn Folding.repeat_more(edit self, composition: Composition) {
  if @outcome is :folded(_) { self = Folding.new(composition, @start, @times + 1) }
}

pub fn Folding.repeat_less(edit self, composition: Composition) {
  if @times > 2 { self = Folding.new(composition, @start, @times - 1) }
}

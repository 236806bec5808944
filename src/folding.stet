// A fold that the player is still choosing, and what would come of it.
import ./composition { Composition, FoldRefusal, Times }

pub type Outcome = folded(Frozen<Composition>) | refused(FoldRefusal)

// The passage runs from row `start` to the last row.
pub type Folding {
  pub readonly start: Size,
  pub readonly times: Times,
  pub readonly outcome: Outcome,
}

pub fn Folding.new(composition: Composition, start: Size = 0, times: Times = 2) -> Folding {
  var folded = copy composition
  folded.fold(start, times) catch reason {
    return Folding { start, times, outcome: :refused(reason) }
  }

  Folding { start, times, outcome: :folded(Frozen.of(folded)) }
}

// Moves the start to the nearest row above or below at which a passage can begin.
pub fn Folding.move_start(edit self, composition: Composition, step: Int) {
  var start = @start + step
  while 0 <= start < composition.touch.length() {
    if not composition.is_inside_block(start) and not composition.is_inside_lead(start) {
      self = Folding.new(composition, start)
      return
    }

    start += step
  }
}

// The count stops at the first that's refused, since every higher one has the same bad row.
pub fn Folding.repeat_more(edit self, composition: Composition) {
  if @outcome is :folded(_) { self = Folding.new(composition, @start, @times + 1) }
}

pub fn Folding.repeat_less(edit self, composition: Composition) {
  if @times > 2 { self = Folding.new(composition, @start, @times - 1) }
}

// A row is one order of the bells, and a change is the swaps that turn it into the next.
// In the code, places count from 0. On the screen they count from 1.

pub const min_bells = 3
pub const max_bells = 8

// How many bells are being rung.
pub type Stage = Int where min_bells <= it <= max_bells

pub table stage_name(stage: Stage) -> Str {
  3    => "Singles"
  4    => "Minimus"
  5    => "Doubles"
  6    => "Minor"
  7    => "Triples"
  else => "Major"
}

// Returns how many different rows there are.
pub fn extent(stage: Stage) -> Int {
  var rows = 1
  for bells in 2..=stage { rows *= bells }
  rows
}

// Bell 1 is the lightest, which ringers call the treble.
pub type Bell = Int where 1 <= it <= max_bells

// Gap g is between places g and g + 1.
pub type Gap = Int where 0 <= it < max_bells - 1

pub type Change { pub readonly swaps: [Bool; max_bells - 1] }
  // No bell is in two swaps.
  claim every gap in 1..@swaps.size { not (@swaps[gap - 1] and @swaps[gap]) }

pub fn Change.empty() -> Change { Change { swaps: [false; max_bells - 1] } }

// Returns none if a bell would be in two of the swaps.
pub fn Change.of(gaps: [Gap]) -> Change? {
  claim every wanted: Change {
    if wanted.has_gaps(gaps) { result == wanted }
  }

  claim if result is some(change) { change.has_gaps(gaps) }

  var change = Change.empty()
  for at, gap in gaps {
    invariant every wanted: Change {
      if wanted.has_gaps(gaps) {
        change.swaps.count(is_swapped => is_swapped) == at and every each_gap in 0..max_bells - 1 {
          change.swaps[each_gap] == gaps[..at].has(each_gap)
        }
      }
    }

    // A gap that's given twice, or beside another, leaves too few swaps for good.
    invariant change.swaps.count(is_swapped => is_swapped) <= at
    invariant if change.swaps.count(is_swapped => is_swapped) == at { change.has_gaps(gaps[..at]) }

    change.toggle(gap)
  }

  if change.swaps.count(is_swapped => is_swapped) == gaps.size { change } else { none }
}

// Says that these are just the gaps that the change swaps, each once, in any order.
pub spec fn Change.has_gaps(self, gaps: [Gap]) -> Bool {
  (every gap in 0..@swaps.size { @swaps[gap] == gaps.has(gap) }) and every later in 0..gaps.size {
    every earlier in 0..later { gaps[earlier] != gaps[later] }
  }
}

// Returns the change that swaps as many pairs as it can, from this gap on.
pub fn Change.every_pair(stage: Stage, first: Gap) -> Change {
  var change = Change.empty()
  for gap in first..stage - 1 by 2 { change.toggle(gap) }
  change
}

// Returns every change that fits the stage, including the empty one.
pub fn Change.all(stage: Stage) -> List<Change> {
  claim every change: Change {
    if change.fits(stage) { result.has(change) }
  }

  var changes: List<Change> = [Change.empty()]
  for gap in 0..stage - 1 {
    invariant every change: Change {
      if change.stops_before(gap) { changes.has(change) }
    }

    spec earlier = changes
    for index in 0..changes.size {
      invariant every n in 0..index { changes.has(earlier[n].toggled(gap)) }

      changes.push_unique(changes[index].toggled(gap))
    }

    // A change that swaps this pair was made from the one that doesn't.
    prove every change: Change {
      if change.stops_before(gap + 1) and change.swaps[gap] {
        change.toggled(gap).stops_before(gap) and change.toggled(gap).toggled(gap) == change
      }
    }
  }

  changes
}

spec fn Change.stops_before(self, gap: Size) -> Bool {
  every later in gap..@swaps.size { not @swaps[later] }
}

fn Change.toggled(self, gap: Gap) -> Change {
  var change = self
  change.toggle(gap)
  change
}

pub fn Change.is_empty(self) -> Bool {
  claim result == every gap in 0..@swaps.size { not @swaps[gap] }

  not @swaps.has(true)
}

// Turns a swap on or off. Turning it on drops any swap that shares a bell with it.
pub fn Change.toggle(edit self, gap: Gap) {
  if gap > 0 { @swaps[gap - 1] = false }
  if gap + 1 < @swaps.size { @swaps[gap + 1] = false }
  @swaps[gap] = not @swaps[gap]
}

// Returns whether this change only moves bells that the stage has.
pub fn Change.fits(self, stage: Stage) -> Bool {
  claim result == every gap in 0..@swaps.size {
    if @swaps[gap] { gap + 1 < stage }
  }

  not @swaps[stage - 1..].has(true)
}

// Returns the place that the bell in this one moves to.
pub fn Change.destination(self, place: Size) -> Size {
  require place < max_bells

  if place < @swaps.size and @swaps[place] { return place + 1 }
  if place > 0 and @swaps[place - 1] { return place - 1 }
  place
}

pub type Row { pub readonly bells: List<Bell> }
  claim min_bells <= @bells.size <= max_bells
  // **Each bell once.** There are as many places as bells, and no bell is in two of them.
  claim every place in 0..@bells.size { @bells[place] <= @bells.size }
  claim every second in 0..@bells.size {
    every first in 0..second { @bells[first] != @bells[second] }
  }

pub spec fn no_bell_jumps(before: Row, after: Row) -> Bool {
  every from in 0..before.bells.size {
    every to in 0..after.bells.size {
      if before.bells[from] == after.bells[to] { -1 <= to - from <= 1 }
    }
  }
}

// The opening row, which ringers call rounds.
pub fn Row.rounds(stage: Stage) -> Row {
  claim result.bells.size == stage
  claim every place in 0..stage { result.bells[place] == place + 1 }

  Row { bells: List.filled_by(stage, place => place + 1) }
}

// Reads a row that's written in the program, such as "135246".
pub fn Row.written(digits: Str) -> Row {
  bells: List<Bell> = digits.bytes.map(digit => Bell.of(digit - '0') else panic("not a bell"))
  if not min_bells <= bells.size <= max_bells { panic("not a stage") }
  for place, bell in bells {
    if bell > bells.size or bells[..place].has(bell) { panic("not a row") }
  }

  Row { bells }
}

pub fn Row.stage(self) -> Stage { @bells.size }

pub fn Row.after(self, change: Change) -> Row {
  require change.fits(@stage())

  claim result.bells.size == @bells.size
  claim every place in 0..@bells.size { result.bells[change.destination(place)] == @bells[place] }
  claim every gap in 0..@bells.size - 1 {
    change.swaps[gap] == (result.bells[gap] == @bells[gap + 1])
  }

  claim no_bell_jumps(self, result)

  // Bells move in pairs, so the place that one goes to is where its replacement comes from.
  Row { bells: List.filled_by(@bells.size, place => @bells[change.destination(place)]) }
}

// Returns the place that this bell is in.
pub fn Row.place_of(self, bell: Bell) -> Size {
  require bell <= @bells.size

  claim never panics
  claim result < @bells.size and @bells[result] == bell

  // With no bell in two places, every bell is needed to fill them all.
  proof pigeonhole_in_range(@bells, each_bell => each_bell, 1, @bells.size + 1)
  @bells.find(bell) else panic("a row has every bell")
}

// The row as ringers write it, such as "135246".
pub fn Row.digits(self) -> Text { @bells.map(bell => "{bell}").join("") }

import ./row { Change, Gap }

pub fn toggled(gaps: [Gap]) -> Change {
  var change = Change.empty()
  for gap in gaps { change.toggle(gap) }
  change
}

// Reads a change as its keys, so "13" swaps places 1 and 2, and places 3 and 4.
pub fn swapping(keys: Str) -> Change { toggled(keys.bytes.map(key => Int(key - '1'))) }

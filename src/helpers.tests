import ./composition { Composition }
import ./row { Change, Gap, Stage }

pub fn toggled(gaps: [Gap]) -> Change {
  var change = Change.empty()
  for gap in gaps { change.toggle(gap) }
  change
}

// Reads a change as its keys, so "13" swaps places 1 and 2, and places 3 and 4.
pub fn swapping(keys: Str) -> Change { toggled(keys.bytes.map(key => Int(key - '1'))) }

// Each word is a change, as for `swapping`, or a fold. "4x3" folds the passage from row 4 on, to be
// rung 3 times.
pub fn composed(stage: Stage, words: Str) -> Composition {
  var composition = Composition.new(stage)
  for word in words.words() {
    if word.cut('x') is (start, some(times)) {
      composition.fold(start.to_int() else panic("no start"), times.to_int() else panic("no count"))
    } else {
      composition.ring(swapping(word))
    }
  }

  composition
}

import ./composition { Composition }
import ./row { Change, Gap, Stage }

// What a terminal sends for these keys.
pub const up = "\x1b[A"
pub const down = "\x1b[B"
pub const right = "\x1b[C"
pub const left = "\x1b[D"
pub const home = "\x1b[H"
pub const escape = "\x1b"
pub const backspace = "\x7f"

pub fn toggled(gaps: [Gap]) -> Change {
  var change = Change.empty()
  for gap in gaps { change.toggle(gap) }
  change
}

// Reads a change as its keys, so "13" swaps places 1 and 2, and places 3 and 4.
pub fn swapping(keys: Str) -> Change { toggled(keys.bytes.map(key => Int(key - '1'))) }

// Each word is a change, as for `swapping`, or a fold. "4x3" folds the passage from row 4 on, to be
// rung 3 times.
pub fn composed(stage: Stage, words: Str) -> Composition {
  var composition = Composition.new(stage)
  for word in words.words() {
    if word.cut('x') is (start, some(times)) {
      composition.fold(start.to_int() else panic("no start"), times.to_int() else panic("no count"))
    } else {
      composition.ring(swapping(word))
    }
  }

  composition
}

// A short way to write compositions in tests, and some that several tests use.
import ./composition { Composition }
import ./method { Call, MethodText }
import ./row { Change, Gap, Stage }

pub fn toggled(gaps: [Gap]) -> Change {
  var change = Change.empty()
  for gap in gaps { change.toggle(gap) }
  change
}

// Reads a change as its keys, so "13" swaps places 1 and 2, and places 3 and 4.
pub fn gaps_swapped(keys: Str) -> List<Gap> { keys.bytes.map(key => Int(key - '1')) }

pub fn swapping(keys: Str) -> Change { toggled(gaps_swapped(keys)) }

pub type Word = change(List<Gap>) | lead(Call) | fold(start: Int, times: Int)

// Each word is a change's keys, a lead's letter, or a fold. "4x3" folds the passage from row 4 on,
// to be rung 3 times.
pub fn read_words(words: Str) -> List<Word> { words.words().map(read_word) }

fn read_word(word: Str) -> Word {
  if word.cut('x') is (start, some(times)) {
    return :fold(start.to_int() else panic("no start"), times.to_int() else panic("no count"))
  }

  if Call.all.first_where(call => "{call.letter}" == word) is some(call) { return :lead(call) }
  :change(gaps_swapped(word))
}

pub fn composed(stage: Stage, words: Str, method: MethodText? = none) -> Composition {
  var composition = Composition.new(stage)
  if method is some(text) { composition.set_method(text) }
  for word in read_words(words) {
    match word {
      :change(gaps) => composition.ring(toggled(gaps))
      :lead(call) => composition.ring_lead(call)
      :fold(start, times) => composition.fold(start, times)
    }
  }

  composition
}

// On eight bells, ring 1. Then ring each of these in turn, and after each, fold all the rows so
// far. No row repeats and the bells don't come home, so each block holds the one before, nine deep.
pub const nesting_changes: List<Text> = ["257", "137", "16", "24", "357", "247", "6", "57", "16"]

// Returns the keys that nest this many blocks on eight bells.
pub fn nested_folds(depth: Size) -> Text {
  "1\r" + nesting_changes[..depth].map(keys => "{keys}\rf\r").join("")
}

// The lead of Cambridge Surprise Minor.
pub const cambridge = "x36x14x12x36x14x56,12"

// Each challenge's solution, for `read_words`.
pub table solution(title: Str) -> Str {
  "Look To"             => "1 2 1 2 1 2"
  "Upside Down"         => "2 13 2 13 2 13 2 13"
  "Pop Goes the Weasel" => "3 2 24 14 13"
  "Round and Round"     => "13 24 0x5"
  "The New Volunteer"   => "1 3 1 2 1 3 1 2 1 3 1 2"
  "Wedding Bells"       => "2 3 4 3 4 3 24"
  "Learning to Hunt"    => "3 4 2 4 3 2 1 3 1 2"
  "Three Times Three"   => "2 24 3 0x3"
  "The Royal Visit"     => "3 24 3 24 13 24 1 2 1 3 24"
  "Turn Again"          => "46 35 4 3 24 3 24 3 4 35 246"
  "Plain Bob"           => "13 2 0x3 13 3 0x3"
  "The Extent"          => "13 24 0x4 13 3 0x3 13 24 30x4 13 2 0x3"
  else                  => ""
}

// Reads place notation, in which ringers write a change as the places whose bells stay still.
// Places count from 1 here, as they do for the player.
import ./row { Change, Stage }

pub type NotationFault =
  | unexpected(Char)
  | stray_dot
  | second_comma
  | empty_side
  | cross_on_odd_stage
  | no_such_place(Int)
  | not_rising(before: Int, after: Int)
  // An odd number of places lie between these two.
  | unpaired(before: Int, after: Int)
  | swaps_nothing(Text)

// Returns no changes if the text is blank.
pub fn read_changes(text: Str, stage: Stage) -> List<Change> fails NotationFault {
  claim never panics

  (first, some(second)) = text.cut(',') else return read_sequence(text, stage)
  if second.contains(",") { fail NotationFault.second_comma }
  there_and_back(read_sequence(first, stage)) + there_and_back(read_sequence(second, stage))
}

fn there_and_back(side: [Change]) -> List<Change> fails NotationFault {
  if side.is_empty() { fail NotationFault.empty_side }
  side + side[..side.size - 1].reversed()
}

fn read_sequence(text: Str, stage: Stage) -> List<Change> fails NotationFault {
  var changes = List<Change>()
  for between_dots in text.split('.') {
    spaced = between_dots.replace("x", " x ").replace("-", " x ")
    words = spaced.split(' ').filter(word => not word.is_empty())
    if words.is_empty() and text.contains(".") { fail NotationFault.stray_dot }
    for word in words { changes.push(read_change(word, stage)) }
  }

  changes
}

fn read_change(word: Str, stage: Stage) -> Change fails NotationFault {
  require not word.is_empty()

  if word == "x" {
    if stage % 2 == 1 { fail NotationFault.cross_on_odd_stage }
    return Change.every_pair(stage, 0)
  }

  // Bells pair off outwards from the places that are listed, so one that's left over at the front
  // or the back stays still too.
  places = read_places(word, stage)
  var change = Change.empty(), next = if places[0] % 2 == 0 { 2 } else { 1 }
  for place in places + [stage + 1] {
    if (place - next) % 2 == 1 and place <= stage { fail NotationFault.unpaired(next - 1, place) }
    for first in next..place - 1 by 2 { change.toggle(first - 1) }
    next = place + 1
  }

  if change.is_empty() { fail NotationFault.swaps_nothing(word) }
  change
}

fn read_places(word: Str, stage: Stage) -> List<Int> fails NotationFault {
  claim if succeeds {
    (word.is_empty() or not result.is_empty()) and every place in result { 1 <= place <= stage }
  }

  var places = List<Int>()
  for char in word.chars {
    place = Int(char.to_digit(10) else fail NotationFault.unexpected(char))
    if not 1 <= place <= stage { fail NotationFault.no_such_place(place) }
    if places.last() is some(last) and last >= place { fail NotationFault.not_rising(last, place) }
    places.push(place)
  }

  places
}

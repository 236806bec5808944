import ./helpers { composed, toggled }
import ./row { Gap }

fn book_of(name: Name, composition: Composition) -> Book {
  var book = Book.new()
  book.add(name, Frozen.of(composition))
  book
}

fn decoded(steps: Str, bells: Int = 4) -> Book {
  Book.decode(`{"compositions":[{"name":"A","bells":` + "{bells}" + `,"steps":[` + steps + "]}]}")
}

test "the file has the steps that were taken" {
  expect book_of("Hunt", composed(4, "13 2 0x4")).encode()
    == `{"compositions":[{"name":"Hunt","bells":4,"steps":[{"swap":[1,3]},{"swap":[2]},`
      + `{"fold":{"from_row":0,"times":4}}]}]}`
      + "\n"
}

test "nested blocks read back as they were" {
  book = book_of("Extent", composed(5, "13 24 0x4 13 3 0x3 13 24 30x4 13 2 0x3"))
  expect Book.decode(book.encode()) == book
}

type Small = Int where 0 <= it <= 3
type Move = ring(Gap, Gap) | fold(back: Small, extra: Small)

// Folds the whole composition as often as it takes to come home, if any count does.
fn brought_home(take composition: Composition) -> Composition? {
  for times in 2..=15 {
    composition.fold(0, times) catch _ { continue }
    if composition.touch.is_home() { break }
    composition.undo()
  }

  if composition.touch.is_home() { composition } else { none }
}

test "any finished composition reads back as it was" (name: Name, stage: Stage, moves: List<Move>) {
  var composition = Composition.new(stage)
  for move in moves {
    // A move that's refused is just left out.
    match move {
      :ring(first, second) => {
        composition.ring(toggled([first % (stage - 1), second % (stage - 1)])) catch _ {}
      }
      :fold(back, extra) => {
        composition.fold(max(composition.touch.length() - 1 - back, 0), 2 + extra) catch _ {}
      }
    }
  }

  book = book_of(name, brought_home(composition) else return)
  expect Book.decode(book.encode()) == book
}

test "a composition that isn't home, or has a name that's taken, isn't added" {
  var book = book_of("A", composed(4, "1 1"))
  expect book.add("B", Frozen.of(composed(4, "1"))) fails :not_finished
  expect book.add("B", Frozen.of(composed(4, ""))) fails :not_finished
  expect book.add("A", Frozen.of(composed(4, "2 2"))) fails :name_taken
  expect book.unused_name("A") == "A 2" and book.unused_name("B") == "B"
}

test "a file that was edited is held to the rules" {
  (one, two) = (`{"swap":[1]}`, `{"swap":[2]}`)
  expect decoded("{one},{one}").entries.size == 1
  expect decoded(one) fails BadEntry { name: "A", fault: :not_added(:not_finished) }
  expect decoded(`{"swap":[1,2]}`) fails BadEntry { fault: :bell_in_two_swaps, .. }
  expect decoded(`{"swap":[4]}`) fails BadEntry { fault: :bad_change(:no_such_bell), .. }
  expect decoded("{one},{two},{two}") fails BadEntry { fault: :bad_change(:repeat(_)), .. }
  expect decoded(one + `,{"fold":{"from_row":0,"times":9000000000000000000}}`) fails BadEntry {
    fault: :bad_fold(:broken(3, _)),
    ..,
  }

  expect decoded(one + `,{"fold":{"from_row":7,"times":2}}`) fails BadEntry {
    fault: :bad_fold(:no_passage),
    ..,
  }
}

test "numbers that are out of range are refused as they're read" {
  expect decoded("", bells: each(2, 9)) fails json.Error { .. }
  expect decoded(each(`{"swap":[0]}`, `{"swap":[8]}`)) fails json.Error { .. }
  expect decoded(`{"fold":{"from_row":0,"times":1}}`) fails json.Error { .. }
}

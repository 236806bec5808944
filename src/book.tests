import ./moves {
  Move, has_blocks_side_by_side, has_nested_blocks, has_repeated_lead, make_move, seeded_moves,
}
import ./row { Row }
import ./words { composed }

fn book_of(name: Name, composition: Composition) -> Book {
  var book = Book.new()
  book.add(name, Frozen.of(composition))
  book
}

fn decoded(steps: Str, bells: Int = 4) -> Book {
  Book.decode(`{"compositions":[{"name":"A","bells":` + "{bells}" + `,"steps":[` + steps + "]}]}")
}

test "the file has the steps that were taken" {
  expect book_of("Hunt", composed(4, "13 2 0x4")).encode()
    == `{"compositions":[{"name":"Hunt","bells":4,"steps":[{"swap":[1,3]},{"swap":[2]},`
      + `{"fold":{"from_row":0,"times":4}}]}]}`
      + "\n"
}

test "a composition with leads is saved with them and its method" {
  book = book_of("A", composed(4, "2 P"))
  expect book.encode()
    == `{"compositions":[{"name":"A","bells":4,"method":{"lead":"x14x14,12","bob":"14","single":""},`
      + `"steps":[{"swap":[2]},{"lead":"plain"}]}]}`
      + "\n"
  expect Book.decode(book.encode()) == book
}

test "a method reads back as it was typed, with leads or without" {
  var composition = composed(4, each("P 0x3", "1 1"))
  composition.set_method(MethodText { lead: " -4 -4, 2", bob: " ", single: "x.34" })
  book = book_of("A", composition)
  expect Book.decode(book.encode()) == book
}

test "nested blocks read back as they were" {
  book = book_of("Extent", composed(5, "13 24 0x4 13 3 0x3 13 24 30x4 13 2 0x3"))
  expect Book.decode(book.encode()) == book
}

// Folds the whole composition as often as it takes to come home, if any count does.
fn folded_home(take composition: Composition) -> Composition? {
  for times in 2..=15 {
    composition.fold(0, times) catch _ { continue }
    if composition.touch.is_home() { return composition }
    composition.undo()
  }

  none
}

fn pairs_out_of_order(row: Row) -> Int {
  var pairs = 0
  for place, bell in row.bells { pairs += row.bells[..place].count(earlier => earlier > bell) }
  pairs
}

// Keeps ringing the change that leaves the bells most in order, unless that gets stuck.
fn rung_home(take composition: Composition) -> Composition? {
  changes = Change.all(composition.touch.stage)
  while not composition.touch.is_home() {
    allowed = changes.filter(change => composition.touch.refusal(change) is none)
    last = composition.touch.last_row()
    composition.ring(try allowed.min_by(change => pairs_out_of_order(last.after(change))))
  }

  composition
}

data Recipe { name: Name, stage: Stage, moves: List<Move>, prefers_fold: Bool }

// Makes the moves that are accepted, and then comes home. If there's no way, it takes moves back
// until there is, and from the opening row there always is.
fn finished(recipe: Recipe) -> Composition {
  var composition = Composition.new(recipe.stage)
  for move in recipe.moves { _ = make_move(edit composition, move) }
  loop {
    if recipe.prefers_fold and folded_home(composition) is some(home) { return home }
    if rung_home(composition) is some(home) { return home }
    composition.undo()
  }
}

fn book_from(recipes: [Recipe]) -> Book {
  var book = Book.new()
  for recipe in recipes {
    book.add(book.unused_name(recipe.name), Frozen.of(finished(recipe)))
  }

  book
}

type Recipes = List<Recipe> where it.size <= 4

test "any book reads back as it was" (first: Recipe, others: Recipes) {
  book = book_from([first] + others)
  expect book.entries.size == 1 + others.size and Book.decode(book.encode()) == book
}

test "a book with many nested blocks, and many side by side, reads back as it was" {
  var recipes = List<Recipe>()
  for stage in 3..=8 {
    for seed in 0..20 {
      moves = seeded_moves(seed, stage)
      recipes.push(Recipe { name: "Seeded", stage, moves, prefers_fold: seed % 2 == 0 })
    }
  }

  book = book_from(recipes)
  expect Book.decode(book.encode()) == book

  // These show that the test got as far as its title says.
  made = book.entries.map(entry => copy entry.composition.value)
  expect made.count(has_nested_blocks) >= 40 and made.count(has_blocks_side_by_side) >= 40
  expect made.any(one => one.blocks.last()?.end == one.touch.length())
  expect made.any(one => one.blocks.last() is some(block) and block.end < one.touch.length())
}

test "a book with many folded leads reads back as it was" {
  book = book_from(List.filled_by(60, seed => {
    stage = 3 + seed % 6
    moves = seeded_moves(seed, stage, has_leads: true)
    Recipe { name: "Seeded", stage, moves, prefers_fold: seed % 4 == 0 }
  }))

  expect Book.decode(book.encode()) == book
  expect book.entries.count(entry => has_repeated_lead(entry.composition.value)) >= 20
}

test "a name reads back as it was, whatever is in it" {
  book = book_of(each(`"A" \ {}`, "Ünï ♪ 🔔", "two\nlines\x1b[0m", " padded "), composed(3, "1 1"))
  expect Book.decode(book.encode()) == book
}

test "a composition that isn't home, or has a name that's taken, isn't added" {
  var book = book_of("A", composed(4, "1 1"))
  expect book.add("B", Frozen.of(composed(4, "1"))) fails :not_finished
  expect book.add("B", Frozen.of(composed(4, ""))) fails :not_finished
  expect book.add("A", Frozen.of(composed(4, "2 2"))) fails :name_taken
  expect book.unused_name("A") == "A 2" and book.unused_name("B") == "B"
}

test "a file that was edited is held to the rules" {
  (one, two) = (`{"swap":[1]}`, `{"swap":[2]}`)
  expect decoded("{one},{one}").entries.size == 1
  expect decoded(one) fails BadEntry { name: "A", fault: :not_added(:not_finished) }
  expect decoded(`{"swap":[1,2]}`) fails BadEntry { fault: :bell_in_two_swaps, .. }
  expect decoded(`{"swap":[4]}`) fails BadEntry { fault: :bad_change(:no_such_bell), .. }
  expect decoded("{one},{two},{two}") fails BadEntry { fault: :bad_change(:repeat(_)), .. }
  expect decoded(one + `,{"fold":{"from_row":0,"times":9000000000000000000}}`) fails BadEntry {
    fault: :bad_fold(:broken(3, _)),
    ..,
  }

  expect decoded(one + `,{"fold":{"from_row":7,"times":2}}`) fails BadEntry {
    fault: :bad_fold(:no_passage),
    ..,
  }
}

test "a step that can't be taken isn't skipped, wherever it is" {
  var steps: List<Text> = [`{"swap":[1,3]}`, `{"swap":[2]}`, `{"fold":{"from_row":0,"times":4}}`]
  bad = each(
    `{"swap":[]}`,
    `{"swap":[4]}`,
    `{"swap":[1,2]}`,
    `{"swap":[3,3,3]}`,
    `{"fold":{"from_row":8,"times":2}}`,
    `{"fold":{"from_row":0,"times":9}}`,
  )
  steps.insert(each(0..4), bad)
  expect decoded(steps.join(",")) fails BadEntry { name: "A", .. }
}

test "a step's pairs can be in any order" {
  expect decoded(`{"swap":[3,1]},{"swap":[1,3]}`) == book_of("A", composed(4, "13 13"))
}

test "a file that says two things in one place is refused" {
  one = `{"swap":[1]}`
  twice = each(`{"swap":[2],"swap":[1]}`, `{"swap":[1],"fold":{"from_row":0,"times":2}}`)
  expect decoded("{one},{twice}") fails json.Error { .. }
  expect decoded("{one},{one}],\"steps\":[{one},{one}") fails json.Error { .. }
}

test "a file whose fold cuts a block is refused" {
  fold = `{"fold":{"from_row":0,"times":2}},{"swap":[3]},{"fold":{"from_row":1,"times":2}}`
  expect decoded(`{"swap":[1,3]},{"swap":[2]},` + fold) fails BadEntry {
    fault: :bad_fold(:starts_inside_block),
    ..,
  }
}

test "one bad entry among good ones makes the whole file unreadable" {
  good = `{"name":"A","bells":3,"steps":[{"swap":[1]},{"swap":[1]}]}`
  unfinished = `{"name":"B","bells":3,"steps":[{"swap":[1]}]}`
  expect Book.decode(`{"compositions":[` + "{good},{unfinished}]}") fails BadEntry { name: "B", .. }
  expect Book.decode(`{"compositions":[` + "{good},{good}]}") fails BadEntry {
    fault: :not_added(:name_taken),
    ..,
  }
}

fn decoded_with(method: Str, steps: Str) -> Book {
  entry = `{"name":"A","bells":4,"method":` + method + `,"steps":[` + steps + "]}"
  Book.decode(`{"compositions":[` + entry + "]}")
}

test "a file with a bad method is refused, even if no lead uses it" {
  method =
    each(`{"lead":""}`, `{"lead":"13"}`, `{"lead":"x","bob":"5"}`, `{"lead":"x","single":"x14"}`)
  expect decoded_with(method, `{"swap":[1]},{"swap":[1]}`) fails BadEntry {
    fault: :bad_method(_),
    ..,
  }
}

test "a file with a bad lead is refused" {
  method = `{"lead":"x14x14,12","bob":"14"}`
  (plain, bob) = (`{"lead":"plain"}`, `{"lead":"bob"}`)
  expect decoded_with(method, bob).entries.size == 1
  expect decoded(bob) fails BadEntry { fault: :leads_without_method, .. }
  expect decoded_with(method, `{"lead":"double"}`) fails json.Error { .. }
  expect decoded_with(method, plain) fails BadEntry { fault: :not_added(:not_finished), .. }
  for steps in [`{"lead":"single"}`, "{bob},{plain}", "{plain},{bob}"] {
    expect decoded_with(method, steps) fails BadEntry { fault: :bad_lead(_), .. }
  }

  expect decoded_with(method, plain + `,{"fold":{"from_row":1,"times":2}}`) fails BadEntry {
    fault: :bad_fold(:starts_inside_lead),
    ..,
  }
}

test "numbers that are out of range are refused as they're read" {
  expect decoded("", bells: each(2, 9)) fails json.Error { .. }
  expect decoded(each(`{"swap":[0]}`, `{"swap":[8]}`)) fails json.Error { .. }
  expect decoded(`{"fold":{"from_row":0,"times":1}}`) fails json.Error { .. }
}

import ./words { toggled }

expect Row.rounds(3).digits() == "123"
expect Row.rounds(8).after(toggled([0, 3, 6])).digits() == "21354687"

test "a second toggle takes a swap back" { expect toggled([2, 2]).is_empty() }

test "a new swap replaces those that share its bells" { expect toggled([0, 2, 1]) == toggled([1]) }

test "a change doesn't fit if it moves a bell that isn't there" {
  expect toggled([2]).fits(4) and not toggled([2]).fits(3)
}

expect Row.rounds(4).after(toggled([0])).place_of(1) == 1

test "the number of changes on each stage is a Fibonacci number" {
  expect [3, 4, 5, 6, 7, 8].map(stage => Change.all(stage).size) == [3, 5, 8, 13, 21, 34]
}

expect extent(3) == 6 and extent(8) == 40_320

test "a change can't be made from swaps that share a bell" {
  expect Change.of([2, 0]) == toggled([0, 2])
  expect Change.of([0, 1]) is none and Change.of([0, 0]) is none and Change.of([1, 1, 1]) is none
}

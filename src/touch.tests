import ./words { swapping }

fn rung(stage: Stage, changes: Str) -> Touch {
  var touch = Touch.new(stage)
  for keys in changes.words() { touch.ring(swapping(keys)) }
  touch
}

test "three bells come home through all six rows" {
  touch = rung(3, "1 2 1 2 1 2")
  expect touch.rows.map(row => row.digits()) == ["123", "213", "231", "321", "312", "132", "123"]
  expect touch.is_home() and touch.length() == 6 and not touch.is_stuck()
}

test "the opening row isn't home until the bells have left it" { expect not rung(4, "").is_home() }

test "a repeat is refused, and says which row it repeats" {
  expect rung(4, "1 3 3") fails :repeat(Repeat { number: 3, earlier: 1, .. })
}

test "nothing follows the closing row" { expect rung(4, "1 1 2") fails :already_home }

test "a change has to swap bells that are there" {
  expect rung(4, "4") fails :no_such_bell
  expect rung(4, "").refusal(Change.empty()) == :nothing_swapped
}

test "a row that's taken back can be rung again" {
  var touch = rung(4, "1 3")
  touch.shorten_to(1)
  touch.ring(swapping("3"))
  expect touch.last_row().digits() == "2143"
}

test "a touch is stuck when every neighbor of its last row has been rung" {
  expect not rung(4, "1 3 2 3 2 1 3").is_stuck()
  expect rung(4, "1 3 2 3 2 1 3 1").is_stuck()
}

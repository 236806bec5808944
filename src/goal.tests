import ./model { is_taught_path }
import ./row { Change }
import ./words { composed }

fn progress_after(goal: Goal, words: Str) -> Progress { goal.progress(composed(4, words)) }

test "a length has to be exact" {
  expect progress_after(:length(4), "1 3 1") == :open
  expect progress_after(:length(4), "1 3 1 3") == :met
  expect progress_after(:length(4), "1 3 13") == :missed
  expect progress_after(:length(4), "1 3 1 2") == :missed
}

test "a row counts even if a fold hides it" {
  back_rounds: Goal = :rings(Row.written("4321"))
  expect progress_after(back_rounds, "13 2") == :open
  expect progress_after(back_rounds, "13 2 0x3") == :met
  expect progress_after(back_rounds, "1 1") == :missed
}

test "a novice who strays has missed the goal, even inside a fold" {
  expect progress_after(:keeps_to(1, 1, 2), "1 3") == :open
  expect progress_after(:keeps_to(1, 1, 2), "1 3 0x2") == :met
  expect progress_after(:keeps_to(1, 1, 2), "2 1 0x3") == :missed
  expect progress_after(:keeps_to(4, 4, 4), "3") == :missed
}

test "a hunting bell may set off either way, but can't turn or rest in the middle" {
  expect progress_after(:hunts(2), "13 2 0x4") == :met
  expect progress_after(:hunts(2), "2 13 0x4") == :met
  expect progress_after(:hunts(1), "1 2") == :open
  expect progress_after(:hunts(1), "1 1") == :missed
  expect progress_after(:hunts(1), "1 3") == :missed
  expect progress_after(:hunts(1), "1 2 3 13") == :missed
}

test "a fold's repeats don't count as rung by hand" {
  expect progress_after(:by_hand_at_most(2), "13 2 0x4") == :met
  expect progress_after(:by_hand_at_most(2), "13 2 13") == :missed
}

test "goals aren't all met until the bells are home" {
  goals: List<Goal> = [:rings(Row.written("2134"))]
  expect not are_all_met(goals, composed(4, "1")) and are_all_met(goals, composed(4, "1 1"))
}

// Tries every way to go on for as long as the bell hunts, and every first step off its path.
fn check_hunts_from(touch: Touch, novice: Bell, changes_left: Size) {
  places = touch.rows.map(row => row.bells.find(novice) else panic("it's there"))
  is_taught = [-1, 1].any(direction => is_taught_path(places, touch.stage - 1, direction))
  expect plain_hunts(touch, novice) == is_taught
  if not is_taught or changes_left == 0 { return }

  for change in Change.all(touch.stage) {
    var longer = copy touch
    longer.ring(change) catch _ { continue }
    check_hunts_from(longer, novice, changes_left - 1)
  }
}

test "plain hunting agrees with how it's taught" {
  (stage, changes) = each((3, 6), (4, 12), (5, 7))
  for novice in 1..=stage { check_hunts_from(Touch.new(stage), novice, changes) }
}

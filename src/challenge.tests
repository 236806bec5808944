import ./tunes
import ./words { composed, solution }

test "every challenge can be solved, and not by the shortest way home" {
  for challenge in challenges {
    expect challenge.is_solved_by(composed(challenge.stage, solution(challenge.title)))
    expect not challenge.is_solved_by(composed(challenge.stage, "1 1"))
  }
}

test "a challenge only asks for rows that have names, and for bells that it has" {
  for challenge in challenges {
    for goal in challenge.goals {
      if goal is :rings(row) { expect tunes.name_of(row) is not none }
      if goal is :keeps_to(bell, _, _) | :hunts(bell) { expect bell <= challenge.stage }
    }
  }
}

test "the right changes on the wrong number of bells don't count" {
  expect not challenges[0].is_solved_by(composed(4, solution("Look To")))
}

import ./helpers { composed }
import ./tunes

table solution(title: Str) -> Str {
  "Look To"             => "1 2 1 2 1 2"
  "Upside Down"         => "2 13 2 13 2 13 2 13"
  "Pop Goes the Weasel" => "3 2 24 14 13"
  "Round and Round"     => "13 24 0x5"
  "The New Volunteer"   => "1 3 1 2 1 3 1 2 1 3 1 2"
  "Wedding Bells"       => "2 3 4 3 4 3 24"
  "Learning to Hunt"    => "3 4 2 4 3 2 1 3 1 2"
  "Three Times Three"   => "2 24 3 0x3"
  "The Royal Visit"     => "3 24 3 24 13 24 1 2 1 3 24"
  "Turn Again"          => "46 35 4 3 24 3 24 3 4 35 246"
  "Plain Bob"           => "13 2 0x3 13 3 0x3"
  "The Extent"          => "13 24 0x4 13 3 0x3 13 24 30x4 13 2 0x3"
  else                  => ""
}

test "every challenge can be solved, and not by the shortest way home" {
  for challenge in challenges {
    expect challenge.is_solved_by(composed(challenge.stage, solution(challenge.title)))
    expect not challenge.is_solved_by(composed(challenge.stage, "1 1"))
  }
}

test "a challenge only asks for rows that have names, and for bells that it has" {
  for challenge in challenges {
    for goal in challenge.goals {
      if goal is :rings(row) { expect tunes.name_of(row) is not none }
      if goal.novice() is some(bell) { expect bell <= challenge.stage }
    }
  }
}

test "the right changes on the wrong number of bells don't count" {
  expect not challenges[0].is_solved_by(composed(4, solution("Look To")))
}

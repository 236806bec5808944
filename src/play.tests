// Plays whole games with every kind of key, against the model of the player.
import system { FakeDisk }
import ./board { Board }
import ./challenge { challenges }
import ./composition { Composition }
import ./game { Actions, Game, other_presses }
import ./moves { has_blocks_side_by_side, has_nested_blocks, has_repeated_lead, seeded_moves }
import ./row { Stage }
import ./words { read_words, solution }

with Fs, Disk, FileInfo, FileControl = FakeDisk.new()

type Lines = Int where 24 <= it <= 50

test "free ringing follows the keys" (stage: Stage, lines: Lines, actions: Actions) {
  var game = Game.new(Board.new(stage), lines)
  game.act(actions)
}

test "a challenge follows the keys from partway through its solution" (
  choice: u8,
  words_left: u8,
  actions: Actions,
) {
  challenge = challenges[choice % challenges.size]
  words = read_words(solution(challenge.title))
  var game = Game.new(Board.for_challenge(challenge))
  game.play(words[..words.size - words_left % words.size])
  game.act(actions)
}

test "every challenge can be solved with the keys, undone to the start and put back" {
  challenge = challenges[each(0..challenges.size)]
  var game = Game.new(Board.for_challenge(challenge))
  game.play(read_words(solution(challenge.title)))
  expect challenge.is_solved_by(game.board().composition().value)

  game.act([:make(:ring([0])), :make(:fold(2, 0)), :press(:nearly_save), :press(:escape)])
  while game.player.history.size > 1 { game.press([:backspace]) }
  while not game.player.waiting.is_empty() { game.press([:put_back]) }
  game.press([:put_back])
  expect challenge.is_solved_by(game.board().composition().value)
}

test "long compositions follow the keys, with others pressed between their moves" {
  var made = List<Composition>()
  for stage in 3..=8 {
    var game = Game.new(Board.new(stage))
    for index, move in seeded_moves(stage, stage) {
      game.make(move)
      game.press([other_presses[index % other_presses.size]])
    }

    made.push(game.board().composition().value)
  }

  expect made.count(has_nested_blocks) >= 2 and made.count(has_blocks_side_by_side) >= 2
}

test "long compositions with leads follow the keys" {
  stage = each(5..=8)
  var has_folded_a_lead = false
  for seed in 0..3 {
    var game = Game.new(Board.new(stage))
    for index, move in seeded_moves(seed, stage, has_leads: true) {
      game.make(move)
      game.press([other_presses[index % other_presses.size]])
      if has_repeated_lead(game.board().composition().value) { has_folded_a_lead = true }
    }
  }

  expect has_folded_a_lead
}

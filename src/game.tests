// Types into the whole interface, and after every step compares the composition and the screen with
// a model of the player.
import system { FakeDisk }
import ./board { Board }
import ./driver { Driver, on_board }
import ./model { model_of }
import ./moves { Move, passage_start }
import ./player { Player, Press }
import ./screen { check_screen }
import ./words { Word }

with Fs, Disk, FileInfo, FileControl = FakeDisk.new()

pub data Game { run: Driver, player: Player }

pub fn Game.new(board: Board, lines: Int = 24) -> Game {
  Game { run: on_board(board, (80, lines)), player: Player.new(board.stage()) }
}

pub fn Game.board(self) -> Board { @run.app.board else panic("the board has closed") }

pub fn Game.press(edit self, presses: [Press]) {
  (before, history) = (@board(), copy @player.history)
  for press in presses {
    @run.press(@player.keys_for(press))
    @player.press(press)
  }

  expect @run.app.dialog is none and not @run.app.has_quit and Fs.files.is_empty()
  expect model_of(@board().composition().value) == @player.now()
  if @player.history == history { expect @board().composition() == before.composition() }
  if presses == [:put_back] and @player.history == history {
    var unchanged = copy before
    unchanged.complain(@board().complaint)
    expect @board() == unchanged
  }

  check_screen(@run.frame, @player, @board().challenge?.goals else [])
}

// Tries to ring these swaps, and clears them if they're refused.
pub fn Game.ring(edit self, gaps: [Int]) {
  @press(gaps.map(gap => Press.swap(gap)))
  @press([:enter])
  if not @player.draft.is_empty() { @press([:backspace]) }
}

// Tries to fold from this row, and cancels if that's refused.
fn Game.fold(edit self, start: Int, times: Int) {
  @press([:fold])
  if @player.chosen_fold is none { return }

  steps = @player.now().passage_starts().find(start) else return @press([:escape])
  @press(List.filled(steps, Press.down))
  for _ in 2..times { @press([:right]) }
  @press([:enter])
  if @player.chosen_fold is not none { @press([:escape]) }
}

pub fn Game.play(edit self, words: [Word]) {
  for word in words {
    match word {
      :change(gaps) => @ring(gaps)
      :lead(call) => @press([:lead(call)])
      :fold(start, times) => @fold(start, times)
    }
  }
}

pub fn Game.make(edit self, move: Move) {
  match move {
    :ring(gaps) => @ring(gaps.map(gap => gap % @player.now().stage()))
    :lead(call) => @press([:lead(call)])
    :fold(back, extra) => @fold(passage_start(@player.now().length(), back), 2 + extra)
    :undo => @press([:backspace])
  }
}

// Single keys seldom make a row or a fold, so whole moves are drawn too.
pub type Action = press(Press) | make(Move)
pub type Actions = List<Action> where it.size <= 30

pub fn Game.act(edit self, actions: [Action]) {
  for action in actions {
    match action {
      :press(press) => @press([press])
      :make(move) => @make(move)
    }
  }
}

// None of these changes the composition.
pub const other_presses: List<Press> = [
  :unfold,
  :follow,
  :go_to_top,
  :down,
  :nearly_quit,
  :page_up,
  :go_to_end,
  :read_help,
  :up,
  :nearly_save,
  :left,
]

// The wording of the two lines below a board's panels: the status line and the key hints.
import extra/tui { Style }
import ./board { Board }
import ./messages { explain_fold }
import ./styles { bad, good }

pub fn changes(count: Size) -> Text { count.with_noun("change", "changes") }

pub fn line(board: Board) -> (Text, Style) {
  if not board.complaint.is_empty() { return (board.complaint, bad) }

  touch = board.composition().touch
  if board.folding is some(folding) {
    passage = "Rows {folding.start}-{touch.length()} ×{folding.times}:"
    return match folding.outcome {
      :folded(folded) => {
        ending = if folded.touch.is_home() { "and home" } else { "but not home" }
        ("{passage} no row repeats, {ending} at row {folded.touch.length()}.", good)
      }
      :refused(reason) => ("{passage} {explain_fold(reason)}", bad)
    }
  }

  if touch.is_home() { return home_status(board) }
  if touch.is_stuck() {
    return ("Every row from here has been rung. Backspace undoes.", bad)
  }

  ("", Style {})
}

fn home_status(board: Board) -> (Text, Style) {
  home = "Home in {changes(board.composition().touch.length())}"
  saved = board.saved_as().map(name => "Saved as {name}.")
  saving = saved else "Press s to save it."
  challenge = board.challenge else return ("That's all! {home}. {saving}", good)
  if challenge.is_solved_by(board.composition().value) { return ("Solved! {home}. {saving}", good) }
  ("{home}, but a goal was missed. {saved else "Backspace undoes."}", bad)
}

pub fn key_hints(board: Board) -> Text {
  if board.folding is not none {
    return "↑↓ first row  ←→ times  Enter fold  Esc cancel  PgUp PgDn Home End jump"
  }

  if board.is_home() {
    return "s save  v unfold  b follow  ↑↓ scroll  Bksp undo  ? help  Esc menu"
  }

  "1-{board.stage() - 1} swap  x all  Enter ring  Bksp undo  f fold  b follow  ? help  Esc menu"
}

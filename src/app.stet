// The state of the interface: the menu, the board that's open over it, and any dialog.
import ./board { Board }

pub table Page | title: Str {
  challenges   | "Challenges"
  free_ringing | "Free ringing"
}

pub type Exit = to_menu | quit

pub type Dialog = confirm_exit(Exit)

pub data App {
  page: Page = :challenges,
  selected: Size = 0,
  board: Board? = none,
  dialog: Dialog? = none,
  has_quit: Bool = false,
}

// Asks first if rows would be lost.
pub fn App.request_exit(edit self, exit: Exit) {
  if @board is some(board) and board.has_unsaved_rows() {
    @dialog = :confirm_exit(exit)
  } else {
    @exit(exit)
  }
}

pub fn App.exit(edit self, exit: Exit) {
  @dialog = none
  match exit {
    :to_menu => @board = none
    :quit => @has_quit = true
  }
}

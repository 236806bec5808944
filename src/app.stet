// The state of the interface: the menu, the board that's open over it, and any dialog.
import io
import json
import unicode
import ./board { Board }
import ./book { AddRefusal, BadEntry, Book, Name }
import ./messages { explain, explain_add, explain_entry, explain_method }
import ./method { MethodText }
import ./slow_arrow { SlowArrow }
import ./storage

pub table Page | title: Str {
  challenges   | "Challenges"
  free_ringing | "Free ringing"
  saved        | "Saved"
}

pub type Exit = to_menu | quit

pub data SaveForm { name: Text, problem: Text = "" }

pub data MethodForm { text: MethodText, problem: Text = "" }

pub type Dialog = confirm_exit(Exit) | save(SaveForm) | method(MethodForm) | help

pub data App {
  // Where the book is kept.
  folder: Path,
  book: Book = Book.new(),
  page: Page = :challenges,
  selected: Size = 0,
  board: Board? = none,
  dialog: Dialog? = none,
  slow_arrow: SlowArrow = :no_bytes,
  has_quit: Bool = false,
}

// The file may have changed since the composition was saved or opened. If it can't be read, the
// composition is unsaved, and a save will say why.
fn App.recheck_saved(edit self) {
  edit board = @board else return
  name = board.saved_as() else return
  board.set_saved_as(none)
  @book = storage.load(@folder) catch _ { return }
  if @book.has(name, board.composition().value) { board.set_saved_as(name) }
}

// Asks first if rows would be lost.
pub fn App.request_exit(edit self, exit: Exit) {
  // **Nothing is dropped unasked.** It asks, or else it has just found the rows in the file.
  claim if old @board is some(board) and board.composition().touch.length() > 0 {
    (@dialog == :confirm_exit(exit)
        and @board?.composition() == board.composition()
        and @has_quit == old @has_quit)
      or any storage.load(folder) returned book {
        folder == @folder
          and board.saved_as() is some(name)
          and book.has(name, board.composition().value)
      }
  }

  @recheck_saved()
  if @board is some(board) and board.has_unsaved_rows() {
    @dialog = :confirm_exit(exit)
  } else {
    @exit(exit)
  }
}

pub fn App.exit(edit self, exit: Exit) {
  @dialog = none
  match exit {
    :to_menu => @board = none
    :quit => @has_quit = true
  }
}

pub fn App.begin_save(edit self) {
  @recheck_saved()
  edit board = @board else return
  if not board.is_home() { return board.complain(explain_add(:not_finished)) }
  if board.saved_as() is some(name) { return board.complain("It's already saved as {name}.") }

  @dialog = :save(SaveForm { name: @book.unused_name(board.title) })
}

// If the save fails, the dialog stays open and says why, so the player can try again.
pub fn App.finish_save(edit self) {
  edit board = @board else return
  if edit @dialog is some(:save(form)) {
    name = Name.of(copy unicode.trim(form.name)) else return form.refuse("Give it a name.")
    @book = storage.save(@folder, name, board.composition()) catch e {
      return form.refuse(match e {
        AddRefusal(reason) => explain_add(reason)
        io.Error(problem) => "Not saved: {problem}"
        json.Error(problem) => "Not saved, as the book is damaged: {problem}"
        BadEntry(entry) => "Not saved, as the book is damaged: {explain_entry(entry)}"
      })
    }

    board.set_saved_as(name)
    @dialog = none
  }
}

fn SaveForm.refuse(edit self, problem: Str) { @problem = problem }

pub fn App.begin_method(edit self) {
  edit board = @board else return
  if board.is_home() { return board.complain(explain(:already_home)) }

  @dialog = :method(MethodForm { text: board.composition().method.text })
}

// If the method is refused, the dialog stays open and says why.
pub fn App.finish_method(edit self) {
  edit board = @board else return
  if edit @dialog is some(:method(form)) {
    board.set_method(form.text) catch bad {
      form.problem = explain_method(bad)
      return
    }

    @dialog = none
  }
}

// Keeps the book in a file. No other part of the program uses files.
import io
import json
import settings
import ./book { AddRefusal, BadEntry, Book, Name }
import ./composition { Composition }

// The screen is frozen while a save waits for another copy of the program to finish its own.
const max_wait = 5s

pub fn find_folder() -> Path? {
  // **One book.** Where it's kept doesn't depend on the working folder.
  claim if succeeds and result is some(folder) { folder.display().starts_with("/") }

  if_absolute(settings.path("XDG_DATA_HOME/changes"))
    else if_absolute(settings.path("LOCALAPPDATA/changes"))
    else if_absolute(settings.path("HOME/.local/share/changes"))
}

// This suits Windows too, where the Path for C:\a is /C/a.
fn if_absolute(folder: Path?) -> Path? {
  if folder is some(path) and path.display().starts_with("/") { path } else { none }
}

pub fn book_file(folder: Path) -> Path { "{folder}/book.json" }

pub fn load(folder: Path) -> Book fails io.Error | json.Error | BadEntry {
  claim if succeeds {
    (any io.read(_, _) returned bytes { result.is_written_in(bytes) })
      or (io.read failed io.Error { reason: :missing, .. } and result.entries.is_empty())
  }

  bytes = io.read(book_file(folder)) catch io.Error { reason: :missing, .. } { return Book.new() }
  Book.decode(bytes)
}

// Adds to what the file holds now, which another copy of the program may have added to since it
// was loaded. Returns the book as it was saved.
pub fn save(folder: Path, name: Name, composition: Frozen<Composition>) -> Book
    fails io.Error | json.Error | BadEntry | AddRefusal {
  // An update takes turns with other copies, and replaces the file whole or not at all.
  claim never uses files except [io.make_folders, io.update]

  io.make_folders(folder)
  var book = Book.new()
  io.update(book_file(folder), wait: max_wait, contents => {
    book = if contents is some(bytes) { Book.decode(bytes) } else { Book.new() }
    book.add(name, composition)
    book.encode().into_bytes()
  })

  book
}

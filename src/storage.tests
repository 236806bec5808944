import system { FakeDisk }
import tasks
import ./words { composed }

with Fs, Disk, FileInfo, FileControl = FakeDisk.new()

fn save_hunt(name: Name) { _ = save("data", name, Frozen.of(composed(4, "13 2 0x4"))) }

fn saved_names() -> List<Text> { load("data").entries.map(entry => copy entry.name) }

test "several copies that save at once all keep their work" {
  _ = tasks.map_index(4, number => save_hunt("Copy {number}"))
  expect saved_names().sorted() == ["Copy 0", "Copy 1", "Copy 2", "Copy 3"]
}

test "of two copies that choose one name at once, just one gets it" {
  outcomes = tasks.map_index(2, _ => {
    save_hunt("Ours") catch AddRefusal(_) { return false }
    true
  })

  expect outcomes.sorted() == [false, true] and saved_names() == ["Ours"]
}

test "a power cut during a save loses nothing that was reported as saved" {
  save_hunt("First")
  changes = each(0..12)
  Disk.power_loss_after = changes
  var is_saved = true
  save_hunt("Second") catch _ { is_saved = false }
  if changes == 11 { expect is_saved }  // So the cuts came at every point of the save.
  Disk.restart(each(0..10))

  names = saved_names()
  expect names == ["First", "Second"] or (not is_saved and names == ["First"])
}

// Returns the book as it's saved.
fn save_two() -> Book {
  _ = save("data", "Plain Bob", Frozen.of(composed(4, "13 2 0x3 13 3 0x3")))
  save("data", "Look To", Frozen.of(composed(3, "1 2 1 2 1 2")))
}

fn with_hunt(take book: Book) -> Book {
  book.add("Hunt", Frozen.of(composed(4, "13 2 0x4")))
  book
}

test "a disk that fills at any byte of a save leaves the book as it was" {
  before = save_two()
  files = copy Fs.files
  needed = with_hunt(before).encode().size
  for room in 0..needed {
    Fs.free_bytes = room
    expect save_hunt("Hunt") fails io.Error { reason: :full, .. }
    expect Fs.files == files
  }

  Disk.restart(each(0..4))
  expect load("data") == before

  Fs.free_bytes = needed
  save_hunt("Hunt")
  expect load("data") == with_hunt(before)
}

// Enough for every call that a save makes, which the test checks.
const max_disk_calls = 60

test "whichever call to the disk fails, the compositions that were saved survive" {
  before = save_two()
  calls = each(0..=max_disk_calls)
  Fs.failing_calls = [calls]
  var is_saved = true
  save_hunt("Hunt") catch io.Error(_) { is_saved = false }
  if calls == max_disk_calls { expect is_saved and not Fs.failing_calls.is_empty() }

  Fs.failing_calls = []
  if each(false, true) { Disk.restart(calls) }
  now = load("data")
  expect now == with_hunt(before) or (not is_saved and now == before)
}

test "a composition that isn't home doesn't reach the file" {
  before = save_two()
  expect save("data", "Half", Frozen.of(composed(4, "13 2"))) fails AddRefusal.not_finished
  expect load("data") == before
}

test "a book that's cut short anywhere isn't overwritten" {
  whole = save_two().encode()
  for size in 0..whole.trim_end().size {
    Fs.files["data/book.json"] = copy whole.bytes[..size]
    expect save_hunt("Hunt") fails json.Error { .. }
    expect Fs.files["data/book.json"] == whole[..size]
  }
}

test "a book that can't be read isn't taken for an empty one" {
  save_hunt("First")
  Fs.denied = ["data/book.json"]
  expect load("data") fails io.Error { reason: :denied, .. }
  expect save_hunt("Second") fails io.Error { reason: :denied, .. }
  Fs.denied = []
  expect saved_names() == ["First"]
}

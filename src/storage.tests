import system { FakeDisk }
import tasks
import ./helpers { composed }

with Fs, Disk, FileInfo, FileControl = FakeDisk.new()

fn save_hunt(name: Name) { _ = save("data", name, Frozen.of(composed(4, "13 2 0x4"))) }

fn saved_names() -> List<Text> { load("data").entries.map(entry => copy entry.name) }

test "several copies that save at once all keep their work" {
  _ = tasks.map_index(4, number => save_hunt("Copy {number}"))
  expect saved_names().sorted() == ["Copy 0", "Copy 1", "Copy 2", "Copy 3"]
}

test "of two copies that choose one name at once, just one gets it" {
  outcomes = tasks.map_index(2, _ => {
    save_hunt("Ours") catch AddRefusal(_) { return false }
    true
  })

  expect outcomes.sorted() == [false, true] and saved_names() == ["Ours"]
}

test "a power cut during a save loses nothing that was reported as saved" {
  save_hunt("First")
  Disk.power_loss_after = each(0..12)
  var is_saved = true
  save_hunt("Second") catch _ { is_saved = false }
  Disk.restart(each(0..10))

  names = saved_names()
  expect names == ["First", "Second"] or (not is_saved and names == ["First"])
}

test "a book that can't be read isn't taken for an empty one" {
  save_hunt("First")
  Fs.denied = ["data/book.json"]
  expect load("data") fails io.Error { reason: :denied, .. }
}

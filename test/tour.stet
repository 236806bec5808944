// A way through every row of eight bells that has thousands of passages to fold.
//
// A *six* is the rows that differ only in their first three bells. Swapping pairs 1 and 2 in turn
// goes around one.

data Tour { row: List<Int>, sixes: Set<List<Int>> = Set(), keys: List<Int> = [] }

fn Tour.swap(edit self, key: Int) {
  @row.swap(key - 1, key)
  @keys.push(key)
}

// Returns false if the tour has been in this row's six before.
fn Tour.enter_six(edit self, row: [Int]) -> Bool { @sixes.add(row[..3].sorted() + row[3..]) }

// Gets to the row that swapping pair 1 or 2 would make. If another pair leads to a new six, it goes
// the long way around that one, and then swaps the other pair back.
fn Tour.cross(edit self, key: Int) {
  for aside in key + 2..@row.size {
    var next = copy @row
    next.swap(aside - 1, aside)
    if @enter_six(next) {
      @swap(aside)
      for inner in [3 - key, key, 3 - key, key, 3 - key] { @cross(inner) }
      return @swap(aside)
    }
  }

  @swap(key)
}

// Returns the pairs to swap, one for each change.
pub fn keys_in_sixes() -> List<Int> {
  var tour = Tour { row: [1, 2, 3, 4, 5, 6, 7, 8] }
  _ = tour.enter_six(tour.row)
  for key in [1, 2, 1, 2, 1, 2] { tour.cross(key) }
  tour.keys
}

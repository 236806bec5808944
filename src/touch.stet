// A touch is all the rows that have been rung, from the opening one on. This module is the only way
// to add a row, whether it's made by hand, rung in a lead, repeated by a fold or read from a file.
import ./row { Change, Row, Stage, no_bell_jumps }

// `changes[n]` leads from `rows[n]` to the next row. `numbers` finds a row in `rows` without a
// search, and leaves out the opening row, which may be rung again.
pub type Touch {
  pub readonly stage: Stage,
  pub readonly rows: List<Row>,
  pub readonly changes: List<Change>,
  numbers: Map<Row, Size>,
}
  claim @rows.size == @changes.size + 1
  claim @rows[0] == Row.rounds(@stage)
  claim every row in @rows { row.bells.size == @stage }
  claim every change in @changes { change.fits(@stage) and not change.is_empty() }
  claim every n in 0..@changes.size { @rows[n + 1] == @rows[n].after(@changes[n]) }
  // **One place.** No bell moves further than that between rows.
  claim every n in 0..@changes.size { no_bell_jumps(@rows[n], @rows[n + 1]) }
  // **Truth.** No row is rung twice, except the opening one at the very end.
  claim every later in 0..@rows.size {
    every earlier in 0..later {
      if @rows[earlier] == @rows[later] { earlier == 0 and later == @rows.size - 1 }
    }
  }
  claim every n in 1..@rows.size { @numbers.get(@rows[n]) == some(n) }
  claim every row, n in @numbers { 1 <= n < @rows.size and @rows[n] == row }

// Row `number` would be the same as row `earlier`.
pub data Repeat { number: Size, earlier: Size, row: Row }

pub type Refusal = already_home | nothing_swapped | no_such_bell | repeat(Repeat)

pub fn Touch.new(stage: Stage) -> Touch {
  claim result.stage == stage and result.changes.is_empty()

  Touch { stage, rows: [Row.rounds(stage)], changes: [], numbers: Map() }
}

// Ringers count changes, so the opening row isn't part of the length.
pub fn Touch.length(self) -> Size { @changes.size }

pub fn Touch.last_row(self) -> read Row { @rows[@rows.size - 1] }

// Returns whether the bells have left the opening row and come back to it.
pub fn Touch.is_home(self) -> Bool {
  claim result == any n in 1..@rows.size { @rows[n] == Row.rounds(@stage) }

  @length() > 0 and @last_row() == @rows[0]
}

pub fn Touch.has(self, row: Row) -> Bool {
  claim result == @rows.has(row)

  row == @rows[0] or @numbers.has(row)
}

// Returns why this change can't be rung next, or none if it can.
pub fn Touch.refusal(self, change: Change) -> Refusal? {
  claim (result is none) == @allows(change)

  if @is_home() { return :already_home }
  if change.is_empty() { return :nothing_swapped }
  if not change.fits(@stage) { return :no_such_bell }

  next = @last_row().after(change)
  earlier = try @numbers.get(next)
  :repeat(Repeat { number: @rows.size, earlier, row: next })
}

pub spec fn Touch.allows(self, change: Change) -> Bool {
  not @is_home()
    and not change.is_empty()
    and change.fits(@stage)
    and every n in 1..@rows.size { @rows[n] != @last_row().after(change) }
}

pub fn Touch.ring(edit self, change: Change) fails Refusal {
  claim succeeds == (old self).allows(change)
  claim @stage == old @stage
  claim if succeeds { @changes == old @changes + [change] }
  claim if fails { identical(self, old self) }

  if @refusal(change) is some(reason) { fail reason }

  next = @last_row().after(change)
  @numbers[next] = @rows.size
  @rows.push(next)
  @changes.push(change)
}

// Rings these changes, and stops early if the bells come home. If one is refused, none is rung.
pub fn Touch.ring_until_home(edit self, changes: [Change]) fails Refusal {
  spec before = old self

  claim @stage == before.stage
  claim if succeeds {
    rung = @changes.size - before.changes.size
    (rung == changes.size or (0 < rung < changes.size and @is_home()))
      and before.changes.is_prefix_of(@changes)
      and every n in before.changes.size..@changes.size {
        @changes[n] == changes[n - before.changes.size]
      }
  }

  claim if fails { self == before }
  claim every wanted: Touch {
    if wanted.goes_on_from(before, changes) { succeeds and @changes.is_prefix_of(wanted.changes) }
  }

  length = @length()
  for at, change in changes {
    invariant @stage == before.stage and @changes == before.changes + changes[..at]
    invariant at == 0 or not @is_home()

    prove every wanted: Touch {
      if wanted.goes_on_from(before, changes) {
        @changes.size < wanted.changes.size and @allows(change)
      }
    } by {
      rows_follow_changes(self, wanted)
      can_continue(self, wanted)
    }

    @ring(change) catch reason {
      @shorten_to(length)
      proof changes_settle_all(self, before)
      fail reason
    }

    if @is_home() { return }
  }
}

// Says that this touch begins as `start` does, and then has these changes: all of them, or as many
// as bring it home.
pub spec fn Touch.goes_on_from(self, start: Touch, changes: [Change]) -> Bool {
  end = start.changes.size + changes.size
  @stage == start.stage
    and start.changes.size < @changes.size
    and start.changes.is_prefix_of(@changes)
    and (end <= @changes.size or @is_home())
    and every n in start.changes.size..min(end, @changes.size) {
      @changes[n] == changes[n - start.changes.size]
    }
}

// Says where `ring_until_home` would end, or why it would be refused. The screen asks this for
// every key, so it doesn't copy the touch.
pub fn Touch.look_ahead(self, changes: [Change]) -> Row fails Refusal {
  require not @is_home()

  var row = copy @last_row(), ahead = Map<Row, Size>()
  for at, change in changes {
    row = row.after(change)
    if row == @rows[0] { break }

    number = @rows.size + at
    if (@numbers.get(row) else ahead.get(row)) is some(earlier) {
      fail Refusal.repeat(Repeat { number, earlier, row })
    }

    ahead[row] = number
  }

  row
}

// Takes back every row after this one.
pub fn Touch.shorten_to(edit self, length: Size) {
  require length <= @length()

  claim @stage == old @stage
  claim @changes == (old @changes)[..length]
  claim @rows == (old @rows)[..length + 1]

  @numbers.retain((_, number) => number <= length)
  @rows.truncate(length + 1)
  @changes.truncate(length)
}

// The same changes make the same rows.
pub proof fn rows_follow_changes(part: Touch, whole: Touch) {
  require part.stage == whole.stage, part.changes.is_prefix_of(whole.changes)

  claim part.rows.is_prefix_of(whole.rows)

  prove every n in 0..part.rows.size { part.rows[n] == whole.rows[n] }
}

// Rows that are rung and then taken back leave no trace.
pub proof fn changes_settle_all(this: Touch, that: Touch) {
  require this.stage == that.stage, this.changes == that.changes

  claim this == that

  rows_follow_changes(this, that)
}

// A touch keeps the rules all the way, so one that has been rung only partway can go on as it does.
pub proof fn can_continue(part: Touch, whole: Touch) {
  require part.stage == whole.stage, part.changes.size < whole.changes.size
  require part.changes.is_prefix_of(whole.changes)

  claim part.allows(whole.changes[part.changes.size])

  rows_follow_changes(part, whole)
}

pub proof fn home_is_the_end(part: Touch, whole: Touch) {
  require part.stage == whole.stage, part.changes.is_prefix_of(whole.changes)

  claim if part.is_home() { part.changes.size == whole.changes.size }

  rows_follow_changes(part, whole)
}

// Returns whether the touch isn't home, and every possible next row has been rung.
pub fn Touch.is_stuck(self) -> Bool {
  claim result == (not @is_home() and every change: Change { not @allows(change) })

  not @is_home() and Change.all(@stage).all(change => @refusal(change) is not none)
}

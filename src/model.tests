// A slow, plain version of the rules, in the spec's words. It keeps whole rows, and judges the
// finished list of them. It mustn't call the code that it's compared with.
import ./composition { Composition }
import ./method { Call, MethodText }

pub data Folded { start: Int, passage_end: Int, end: Int, times: Int }

// A lead from row `start` to row `end`.
pub data Lead { call: Call, start: Int, end: Int }

pub data Model {
  rows: List<List<Int>>,
  method: MethodText,
  blocks: List<Folded> = [],
  leads: List<Lead> = [],
  by_hand: Int = 0,
}

const first_methods: List<MethodText> = [
  MethodText { lead: "3.1", bob: "", single: "" },
  MethodText { lead: "x14x14,12", bob: "14", single: "" },
  MethodText { lead: "5.1.5.1.5,125", bob: "145", single: "123" },
  MethodText { lead: "x16x16x16,12", bob: "14", single: "1234" },
  MethodText { lead: "7.1.7.1.7.1.7,127", bob: "147", single: "12347" },
  MethodText { lead: "x18x18x18x18,12", bob: "14", single: "1234" },
]

pub fn Model.new(stage: Int) -> Model {
  Model { rows: [List.filled_by(stage, place => place + 1)], method: first_methods[stage - 3] }
}

pub fn Model.length(self) -> Int { @rows.size - 1 }

pub fn Model.stage(self) -> Int { @rows[0].size }

pub fn Model.is_home(self) -> Bool { @rows[1..].has(@rows[0]) }

fn Model.is_true(self) -> Bool {
  var seen = Set<List<Int>>()
  for number, row in @rows {
    if seen.has(row) and not (row == @rows[0] and number == @length()) { return false }
    seen.add(row)
  }

  true
}

// Moves the last row's bells in the way that took `before` to `after`.
fn Model.imitate(edit self, before: [Int], after: [Int]) {
  last = @rows[@length()]
  @rows.push(after.map(bell => last[before.find(bell) else panic("it's there")]))
}

// Returns the model after a change, or none if the rules forbid it.
pub fn Model.after_swaps(self, gaps: [Int]) -> Model? {
  var next = copy self, row = @rows[@length()]
  for gap in gaps {
    if gap + 1 >= row.size { return none }
    row.swap(gap, gap + 1)
  }

  if row == @rows[@length()] { return none }
  next.rows.push(row)
  next.by_hand += 1
  if next.is_true() { next } else { none }
}

// Returns each set of gaps that can be swapped together.
fn gap_sets(stage: Int) -> List<List<Int>> {
  var sets: List<List<Int>> = [[]]
  for gap in 0..stage - 1 {
    sets.append(sets.filter(gaps => not gaps.has(gap - 1)).map(gaps => gaps + [gap]))
  }

  sets
}

// Returns each set of gaps that can be swapped next.
pub fn Model.ways_on(self) -> List<List<Int>> {
  gap_sets(@stage()).filter(gaps => @after_swaps(gaps) is not none)
}

// Returns every way to write a change in place notation.
fn spellings(gaps: [Int], stage: Int) -> List<Text> {
  still = List.filled_by(stage, n => n + 1).filter(n => not gaps.has(n - 1) and not gaps.has(n - 2))
  if still.is_empty() { return ["x", "-"] }

  full = still.map(place => "{place}").join("")
  inner = full.trim_prefix("1").trim_suffix("{stage}")
  short = [full.trim_prefix("1"), full.trim_suffix("{stage}"), inner]
  [full] + short.filter(text => not text.is_empty()).map(text => copy text)
}

// Returns the gaps that each change swaps, or none if this isn't place notation.
pub fn gaps_written(text: Str, stage: Int) -> List<List<Int>>? {
  sides = text.split(',').list()
  if sides.size == 1 { return gaps_listed(text, stage) }
  if sides.size > 2 { return none }

  var changes = List<List<Int>>()
  for side in sides {
    forwards = try gaps_listed(side, stage)
    if forwards.is_empty() { return none }
    changes.append(forwards + forwards.reversed()[1..])
  }

  changes
}

fn gaps_listed(text: Str, stage: Int) -> List<List<Int>>? {
  packed = text.replace(" ", "")
  if packed.starts_with(".") or packed.ends_with(".") or packed.contains("..") { return none }

  var words = List<Text>(), is_in_number = false
  for char in text.chars {
    if char is '0'..='9' and is_in_number {
      words[words.size - 1].push_char(char)
    } else if char is not ' ' | '.' {
      words.push("{char}")
    }

    is_in_number = char is '0'..='9'
  }

  sets = gap_sets(stage).filter(gaps => not gaps.is_empty())
  var changes = List<List<Int>>()
  for word in words {
    changes.push(try sets.first_where(gaps => spellings(gaps, stage).has(word)))
  }

  changes
}

// Returns the gaps that each change of a lead swaps, or none if the method has no such lead.
pub fn Model.lead_gaps(self, call: Call) -> List<List<Int>>? {
  var lead = try gaps_written(@method.lead, @stage())
  if call != :plain {
    ending = try gaps_written(if call == :bob { @method.bob } else { @method.single }, @stage())
    if ending.is_empty() or ending.size > lead.size { return none }
    lead.truncate(lead.size - ending.size)
    lead.append(ending)
  }

  if lead.is_empty() { none } else { lead }
}

// Returns the model with a lead's rows, whether or not they're true.
pub fn Model.with_lead(self, call: Call) -> Model? {
  var next = copy self
  for gaps in try @lead_gaps(call) {
    var row = next.rows[next.length()]
    for gap in gaps { row.swap(gap, gap + 1) }
    next.rows.push(row)
    next.by_hand += 1
    if row == @rows[0] { break }
  }

  next.leads.push(Lead { call, start: @length(), end: next.length() })
  next
}

// Returns the model after a lead, or none if the rules forbid it.
pub fn Model.after_lead(self, call: Call) -> Model? {
  next = try @with_lead(call)
  if next.is_true() { next } else { none }
}

// Returns the model with another method, or none if that's no method or a lead wouldn't be its.
pub fn Model.after_method(self, method: MethodText) -> Model? {
  next = Model { ..self, method }
  for (call, text) in [(Call.bob, method.bob), (Call.single, method.single)] {
    if text.replace(" ", "") != "" and next.lead_gaps(call) is none { return none }
  }

  for lead in @leads {
    before = Model { rows: @rows[..lead.start + 1], method }
    again = try before.with_lead(lead.call)
    if again.rows != @rows[..lead.end + 1] { return none }
  }

  if next.lead_gaps(:plain) is none { none } else { next }
}

// Returns the rows at which a passage can start.
pub fn Model.passage_starts(self) -> List<Int> {
  List
    .filled_by(@length(), start => start)
    .filter(start => not @blocks.any(block => block.start < start < block.end))
    .filter(start => not @leads.any(lead => lead.start < start < lead.end))
}

// Returns the model after a fold, or none if the rules forbid it.
pub fn Model.after_fold(self, start: Int, times: Int) -> Model? {
  if not @passage_starts().has(start) { return none }

  var next = copy self
  for _ in 1..times {
    later = next.length() - start
    for lead in @leads.filter(lead => lead.start >= start) {
      next.leads.push(Lead { ..lead, start: lead.start + later, end: lead.end + later })
    }

    for n in start..@length() { next.imitate(@rows[n], @rows[n + 1]) }
  }

  next.blocks.push(Folded { start, passage_end: @length(), end: next.length(), times })
  if next.is_true() { next } else { none }
}

// Hunting as a ringer would teach it: keep going, and at either end stay for one change and turn.
pub fn is_taught_path(places: [Int], last_place: Int, first_direction: Int) -> Bool {
  var direction = first_direction
  for n in 1..places.size {
    var expected = places[n - 1] + direction
    if expected < 0 or expected > last_place {
      expected = places[n - 1]
      direction = -direction
    }

    if places[n] != expected { return false }
  }

  true
}

pub fn Model.path(self, bell: Int) -> List<Int> {
  @rows.map(row => row.find(bell) else panic("it's there"))
}

pub fn Model.hunts(self, bell: Int) -> Bool {
  [-1, 1].any(direction => is_taught_path(@path(bell), @stage() - 1, direction))
}

fn leads_of(composition: Composition) -> List<Lead> {
  var leads = List<Lead>(), start = 0
  for end in 1..=composition.touch.length() {
    if composition.lead_ending_at(end) is some(call) { leads.push(Lead { call, start, end }) }
    if not composition.is_inside_lead(end) { start = end }
  }

  leads
}

// Copies a real composition into a model, to compare the two.
pub fn model_of(composition: Composition) -> Model {
  Model {
    rows: composition.touch.rows.map(row => row.bells.map(bell => Int(bell))),
    method: composition.method.text,
    leads: leads_of(composition),
    blocks: composition.blocks.map(block => Folded {
      start: block.start,
      passage_end: block.passage_end,
      end: block.end,
      times: block.times(),
    }),
    by_hand: composition.changes_by_hand(),
  }
}

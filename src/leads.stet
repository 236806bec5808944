// Rings a composition's method a lead at a time.
part of composition

// Marks a change as number `at`, counting from 0, in a lead that has this call.
pub data InLead { call: Call, at: Size }

pub type LeadRefusal = blank_call(Call) | bad_change(Refusal)

// Says that row `number` comes before the end of a lead that has begun, if leads have this length.
spec fn is_partway(marks: [InLead?], length: Int, number: Int) -> Bool {
  0 < number <= marks.size and marks[number - 1] is some(last) and last.at + 1 < length
}

spec fn are_leads_in_order(marks: [InLead?], length: Int) -> Bool {
  every n in 0..marks.size {
    if is_partway(marks, length, n) {
      marks[n - 1] is some(last)
        and marks[n] is some(next)
        and next.call == last.call
        and next.at == last.at + 1
    } else {
      (marks[n]?.at else 0) == 0
    }
  }
}

pub fn Composition.set_method(edit self, text: MethodText) fails BadMethod {
  claim identical(@touch, old @touch) and @blocks == old @blocks and @in_lead == old @in_lead
  claim if succeeds { @method.text == text } else { @method == old @method }

  // Any method is accepted if it has the leads that were rung.
  claim every wanted: Method {
    if wanted.stage == @touch.stage and wanted.text == text and every call: Call {
      if @has_lead(call) { (old @method).has_same_lead(wanted, call) }
    } {
      succeeds and @method == wanted
    }
  }

  method = Method.of(@touch.stage, text)
  for call in Call.all {
    if @has_lead(call) and @method.altered_field(method, call) is some(field) {
      fail BadMethod { call: field, fault: :alters_lead(call) }
    }
  }

  @method = method
}

pub fn Composition.has_leads(self) -> Bool { @in_lead.any(mark => mark is not none) }

fn Composition.has_lead(self, call: Call) -> Bool {
  claim result == any item in @in_lead { item is some(mark) and mark.call == call }

  @in_lead.any(mark => mark?.call == call)
}

// Returns the changes that this lead would ring, unless home cuts it short.
fn Composition.lead_changes(self, call: Call) -> List<Change> fails LeadRefusal {
  if @touch.is_home() { fail LeadRefusal.bad_change(:already_home) }
  if not @method.has(call) { fail LeadRefusal.blank_call(call) }
  @method.changes(call)
}

// Rings a whole lead, or as much of it as brings the bells home.
pub fn Composition.ring_lead(edit self, call: Call) fails LeadRefusal {
  spec before = old self

  claim @touch.stage == before.touch.stage and @blocks == before.blocks and @method == before.method
  claim if succeeds {
    before.touch.changes.is_prefix_of(@touch.changes)
      and before.in_lead.is_prefix_of(@in_lead)
      and before.in_lead.size < @in_lead.size <= before.in_lead.size + @method.length()
      and every n in before.in_lead.size..@in_lead.size {
        @in_lead[n] is some(mark) and mark.call == call and mark.at == n - before.in_lead.size
      }
  }

  claim @changes_by_hand() == before.changes_by_hand() + @touch.length() - before.touch.length()
  claim if fails { self == before }

  // **True leads.** A touch is any rows that keep the rules. If there's one that goes on with this
  // lead, whole or as far as home, the lead is accepted and makes its changes.
  claim every wanted: Touch {
    if @method.has(call) and has_lead_next(wanted, before, call) {
      succeeds and @touch.changes.is_prefix_of(wanted.changes)
    }
  }

  prove every wanted: Touch {
    if has_lead_next(wanted, before, call) { not @touch.is_home() }
  } by {
    can_continue(@touch, wanted)
  }

  changes = @lead_changes(call)
  start = @touch.length()
  @touch.ring_until_home(changes) catch reason { fail LeadRefusal.bad_change(reason) }
  @in_lead.append(List.filled_by(@touch.length() - start, at => some(InLead { call, at })))
}

pub spec fn has_lead_next(longer: Touch, original: Composition, call: Call) -> Bool {
  longer.goes_on_from(original.touch, original.method.changes(call))
}

// Gives a fold's repeats the leads that its passage has.
fn repeat_marks(edit marks: List<InLead?>, start: Size, times: Times) {
  require start < marks.size

  spec before = old marks
  claim marks.size == start + (before.size - start) * times and before.is_prefix_of(marks)
  claim every n in before.size..marks.size { marks[n] == marks[n - (before.size - start)] }
  claim marks[marks.size - 1] == before[before.size - 1]

  passage = copy marks[start..]
  for done in 1..times {
    invariant marks.size == start + passage.size * done and before.is_prefix_of(marks)
    invariant marks[marks.size - passage.size..] == passage

    marks.extend(passage)
  }
}

// Returns the row that `ring_lead` would end at.
pub fn Composition.next_lead_end(self, call: Call) -> Row fails LeadRefusal {
  changes = @lead_changes(call)
  @touch.look_ahead(changes) catch reason { fail LeadRefusal.bad_change(reason) }
}

// Returns whether this row has changes of one lead both before it and after it.
pub fn Composition.is_inside_lead(self, number: Size) -> Bool {
  number < @in_lead.size and @in_lead[number] is some(next) and next.at > 0
}

// Returns the call of the lead whose last row this is.
pub fn Composition.lead_ending_at(self, number: Size) -> Call? {
  if number == 0 or @is_inside_lead(number) { none } else { @in_lead[number - 1]?.call }
}

// Returns a letter for each lead, and a dot for each other change.
pub fn Composition.calling(self) -> Text {
  var calling = ""
  for item in @in_lead {
    match item {
      none => calling.push('.')
      some(mark) => if mark.at == 0 { calling.push_char(mark.call.letter) }
    }
  }

  calling
}

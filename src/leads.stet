// Rings a composition's method a lead at a time.
part of composition

// Says that a change is part of a lead with this call, and has `at` of the lead's changes before
// it.
pub data InLead { call: Call, at: Size }

pub type LeadRefusal = blank_call(Call) | bad_change(Refusal)

pub fn Composition.set_method(edit self, text: MethodText) fails BadMethod {
  method = Method.of(@touch.stage, text)
  for call in Call.all {
    if @has_lead(call) and @method.altered_field(method, call) is some(field) {
      fail BadMethod { call: field, fault: :alters_lead(call) }
    }
  }

  @method = method
}

pub fn Composition.has_leads(self) -> Bool { @in_lead.any(mark => mark is not none) }

fn Composition.has_lead(self, call: Call) -> Bool { @in_lead.any(mark => mark?.call == call) }

// Returns the changes that this lead would ring, unless home cuts it short.
fn Composition.lead_changes(self, call: Call) -> List<Change> fails LeadRefusal {
  if @touch.is_home() { fail LeadRefusal.bad_change(:already_home) }
  if not @method.has(call) { fail LeadRefusal.blank_call(call) }
  @method.changes(call)
}

// Rings a whole lead, or as much of it as brings the bells home.
pub fn Composition.ring_lead(edit self, call: Call) fails LeadRefusal {
  changes = @lead_changes(call)
  start = @touch.length()
  @touch.ring_until_home(changes) catch reason { fail LeadRefusal.bad_change(reason) }
  for at in 0..@touch.length() - start { @in_lead.push(InLead { call, at }) }
}

// Returns the row that `ring_lead` would end at.
pub fn Composition.next_lead_end(self, call: Call) -> Row fails LeadRefusal {
  changes = @lead_changes(call)
  @touch.look_ahead(changes) catch reason { fail LeadRefusal.bad_change(reason) }
}

// Returns whether this row has changes of one lead both before it and after it.
pub fn Composition.is_inside_lead(self, number: Size) -> Bool {
  number < @in_lead.size and @in_lead[number] is some(next) and next.at > 0
}

// Returns the call of the lead whose last row this is.
pub fn Composition.lead_ending_at(self, number: Size) -> Call? {
  if number == 0 or @is_inside_lead(number) { none } else { @in_lead[number - 1]?.call }
}

// Returns a letter for each lead, and a dot for each other change.
pub fn Composition.calling(self) -> Text {
  var calling = ""
  for item in @in_lead {
    match item {
      none => calling.push('.')
      some(mark) => if mark.at == 0 { calling.push_char(mark.call.letter) }
    }
  }

  calling
}

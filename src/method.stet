// A method is a lead of changes, and the calls that can replace its last few.
import ./notation { NotationFault, read_changes }
import ./row { Change, Stage, max_bells, min_bells }

// `field` is the part of a method that's written for this kind of lead.
pub table Call | letter: Char | field: Str {
  plain        | 'P'          | "Lead"
  bob          | 'B'          | "Bob"
  single       | 'S'          | "Single"
}

// A method's place notation, as it was typed.
pub data MethodText { lead: Text, bob: Text = "", single: Text = "" }

pub type MethodFault =
  | bad_notation(NotationFault)
  | empty_lead
  | longer_than_lead
  // A lead with this call has been rung, and would be different.
  | alters_lead(Call)

pub data BadMethod { call: Call, fault: MethodFault }

// A call that's blank has no changes.
pub type Method {
  pub readonly stage: Stage,
  pub readonly text: MethodText,
  pub readonly lead: List<Change>,
  pub readonly bob: List<Change>,
  pub readonly single: List<Change>,
}
  claim @lead.size > 0 and @bob.size <= @lead.size and @single.size <= @lead.size
  // The changes are what the text says, so the text is all that has to be saved.
  claim changes_written(@text.lead, @stage) == @lead
  claim changes_written(@text.bob, @stage) == @bob
  claim changes_written(@text.single, @stage) == @single

fn changes_written(text: Str, stage: Stage) -> List<Change>? {
  read_changes(text, stage) catch _ { none }
}

pub fn Method.of(stage: Stage, text: MethodText) -> Method fails BadMethod {
  claim if succeeds { result.stage == stage and result.text == text }
  claim every wanted: Method {
    if wanted.stage == stage and wanted.text == text { succeeds and result == wanted }
  }

  lead = read_field(:plain, text.lead, stage)
  if lead.is_empty() { fail BadMethod { call: :plain, fault: :empty_lead } }

  bob = read_field(:bob, text.bob, stage)
  if bob.size > lead.size { fail BadMethod { call: :bob, fault: :longer_than_lead } }

  single = read_field(:single, text.single, stage)
  if single.size > lead.size { fail BadMethod { call: :single, fault: :longer_than_lead } }

  Method { stage, text, lead, bob, single }
}

fn read_field(call: Call, text: Str, stage: Stage) -> List<Change> fails BadMethod {
  read_changes(text, stage) catch fault { fail BadMethod { call, fault: :bad_notation(fault) } }
}

table standard_text(stage: Stage) -> MethodText {
  3    => MethodText { lead: "3.1" }
  4    => MethodText { lead: "x14x14,12", bob: "14" }
  5    => MethodText { lead: "5.1.5.1.5,125", bob: "145", single: "123" }
  6    => MethodText { lead: "x16x16x16,12", bob: "14", single: "1234" }
  7    => MethodText { lead: "7.1.7.1.7.1.7,127", bob: "147", single: "12347" }
  else => MethodText { lead: "x18x18x18x18,12", bob: "14", single: "1234" }
}

const standard_methods: List<Method> = List.filled_by(max_bells - min_bells + 1, index => {
  stage = min_bells + index
  Method.of(stage, standard_text(stage)) catch _ { panic("the standard methods are valid") }
})

// The method that a new board starts with.
pub fn Method.standard(stage: Stage) -> Method {
  claim never panics
  claim result.stage == stage and result.is_standard()

  standard_methods[stage - min_bells]
}

pub fn Method.is_standard(self) -> Bool { @text == standard_text(@stage) }

// Every lead has this many changes, whatever its call.
pub fn Method.length(self) -> Size { @lead.size }

// Returns the changes that take the place of the lead's last ones.
fn Method.ending(self, call: Call) -> [Change] {
  match call {
    :plain => []
    :bob => @bob
    :single => @single
  }
}

pub fn Method.has(self, call: Call) -> Bool {
  claim result
    == not ((call == :bob and @bob.is_empty()) or (call == :single and @single.is_empty()))

  call == :plain or not @ending(call).is_empty()
}

// Returns one change of a lead that has this call.
pub fn Method.change(self, call: Call, at: Size) -> Change {
  require at < @length()

  ending = @ending(call)
  kept = @lead.size - ending.size
  if at < kept { @lead[at] } else { ending[at - kept] }
}

// Returns a whole lead that has this call.
pub fn Method.changes(self, call: Call) -> List<Change> {
  // **Calls.** A call replaces as many of the lead's last changes as it has.
  claim result == match call {
    :plain => @lead
    :bob => @lead[..@lead.size - @bob.size] + @bob
    :single => @lead[..@lead.size - @single.size] + @single
  }

  claim result.size == @length() and every at in 0..result.size { result[at] == @change(call, at) }

  List.filled_by(@length(), at => @change(call, at))
}

// Returns the field of `other` that makes this call's lead different, or none if it's the same.
pub fn Method.altered_field(self, other: Method, call: Call) -> Call? {
  claim (result is none) == @has_same_lead(other, call)

  if other.has(call) and other.changes(call) == @changes(call) { return none }

  kept = @lead.size - @ending(call).size
  if other.length() == @length() and other.lead[..kept] == @lead[..kept] { call } else { :plain }
}

pub spec fn Method.has_same_lead(self, other: Method, call: Call) -> Bool {
  other.has(call)
    and other.length() == @length()
    and every at in 0..@length() { other.change(call, at) == @change(call, at) }
}

// Says in the player's words why something was refused.
import ./book { AddRefusal, BadEntry }
import ./composition { FoldRefusal, LeadRefusal, PutBackRefusal }
import ./method { BadMethod }
import ./notation { NotationFault }
import ./touch { Refusal, Repeat }

pub fn explain(reason: Refusal) -> Text {
  match reason {
    :already_home => "The bells are home, so no row can follow."
    :nothing_swapped => "Swap at least one pair, or the row would repeat."
    :no_such_bell => "There's no pair of bells there."
    :repeat(repeat) => "{repeat.row.digits()} has been rung already, at row {repeat.earlier}."
  }
}

fn would_repeat(repeat: Repeat) -> Text {
  "row {repeat.number} would repeat {repeat.row.digits()} from row {repeat.earlier}"
}

pub fn explain_fold(reason: FoldRefusal) -> Text {
  match reason {
    :no_passage => "Ring a passage first, and then fold it."
    :starts_inside_block => "A passage can't start inside a block."
    :starts_inside_lead => "A passage can't start inside a lead."
    :broken(time, :repeat(repeat)) => "On time {time}, {would_repeat(repeat)}."
    :broken(time, :already_home) => "The bells would be home before time {time} is over."
    :broken(_, other) => explain(other)
  }
}

pub fn explain_lead(reason: LeadRefusal) -> Text {
  match reason {
    :blank_call(call) => "This method has no {call.name}."
    :bad_change(:repeat(repeat)) => "In this lead, {would_repeat(repeat)}."
    :bad_change(other) => explain(other)
  }
}

pub fn explain_put_back(reason: PutBackRefusal) -> Text {
  match reason {
    :nothing_waiting => "There's nothing to put back."
    :lead_altered(call) => "To put that {call.name} lead back, change the method back first."
  }
}

fn explain_notation(fault: NotationFault) -> Text {
  match fault {
    :unexpected(char) => "\"{char}\" isn't part of place notation."
    :stray_dot => "A dot needs a change on each side."
    :second_comma => "There can be only one comma."
    :empty_side => "A comma needs a change on each side."
    :cross_on_odd_stage => "x and - need an even number of bells."
    :no_such_place(place) => "There's no place {place}."
    :not_rising(before, after) => "Places have to rise, but {after} follows {before}."
    :unpaired(before, after) => "The bells between places {before} and {after} don't pair up."
    :swaps_nothing(change) => "The change {change} swaps nothing."
  }
}

pub fn explain_method(bad: BadMethod) -> Text {
  reason: Text = match bad.fault {
    :bad_notation(fault) => explain_notation(fault)
    :empty_lead => "It can't be empty."
    :longer_than_lead => "It's longer than the lead."
    :alters_lead(call) => "This would alter a {call.name} lead that's in the composition."
  }

  "{bad.call.field}: {reason}"
}

pub table explain_add(reason: AddRefusal) -> Str {
  :not_finished => "Only a composition that has come home can be saved."
  :name_taken   => "That name is taken."
}

pub fn explain_entry(entry: BadEntry) -> Text {
  reason = match entry.fault {
    :bell_in_two_swaps => "A bell is in two swaps at once."
    :bad_change(reason) => explain(reason)
    :bad_fold(reason) => explain_fold(reason)
    :bad_lead(reason) => explain_lead(reason)
    :bad_method(bad) => explain_method(bad)
    :leads_without_method => "It has leads, but no method."
    :not_added(reason) => copy explain_add(reason)
  }

  "\"{entry.name}\" isn't valid. {reason}"
}

// Says in the player's words why something was refused.
import ./book { AddRefusal, BadEntry }
import ./composition { FoldRefusal }
import ./touch { Refusal }

pub fn explain(reason: Refusal) -> Text {
  match reason {
    :already_home => "The bells are home, so no row can follow."
    :nothing_swapped => "Swap at least one pair, or the row would repeat."
    :no_such_bell => "There's no pair of bells there."
    :repeat(repeat) => "{repeat.row.digits()} has been rung already, at row {repeat.earlier}."
  }
}

pub fn explain_fold(reason: FoldRefusal) -> Text {
  match reason {
    :no_passage => "Ring a passage first, and then fold it."
    :starts_inside_block => "A passage can't start inside a block."
    :starts_inside_lead => "A passage can't start inside a lead."
    :broken(time, :repeat(repeat)) => {
      "On time {time}, row {repeat.number} would repeat {repeat.row.digits()} from row {repeat.earlier}."
    }
    :broken(time, :already_home) => "The bells would be home before time {time} is over."
    :broken(_, other) => explain(other)
  }
}

pub table explain_add(reason: AddRefusal) -> Str {
  :not_finished => "Only a composition that has come home can be saved."
  :name_taken   => "That name is taken."
}

pub fn explain_entry(entry: BadEntry) -> Text {
  reason = match entry.fault {
    :bell_in_two_swaps => "A bell is in two swaps at once."
    :bad_change(reason) => explain(reason)
    :bad_fold(reason) => explain_fold(reason)
    :not_added(reason) => copy explain_add(reason)
  }

  "\"{entry.name}\" isn't valid. {reason}"
}

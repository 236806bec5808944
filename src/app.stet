// The state of the interface, and what the player can do to it.
import ./row { Change, Row }

pub data App { row: Row = Row.rounds(6), draft: Change = Change.empty() }

pub fn App.ring(edit self) { @row = @row.after(replace(edit @draft, Change.empty())) }

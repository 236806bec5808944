// The state of the interface.
import ./board { Board }

pub data App { board: Board = Board.new(6) }

// The keys that tests type.

// What a terminal sends for these keys.
pub const up = "\x1b[A"
pub const down = "\x1b[B"
pub const right = "\x1b[C"
pub const left = "\x1b[D"
pub const home = "\x1b[H"
pub const end = "\x1b[F"
pub const page_up = "\x1b[5~"
pub const page_down = "\x1b[6~"
pub const escape = "\x1b"
pub const backspace = "\x7f"
pub const ctrl_h = "\x08"       // Backspace, on some terminals
pub const clear_field = "\x15"  // Ctrl-U

// From the menu, these open Look To and solve it.
pub const solve_first = "\r1\r2\r1\r2\r1\r2\r"

// Returns the keys that set a board's method.
pub fn method_keys(lead: Str, bob: Str, single: Str) -> Text {
  "m{clear_field}{lead}\t{clear_field}{bob}\t{clear_field}{single}\r"
}

// Each kind of screen, and the keys that reach it from the start. The board has four bells, which
// is the fewest that have a bob.
pub table ScreenKind | keys: Text {
  menu               | ""
  empty_board        | "{down}\r"
  rows               | "{down}\r1\r2\r"
  chosen_swap        | "{down}\r1\r2"
  lead_waiting       | "{down}\rPP{backspace}"
  fold               | "{down}\rPP{backspace}f"
  home               | "{down}\rPPP"
  method_dialog      | "{down}\rPP{backspace}m"
  save_dialog        | "{down}\rPPPs"
  exit_dialog        | "{down}\rPq"
  help_dialog        | "{down}\rP?"
}

// A key or two, for tests to draw and type on any screen.
pub table Input | keys: Text {
  swap_1        | "1\r"
  swap_2        | "2\r"
  swap_3        | "3\r"
  swap_7        | "7"
  space         | " "
  cross         | "x\r"
  enter         | "\r"
  undo          | backspace
  put_back      | "r"
  plain         | "P"
  bob           | "B"
  single        | "S"
  method        | "m"
  next_field    | "\t"
  fold          | "f"
  fold_twice    | "f\r"
  unfold        | "v"
  follow        | "b"
  save          | "s\r"
  go_up         | up
  go_down       | down
  go_right      | right
  go_left       | left
  go_to_top     | home
  cancel        | escape
  leave         | "{escape}y"
  ask           | "?"
}

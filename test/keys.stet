// What a terminal sends for these keys. A script can't import them from src/keyboard.tests.
pub const down = "\x1b[B"
pub const right = "\x1b[C"
pub const home = "\x1b[H"
pub const end = "\x1b[F"
pub const page_up = "\x1b[5~"
pub const page_down = "\x1b[6~"
pub const escape = "\x1b"
pub const backspace = "\x7f"
pub const clear_field = "\x15"  // Ctrl-U

// A terminal sends ↓ as Esc, [ and B, or as Esc, O and B. On a slow link those arrive as keys of
// their own, and B is the key for a bob.
import extra/tui { Event }

// How many of those three bytes the latest keys could be.
pub type SlowArrow = no_bytes | one_byte | two_bytes

// Call this with every key. Returns true for the B that ends a ↓.
pub fn SlowArrow.is_ended_by(edit self, event: Event) -> Bool {
  is_end = self == :two_bytes and event is :key(:char('B'), :plain)
  self = match event {
    :key(:escape, _) => :one_byte
    :key(:char('[' | 'O'), :plain) if self == :one_byte => :two_bytes
    :key(:char('[' | 'O'), :alt) => :two_bytes  // The first two came together.
    else => :no_bytes
  }

  is_end
}

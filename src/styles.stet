// The styles that more than one part of the screen uses.
import extra/tui { Color, Style }
import ./row { Bell }

pub const muted = Style { dim: true }
pub const strong = Style { bold: true }
pub const good = Style { color: :green, bold: true }
pub const bad = Style { color: :red, bold: true }

// These also have to differ on a terminal of 16 colors, which shows the nearest that it has. Don't
// draw them in bold, since that can brighten one into another.
pub table bell_color(bell: Bell) -> Color {
  1    => :numbered(203)  // red
  2    => :numbered(39)   // blue
  3    => :numbered(178)  // gold
  4    => :numbered(41)   // green
  5    => :numbered(170)  // purple
  6    => :numbered(37)   // teal
  7    => :numbered(130)  // rust
  else => :numbered(105)  // violet
}

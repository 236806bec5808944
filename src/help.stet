// The rules, the keys and place notation, for the dialogs.
import extra/term_ui as ui
import ./styles { strong }

const rules = "Make each row by swapping neighbors in the row before. Get home to the opening row "
  + "without ringing any other row twice. A passage can be folded into a block that repeats, but "
  + "all of its rows have to be new too."

pub const notation = "Place notation lists the places that stay, as in 14; the rest swap in pairs. "
  + "x or - swaps all. Dots or spaces separate changes. Each side of a comma goes there and back: "
  + "x14,12 is x.14.x.12. A call replaces a lead's last changes."

const keys: List<(Text, Text)> = [
  ("1 to 7", "swap the pair above that number, or use ← → and Space"),
  ("x", "swap every pair; again, leaving the first bell still"),
  ("Enter", "ring the row"),
  ("P  B  S", "ring a plain, bob or single lead of the method"),
  ("m", "set the method and its calls, in place notation"),
  ("Backspace", "clear the swaps, or take back a row, a lead or a fold"),
  ("r", "put back what Backspace took, until you ring or fold again"),
  ("f", "fold the latest rows into a block"),
  ("v", "show or hide the rows inside leads and those that blocks repeat"),
  ("b", "follow one bell's trail, then the next"),
  ("↑ ↓", "scroll, as do Page Up, Page Down, Home and End"),
  ("s", "save, once you're home; a saved solution earns a ✓"),
  ("Esc  q", "go to the menu, or quit"),
]

// This fills a screen of 80 by 24, with no line to spare.
pub fn show() {
  ui.text(rules)
  ui.column(
    () => for (key, action) in keys {
      ui.row(() => {
        ui.label(key, style: strong, width: :fixed(11))
        ui.label(action)
      })
    }
  )

  ui.text(notation)
}

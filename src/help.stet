// The rules and the keys, for the help dialog.
import extra/term_ui as ui
import ./styles { strong }

const rules = "Make each row by swapping neighbors in the row before. Get home to the opening row "
  + "without ringing any other row twice. A passage can be folded into a block that repeats, but "
  + "all of its rows have to be new too."

const keys: List<(Text, Text)> = [
  ("1 to 7", "swap the pair of bells above that number"),
  ("← → Space", "or move to a pair, and swap it"),
  ("x", "swap every pair; again, leaving the first bell still"),
  ("Enter", "ring the row"),
  ("Backspace", "clear the swaps, or take back a row or a fold"),
  ("f", "fold the latest rows into a block"),
  ("v", "show or hide the rows that blocks repeat"),
  ("b", "follow one bell's trail, then the next"),
  ("↑ ↓", "scroll, as do Page Up, Page Down, Home and End"),
  ("s", "save, once you're home; a saved solution earns a ✓"),
  ("Esc  q", "go to the menu, or quit"),
]

pub fn show() {
  ui.text(rules)
  ui.column(
    () => for (key, action) in keys {
      ui.row(() => {
        ui.label(key, style: strong, width: :fixed(11))
        ui.label(action)
      })
    }
  )
}

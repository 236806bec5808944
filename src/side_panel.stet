// The panel beside a board's chart: the goals, the counts, the plait and the leads.
import extra/term_ui as ui
import extra/tui { Style }
import ./board { Board }
import ./composition { Composition }
import ./goal { Progress }
import ./method { Call }
import ./ribbon
import ./row { Row }
import ./status { changes }
import ./styles { bad, good, muted }

pub const columns = 30

table progress_mark(progress: Progress) -> Str {
  :open   => "○"
  :met    => "✓"
  :missed => "✗"
}

table progress_style(progress: Progress) -> Style {
  :open   => Style {}
  :met    => good
  :missed => bad
}

pub fn show(board: Board) {
  composition = board.shown()
  title = if board.challenge is none { "Free ringing" } else { "Challenge" }
  ui.panel(title, width: :fixed(columns), gap: 1, padding: (1, 0), border_style: muted, () => {
    if board.challenge is some(challenge) {
      ui.text(challenge.brief)
      ui.column(
        () => for goal in challenge.goals {
          progress = goal.progress(composition.value)
          ui.label(
            "{progress_mark(progress)} {goal.description()}",
            style: progress_style(progress),
          )
        }
      )
    }

    by_hand = composition.changes_by_hand().with_commas()
    ui.text("{changes(composition.touch.length())}, {by_hand} by hand")
    ui.canvas(height: :fixed(ribbon.lines_for(board.stage())), (edit frame) => {
      ribbon.draw(edit frame, composition.touch.rows, board.followed)
    })

    if board.challenge is none {
      if not composition.touch.is_home() { next_leads(composition.value) }
      if composition.has_leads() { calling(composition.calling()) }
    }
  })
}

fn next_leads(composition: Composition) {
  ui.column(() => {
    ui.label("Next lead (m for method)", style: muted)
    for call in Call.all.filter(call => composition.method.has(call)) {
      (end, style) = lead_end(composition, call)
      ui.label("{call.letter} {end}", style: style)
    }
  })
}

fn lead_end(composition: Composition, call: Call) -> (Text, Style) {
  row = composition.next_lead_end(call) catch reason {
    :bad_change(:repeat(repeat)) = reason else panic("only a repeat can refuse this lead")
    return ("✗ row {repeat.earlier}", bad)
  }

  if row == Row.rounds(row.stage()) { ("home", good) } else { (row.digits(), Style {}) }
}

// Fills the rest of the panel, and shows only the end of a calling that doesn't fit.
fn calling(letters: Str) {
  ui.column(height: :fill, () => {
    ui.label("Calling", style: muted)
    ui.canvas((edit frame) => {
      room = frame.columns * frame.rows
      if room == 0 { return }

      shown: Text = if letters.size <= room { letters } else { "…{letters.last_bytes(room - 1)}" }
      for at, char in shown.char_list() {
        frame.put(at % frame.columns, at / frame.columns, "{char}", Style {})
      }
    })
  })
}

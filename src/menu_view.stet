// The first screen, where the player chooses what to ring.
import extra/term_ui as ui
import ./app { App, Page }
import ./board { Board }
import ./challenge { challenges, solved_by }
import ./ribbon
import ./row { Change, Row, max_bells, min_bells, stage_name }
import ./styles { good, muted, strong }

const banner_bells = 6

pub fn show(edit app: App) {
  ui.column(gap: 1, padding: (2, 0), () => {
    banner()
    ui.column(() => {
      ui.label("RINGING THE CHANGES", style: strong)
      ui.label("Swap neighbors to make each row. Get home without ringing any row twice.")
    })

    page_tabs(edit app)
    ui.row(height: :fill, gap: 2, () => match app.page {
      :challenges => challenge_page(edit app)
      :free_ringing => free_ringing_page(edit app)
      :saved => saved_page(edit app)
    })
  })

  ui.label("↑↓ choose  ←→ page  Enter open  ? help  q quit", style: muted)
}

// Plain hunting, for as far as the screen is wide.
fn banner() {
  ui.canvas(height: :fixed(ribbon.lines_for(banner_bells)), (edit frame) => {
    var rows = List<Row>(), next = Row.rounds(banner_bells)
    for number in 0..frame.columns / 2 {
      rows.push(next)
      next = next.after(Change.every_pair(banner_bells, number % 2))
    }

    ribbon.draw(edit frame, rows)
  })
}

fn page_tabs(edit app: App) {
  var tab: Size = Int(app.page)
  ui.tabs("pages", Page.all.map(page => page.title), edit tab, takes_focus: false)
  if tab != Int(app.page) { (app.page, app.selected) = (Page.all[tab], 0) }
}

fn choose(edit app: App, labels: [Text]) {
  app.selected = ui.list(app.page.name, labels.size, app.selected, width: :fixed(32), index => {
    ui.label(labels[index])
  })
}

fn details(title: Str, children: fn()) {
  ui.panel(title, width: :fill, gap: 1, padding: (1, 0), border_style: muted, children)
}

fn challenge_page(edit app: App) {
  labels = challenges.map(challenge => {
    is_solved = app.book.entries.any(entry => challenge.is_solved_by(entry.composition.value))
    "{if is_solved { "✓" } else { "○" }} {challenge.title.pad_end(22)}{challenge.stage} bells"
  })

  choose(edit app, labels)
  challenge = challenges[app.selected]
  details(challenge.title, () => {
    ui.text(challenge.brief)
    ui.column(() => for goal in challenge.goals { ui.label("• {goal.description()}") })
  })

  if ui.is_pressed(:enter) { app.board = Board.for_challenge(challenge) }
}

fn free_ringing_page(edit app: App) {
  stages = List.filled_by(max_bells - min_bells + 1, index => min_bells + index)
  choose(edit app, stages.map(stage => "{stage_name(stage).pad_end(24)}{stage} bells"))
  stage = stages[app.selected]
  details(stage_name(stage), () => {
    ui.text("Compose whatever you like. The only goal is to get home.")
    ui.text("{stage} bells have {row.extent(stage).with_commas()} different rows.")
  })

  if ui.is_pressed(:enter) { app.board = Board.new(stage) }
}

fn saved_page(edit app: App) {
  if app.book.entries.is_empty() {
    return ui.text("Nothing is saved yet. Bring the bells home, and then press s.")
  }

  choose(edit app, app.book.entries.map(entry => copy entry.name))
  entry = app.book.entries[app.selected]
  touch = entry.composition.touch
  details(entry.name, () => {
    ui.text("{touch.length().with_commas()} changes of {stage_name(touch.stage)}.")
    ui.column(
      () => for challenge in solved_by(entry.composition.value) {
        ui.label("✓ Solves {challenge.title}", style: good)
      }
    )
  })

  if ui.is_pressed(:enter) { app.board = Board.for_entry(entry) }
}

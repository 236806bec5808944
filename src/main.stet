// changes
//
// Runs the puzzle on the terminal until the player quits.
import cli
import io
import json
import screen_io { ScreenIo }
import system
import terminal
import extra/term_ui as ui
import ./app { App }
import ./book { BadEntry }
import ./messages { explain_entry }
import ./storage
import ./view

// A bell tower puzzle: reorder the bells a row at a time, and get home without repeating a row.
data Options is cli.Cli {}

// Saving a composition is the only way that the program changes a file.
claim never uses files except [files.read, storage.save]

// How long the program has to finish after a signal such as SIGTERM.
const time_to_stop = 5s

// Takes over the terminal, runs the view until it ends, and then puts the terminal back.
fn run_on_screen(edit app: App) -> ui.Ending {
  (ending, received) = terminal.full_screen(time_to_stop, screen => with ScreenIo = screen.io() {
    ui.run(edit app, (edit draft, edit provider) => with ui.View = edit provider {
      view.show(edit draft)
    })
  })

  // If a signal stopped the program, it exits by that signal once main has returned.
  if received is some(signal) { Signals.exit_with_signal(signal) }
  ending
}

fn main() -> u8 {
  _ = cli.read<Options>("changes") catch e { return cli.report(e) }
  folder = storage.find_folder() else return io.report(
    2,
    "changes: HOME isn't set to an absolute path, and nor is XDG_DATA_HOME or LOCALAPPDATA",
  )

  book = storage.load(folder) catch e {
    reason: Text = match e {
      io.Error(problem) => "{problem.reason}"
      json.Error(problem) => "{problem}"
      BadEntry(entry) => explain_entry(entry)
    }

    file = storage.book_file(folder).display()
    return io.report(1, "changes: can't read {file}: {system.unquoted_line(reason)}")
  }

  var app = App { folder, book }
  ending = run_on_screen(edit app) catch e {
    return io.report(1, "changes: can't use the terminal: {e}")
  }

  match ending {
    :quit => 0
    :interrupted => 130  // as a shell reports Ctrl-C
  }
}

// A Session runs the whole interface with no terminal.
import ./helpers { down, escape, left, right }

fn screen_of(edit app: App, keys: Str, size: (Int, Int) = (80, 24)) -> Text {
  var session = ui.Session.new(size)
  session.send_keys(keys, uses_alt: false)
  frame = session.render((edit provider) => with ui.View = edit provider { show(edit app) })
  frame.text()
}

fn screen_after(keys: Str) -> Text {
  var app = App {}
  screen_of(edit app, keys)
}

fn app_after(keys: Str) -> App {
  var app = App {}
  _ = screen_of(edit app, keys)
  app
}

const solve_first = "\r1\r2\r1\r2\r1\r2\r"

test "the menu describes the challenge that's selected" {
  expect screen_after("").contains("• Home in 6 changes")
  expect screen_after(down).contains("• Back rounds 4321")
  expect screen_after("{down}{right}{left}").contains("• Home in 6 changes")
}

test "free ringing can be on any number of bells" {
  expect screen_after("{right}\r").contains("1  2  3  123")
  expect screen_after("{right}{down.repeat(9)}\r").contains("12345678")
}

test "goals are marked as they're met or missed" {
  expect screen_after("{down}\r").contains("○ Back rounds 4321")
  expect screen_after("{down}\rx\r2\rx\r2\r").contains("✓ Back rounds 4321")
  expect screen_after("{down}\r1\r1\r").contains("✗ Back rounds 4321")
}

test "coming home solves a challenge only if every goal is met" {
  expect screen_after(solve_first).contains("Solved! Home in 6 changes.")
  expect screen_after("\r1\r1\r").contains("Home in 2 changes, but a goal was missed.")
}

test "leaving asks first if rows would be lost" {
  expect app_after("\r{escape}").board is none and app_after("\rq").has_quit
  expect screen_after("\r1\r{escape}").contains("Leave these rows?")
  expect app_after("\r1\r{escape}y").board is none and app_after("\r1\rqy").has_quit
  expect screen_after("\r1\rq2\rn") == screen_after("\r1\r")
}

test "Esc cancels a fold without leaving the board" {
  expect screen_after("\r1\rf{escape}") == screen_after("\r1\r")
}

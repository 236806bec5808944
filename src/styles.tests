import extra/tui { Run }

test "bells 3 and 7 have different colors on a terminal that has only 16" {
  expect sent_for(3) != sent_for(7)
}

fn sent_for(bell: Bell) -> Text {
  tui.format_runs([Run { text: "│", style: Style { color: bell_color(bell) } }], :ansi16)
}

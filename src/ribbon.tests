import ./words { composed }

// Returns the colors of the upper and lower halves of each cell on a line.
fn colors_on(line: Size, columns: Size, followed: Bell? = none) -> List<(Color, Color)> {
  var frame = Frame.new((columns, 2))
  draw(edit frame, composed(3, "1 2").touch.rows, followed)
  frame.runs()[line].flat_map(run => {
    List.filled(run.text.count("▀"), (run.style.color, run.style.background))
  })
}

test "the last rows that fit are drawn, two places to a cell" {
  expect colors_on(0, 2) == [(bell_color(2), bell_color(1)), (bell_color(2), bell_color(3))]
  expect colors_on(1, 2) == [(bell_color(3), Color.usual), (bell_color(1), Color.usual)]
}

test "a short touch is drawn twice as wide" {
  expect colors_on(0, 5).size == 3 and colors_on(0, 6).size == 6
}

test "the other bells fade when one is followed" {
  expect colors_on(0, 2, followed: 1) == [(faded, bell_color(1)), (faded, faded)]
}

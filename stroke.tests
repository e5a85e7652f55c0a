// Lists a stroke's legs, if something changes after every few steps along each axis.
fn legs(dx: Coordinate, dy: Coordinate, x_period: Steps, y_period: Steps) -> Text {
  var stroke = Stroke(dx, dy), found = List<Text>()
  while stroke.remaining() > 0 {
    leg = stroke.next_leg(x_period - stroke.x.done % x_period, y_period - stroke.y.done % y_period)
    found.push("{leg.direction.name} {leg.steps}")
    stroke.advance(leg)
  }

  found.join(", ")
}

expect legs(0, 0, 1, 1) == ""
expect legs(0, -5, 9, 2) == "up 2, up 2, up 1"

test "single steps are evenly spread, and x wins a tie" {
  expect legs(4, -2, 1, 1) == "right 1, right 1, up 1, right 1, right 1, up 1"
}

test "the steps that are due before a change are taken before it" {
  expect legs(-100, 50, 40, 1000) == "down 19, left 40, down 20, left 40, down 10, left 20, down 1"
}

test "the longest stroke takes three legs when nothing is in the way" {
  expect legs(max_length, max_length, max_length, max_length)
    == "down 2147483647, right 2147483648, down 1"
}

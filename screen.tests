test "a place on the desk is on the pixel that covers it" {
  screen =
    Screen(7, columns: 1000, rows: 500, left: -50_000, top: 0, width: 250_000, height: 100_000)
  expect screen.position_at(Point { x: 0, y: 99_999 }) == Position { screen: 7, x: 200, y: 499 }
  expect screen.middle_of(Position { screen: 7, x: 0, y: 1 }) == Point { x: -49_875, y: 300 }
}

test "a projector that reports no physical size is refused" {
  expect Screen(3, columns: 1920, rows: 1080, left: 0, top: 0, width: 0, height: 0) fails :bad_size(
    3
  )
}

test "a screen with more rows than micrometers is refused" {
  expect Screen(3, columns: 9, rows: 10, left: 0, top: 0, width: 9, height: 9) fails :bad_size(3)
}

test "a control that misses its screen is refused" {
  var screen = Screen(3, columns: 9, rows: 9, left: 0, top: 0, width: 9, height: 9)
  expect screen.add_control(left: each(-2, 9), top: 0, width: 2, height: 2) fails :off_screen(3)
  expect screen.controls.is_empty()
}

import ./helpers { at, far, laptop, mm, monitor, pointer_at }

test "a barrier stops a movement of any speed, from either side" {
  var screen = monitor()
  screen.add_vertical_barrier(x: 1000, top: 0, height: 1360)
  speed = each(500 * mm, far)
  var pointer = pointer_at(at(1, 0, 700), [screen, laptop()])
  expect pointer.move(speed, 0, 0s).position == at(1, 999, 700)
  pointer.warp(at(1, 2000, 700))
  expect pointer.move(-speed, -speed, 0s).position == at(1, 1000, 0)
}

test "a short barrier catches a movement that starts above it and ends below it" {
  var screen = monitor()
  screen.add_vertical_barrier(x: 400, top: 380, height: 60)
  var pointer = pointer_at(at(1, 0, 0), [screen])

  // It slides down the barrier for 40 rows, and then carries on.
  expect pointer.move(200 * mm, 200 * mm, 0s).position == at(1, 760, 800)
}

test "an exact diagonal doesn't slip through where two barriers meet" {
  var screen = monitor()
  screen.add_vertical_barrier(x: 400, top: 0, height: 400)
  screen.add_horizontal_barrier(y: 400, left: 0, width: 400)
  var pointer = pointer_at(at(1, 0, 0), [screen])
  expect pointer.move(300 * mm, 300 * mm, 0s).position == at(1, 399, 399)
}

test "a barrier on an edge keeps the pointer out as well as in" {
  var screen = laptop()
  screen.add_vertical_barrier(x: 0, top: 0, height: 2000)
  var pointer = pointer_at(at(1, 0, 960), [monitor(), screen])
  expect pointer.move(900 * mm, 0, 0s).position == at(1, 2399, 960)
  pointer.warp(at(2, 5, 5))
  expect pointer.move(-900 * mm, 0, 0s).position == at(2, 0, 5)
}

test "a ledge doesn't lead around a barrier" {
  var screen = monitor()
  if each(true, false) {
    screen.add_vertical_barrier(x: 2400, top: 560, height: 800)
  } else {
    screen.add_horizontal_barrier(y: 300, left: 0, width: 2400)
  }

  var pointer = pointer_at(at(1, 0, 100), [screen, laptop()])
  expect pointer.move(900 * mm, 0, 0s).position == at(1, 2399, 100)
}

test "a diagonal doesn't leap over a screen and its barrier" {
  var fenced = monitor()
  fenced.add_vertical_barrier(x: 2400, top: 0, height: 1360)
  screens = [fenced, laptop(left: 150 * mm, top: 360 * mm), monitor(id: 3, left: 620 * mm)]
  var pointer = pointer_at(at(2, 2990, 50), screens)
  expect pointer.move(900 * mm, -600 * mm, 0s).position == at(1, 2399, 0)
}

test "barriers on two screens only join if the step between them is closed" {
  // The monitor's is 240.25 mm down the desk, and the laptop's is 240.2 mm down.
  (is_closed, end) = each((false, at(2, 2999, 1999)), (true, at(1, 2399, 960)))
  var left = monitor(), right = laptop()
  left.add_horizontal_barrier(y: 961, left: 0, width: 2400)
  right.add_horizontal_barrier(y: 1002, left: 0, width: 3000)
  if is_closed { right.add_vertical_barrier(x: 0, top: 1002, height: 1) }
  var pointer = pointer_at(at(1, 2000, 950), [left, right])
  expect pointer.move(900 * mm, 900 * mm, 0s).position == end
}

test "a barrier that misses its screen is refused" {
  var screen = monitor()
  expect screen.add_vertical_barrier(x: each(-1, 2401), top: 0, height: 9) fails :off_screen(1)
  expect screen.add_horizontal_barrier(y: 0, left: 2400, width: Int.max_value()) fails :off_screen(
    1
  )
  expect screen.add_horizontal_barrier(y: 0, left: 5, width: each(0, -3)) fails :off_screen(1)
}

import pointer { Crossing, Settings }
import ./helpers { at, far, laptop, mm, monitor, pointer_at, whole }

test "a movement covers the same distance at any density" {
  var pointer = pointer_at(at(1, 0, 0), [monitor(), laptop()])
  expect pointer.move(10 * mm, 5 * mm, 0s).position == at(1, 40, 20)
  pointer.warp(at(2, 0, 0))
  expect pointer.move(10 * mm, 5 * mm, 0s).position == at(2, 100, 50)
}

test "movements of less than a pixel add up" {
  var pointer = pointer_at(at(1, 0, 0), [monitor()])
  for _ in 0..1000 { _ = pointer.move(7, 1, 0s) }
  expect pointer.position() == at(1, 28, 4)
}

test "the pointer slides along an outer edge, and stops in the corner" {
  var pointer = pointer_at(at(1, 400, 4), [monitor()])
  expect pointer.move(-50 * mm, -50 * mm, 0s).position == at(1, 200, 0)
  expect pointer.move(-far, -far, 0s).position == at(1, 0, 0)
}

test "a crossing keeps the physical height, and going back undoes it" {
  // Row 960 of the monitor and row 1001 of the laptop are both 240.1 mm down the desk.
  var pointer = pointer_at(at(1, 2360, 960), [monitor(), laptop()])
  there = pointer.move(30 * mm, 0, 0s)
  expect there.position == at(2, 201, 1001)
  expect there.crossings
    == [Crossing { from: at(1, 2399, 960), to: at(2, 0, 1001), direction: :right }]

  expect pointer.move(-30 * mm, 0, 0s).position == at(1, 2360, 960)
}

test "a gap takes no movement to cross, unless it's too wide to bridge" {
  screens = [monitor(), laptop(left: 640 * mm)]
  var pointer = pointer_at(at(1, 2360, 960), screens, Settings { max_gap: 40 * mm })
  expect pointer.move(30 * mm, 0, 0s).position == at(2, 201, 1001)
  pointer.configure(Settings { max_gap: 40 * mm - 1 })
  expect pointer.move(-30 * mm, 0, 0s).position == at(2, 0, 1001)
}

test "one fast movement reports each screen that it passes over" {
  screens = [monitor(id: 3, left: 920 * mm), monitor(), laptop()]
  var pointer = pointer_at(at(1, 0, 960), screens)
  outcome = pointer.move(5000 * mm, 0, 0s)
  expect outcome.crossings.map(crossing => crossing.to) == [at(2, 0, 1001), at(3, 0, 960)]
  expect outcome.position == at(3, 2399, 960)
}

test "a ledge leads to the neighbor's nearest point, within max_shift" {
  var pointer = pointer_at(at(1, 2399, 160), [monitor(), laptop()], Settings { max_shift: 99 * mm })
  expect pointer.move(5 * mm, 0, 0s).position == at(1, 2399, 160)
  pointer.configure(Settings { max_shift: 100 * mm })
  expect pointer.move(5 * mm, 0, 0s).position == at(2, 49, 0)
}

test "a screen that's straight ahead wins over a nearer one that would change the height" {
  var pointer = pointer_at(at(1, 2399, 160), [monitor(), laptop(), monitor(id: 3, left: 920 * mm)])
  expect pointer.move(5 * mm, 0, 0s).position == at(3, 19, 160)
}

type Obstacle = barrier | confinement

test "an edge doesn't try a ledge when the way to the screen straight ahead is closed" {
  var ahead = monitor(id: 3, left: 900 * mm)
  var pointer = pointer_at(at(1, 2399, 100), [monitor(), laptop(), ahead])
  match each(Obstacle.all) {
    :barrier => {
      ahead.add_vertical_barrier(x: 0, top: 0, height: 1360)
      _ = pointer.plug(ahead)
    }
    :confinement => pointer.confine([whole(monitor()), whole(laptop())])
  }

  expect pointer.move(100 * mm, 0, 0ms).position == at(1, 2399, 100)
}

test "an edge leads over a ledge once the closed screen straight ahead is unplugged" {
  var ahead = monitor(id: 3, left: 900 * mm)
  ahead.add_vertical_barrier(x: 0, top: 0, height: 1360)
  var pointer = pointer_at(at(1, 2399, 100), [monitor(), laptop(), ahead])
  _ = pointer.unplug(3)
  expect pointer.move(100 * mm, 0, 0ms).position == at(2, 998, 0)
}

test "a pointer that slides down an edge goes through the first opening" {
  var pointer = pointer_at(at(1, 2399, 0), [monitor(), laptop()], Settings { max_shift: 0 })
  outcome = pointer.move(200 * mm, 200 * mm, 0s)
  expect outcome.crossings.map(crossing => crossing.to) == [at(2, 0, 0)]
  expect outcome.position == at(2, 601, 601)
}

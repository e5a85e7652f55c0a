import pointer { Pointer, Region }
import ./helpers { at, first_desk, mm, monitor, point, pointer_at, rect, with_rectangle }

test "a rectangle of the layout confines the pointer to its pixels on each screen" {
  var pointer = Pointer(first_desk())
  pointer.confine_to_rectangles([rect(2000, 800, 900, 400)])
  expect pointer.confinement() == [
    Region { screen: 1, left: 2000, top: 800, width: 400, height: 400 },
    Region { screen: 2, left: 0, top: 880, width: 1000, height: 800 },
  ]

  pointer.warp_to_point(point(2200, 1000))
  expect pointer.move(500 * mm, 0, 0s).position == at(2, 999, 1101)
  expect pointer.point() == point(2899, 910)
  expect pointer.warp_to_point(point(2900, 910)) fails :outside_confinement
}

test "a rectangle whose parts aren't level on the desk may be crossed only one way" {
  var pointer = pointer_at(at(1, 2399, 460), first_desk())
  pointer.confine_to_rectangles([rect(2000, 360, 800, 200)])
  expect pointer.move(1 * mm, 0, 0ms).position == at(2, 8, 0)
  expect pointer.move(-500 * mm, 0, 10ms).position == at(2, 0, 0)
}

test "a confinement to a rectangle stays with its pixels when the layout changes" {
  var pointer = Pointer(first_desk())
  pointer.confine_to_rectangles([rect(2500, 460, 10, 10)])
  _ = pointer.plug(with_rectangle(first_desk()[1], rect(-3000, 0, 3000, 2000)))
  expect pointer.confinement() == [Region { screen: 2, left: 200, top: 200, width: 20, height: 20 }]
  expect pointer.point() == point(-2800, 219)
}

test "a rectangle may reach any distance, and leaves out a screen that isn't in the layout" {
  var pointer = Pointer(first_desk() + [monitor(id: 3, left: 1000 * mm)])
  pointer.confine_to_rectangles([rect(2400, -(1 << 62), Int.max_value(), Int.max_value())])
  expect pointer.confinement() == [Region { screen: 2, left: 0, top: 0, width: 3000, height: 2000 }]
}

test "confining to no rectangle, or to one that has no pixel's point, is refused" {
  // The monitor's points are the units whose numbers are both odd.
  var pointer = Pointer([with_rectangle(monitor(), rect(0, 0, 4800, 2720))])
  window = Region { screen: 1, left: 100, top: 200, width: 800, height: 600 }
  pointer.confine([window])
  expect pointer.confine_to_rectangles([]) fails :no_regions
  bad = each(
    rect(10, 0, 1, 100),
    rect(4800, 0, 100, 100),
    rect(11, 11, 0, 100),
    rect(11, 11, 100, -5),
    rect(Int.min_value(), 0, Int.min_value(), 100),
  )

  expect pointer.confine_to_rectangles([rect(11, 11, 1, 1), bad]) fails :off_layout
  expect pointer.confinement() == [window]
}

test "confining to a rectangle that only touches the screens' is refused" {
  var pointer = Pointer(first_desk())
  expect pointer.confine_to_rectangles([rect(2400, 0, 100, 360)]) fails :off_layout
}

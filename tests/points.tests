import pointer { Pointer, Region, Screen, Settings }
import ./helpers { at, far, first_desk, mm, monitor, point, pointer_at, rect, with_rectangle }

test "a warp goes to the pixel that holds the unit's middle, or the later one of two" {
  var pointer = Pointer(first_desk())
  pointer.warp_to_point(point(2500, 460))
  expect pointer.position() == at(2, 201, 201) and pointer.point() == point(2500, 460)
}

test "a pixel's point is the unit that holds its middle, or the later one of two" {
  pointer = Pointer([with_rectangle(monitor(), rect(-4800, -100, 4800, 2040))])
  expect pointer.point_of(at(1, 0, 0)) == point(-4799, -100)
  expect pointer.point_of(at(1, 2399, 1)) == point(-1, -98)
}

test "a position that isn't real, or is on a screen without a rectangle, gives no point" {
  pointer = pointer_at(at(3, 5, 5), first_desk() + [monitor(id: 3, left: 1000 * mm)])
  expect pointer.point() is none
  expect pointer.point_of(at(3, 0, 0)) is none
  expect pointer.point_of(at(9, 0, 0)) is none
  expect pointer.point_of(at(2, each(-1, 3000, Int.max_value()), 0)) is none
  expect pointer.point_of(at(2, 0, 2000)) is none
}

test "a warp to a point that's in no rectangle, or outside the confinement, is refused" {
  var pointer = pointer_at(at(2, 200, 200), first_desk())
  pointer.confine([Region { screen: 2, left: 0, top: 0, width: 203, height: 203 }])
  nowhere = each(point(2400, 0), point(3900, 360), point(Int.min_value(), Int.max_value()))
  expect pointer.warp_to_point(nowhere) fails :off_layout
  expect pointer.warp_to_point(point(2501, 460)) fails :outside_confinement
  expect pointer.position() == at(2, 200, 200)
}

test "a warp to the pointer's own point leaves it, even if the unit's middle isn't allowed" {
  var pointer = pointer_at(at(2, 200, 200), first_desk())
  if each(false, true) {
    pointer.confine([Region { screen: 2, left: 0, top: 0, width: 201, height: 201 }])
  }

  pointer.warp_to_point(point(2500, 460))
  expect pointer.position() == at(2, 200, 200)
}

fn echo(edit pointer: Pointer) {
  pointer.warp_to_point(pointer.point() else panic("every screen here has a rectangle"))
}

test "echoes don't hold back a slow movement" {
  var pointer = pointer_at(at(2, 201, 201), first_desk())
  echoes = each(0, 1, 3)
  for tick in 0..100 {
    _ = pointer.move(50, 0, tick * 1ms)
    for _ in 0..echoes { echo(edit pointer) }
  }

  expect pointer.position() == at(2, 251, 201) and pointer.point() == point(2525, 460)
}

test "echoes don't interrupt a push on an edge" {
  var pointer = pointer_at(at(2, 0, 1000), first_desk(), Settings { edge_resistance: 5 * mm })
  for tick in 0..6 {
    expect pointer.position().screen == 2
    _ = pointer.move(-1 * mm, 0, tick * 1ms)
    echo(edit pointer)
  }

  expect pointer.position().screen == 1
}

test "echoes don't interrupt a push on a corner, or make it fire twice" {
  var screens = first_desk()
  screens[1].add_hot_corner(:top_right)
  var pointer = pointer_at(at(2, 2999, 0), screens)
  for tick in 0..100 {
    expect (pointer.move(1 * mm, -1 * mm, tick * 10ms).fired is not none) == (tick == 20)
    echo(edit pointer)
  }
}

test "an echo doesn't interrupt a push on a corner that new settings have shrunk" {
  var screens = first_desk()
  screens[0].add_hot_corner(:top_left)
  var pointer = pointer_at(at(1, 32, 0), screens, Settings { corner_size: 10 * mm })
  _ = pointer.move(0, -20 * mm, 0ms)
  pointer.configure(Settings { corner_hold: 100ms })
  if each(false, true) { echo(edit pointer) }
  expect pointer.move(-15 * mm, 0, 100ms).fired == :top_left
}

test "the largest rectangle converts exactly on the densest screen" {
  screen = Screen(1, columns: far, rows: 1, left: 0, top: 0, width: far, height: 1)
  var pointer = Pointer([with_rectangle(screen, rect(-far, -far, 2 * far, 2 * far))])
  pointer.warp_to_point(point(far - 2, far - 1))
  expect pointer.position() == at(1, far - 1, 0) and pointer.point() == point(far - 1, 0)
}

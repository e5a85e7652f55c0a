import pointer { Region }
import ./helpers { at, laptop, mm, monitor, pointer_at }

const window = Region { screen: 1, left: 100, top: 200, width: 800, height: 600 }

test "no movement or warp escapes a confinement, until it's released" {
  var pointer = pointer_at(at(1, 500, 700), [monitor(), laptop()])
  pointer.confine([window])
  expect pointer.position() == at(1, 500, 700)
  expect pointer.move(1 << 31, 1 << 31, 0s).position == at(1, 899, 799)
  expect pointer.move(-(1 << 31), -(1 << 31), 0s).position == at(1, 100, 200)
  expect pointer.warp(at(1, 99, 200)) fails :outside_confinement
  pointer.release()
  expect pointer.move(900 * mm, 0, 0s).position.screen == 2
}

test "a pointer that's outside is brought to the nearest point" {
  var pointer = pointer_at(at(2, 10, 5), [monitor(), laptop()])
  pointer.confine([window])
  expect pointer.position() == at(1, 899, 562)
}

test "a window that lies across two screens confines the pointer to both its parts" {
  var pointer = pointer_at(at(1, 2300, 960), [monitor(), laptop()])
  pointer.confine([
    Region { screen: 1, left: 2000, top: 600, width: 800, height: 400 },
    Region { screen: 2, left: -1000, top: 100, width: 2000, height: 1000 },
  ])

  expect pointer.move(900 * mm, 0, 0s).position == at(2, 999, 1001)
  expect pointer.move(-900 * mm, 0, 0s).position == at(1, 2000, 960)
}

test "a confinement that can't be kept is refused, and the old one stays" {
  var pointer = pointer_at(at(1, 500, 700), [monitor(), laptop()])
  pointer.confine([window])
  expect pointer.confine([]) fails :no_regions
  expect pointer.confine([window, Region { ..window, screen: 9 }]) fails :unknown_screen(9)
  expect pointer.confine([Region { ..window, left: 2400 }]) fails :off_screen(1)
  expect pointer.confine([Region { ..window, height: 0 }]) fails :off_screen(1)
  expect pointer.confinement() == [window]
}

test "a screen that has no region is a wall between two that do" {
  var pointer = pointer_at(at(1, 0, 960), [monitor(), laptop(), monitor(id: 3, left: 900 * mm)])
  pointer.confine([1, 3].map(screen => Region {
    screen,
    left: 0,
    top: 0,
    width: 2400,
    height: 1360,
  }))

  expect pointer.move(2000 * mm, 0, 0s).position == at(1, 2399, 960)
}

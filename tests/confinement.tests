import pointer { Pointer, Rearrangement, Region, Screen }
import ./helpers { at, far, laptop, mm, monitor, pointer_at, whole }

const window = Region { screen: 1, left: 100, top: 200, width: 800, height: 600 }

test "no movement or warp escapes a confinement, until it's released" {
  var pointer = pointer_at(at(1, 500, 700), [monitor(), laptop()])
  pointer.confine([window])
  expect pointer.position() == at(1, 500, 700)
  expect pointer.move(far, far, 0s).position == at(1, 899, 799)
  expect pointer.move(-far, -far, 0s).position == at(1, 100, 200)
  expect pointer.warp(at(1, 99, 200)) fails :outside_confinement
  pointer.release()
  expect pointer.move(900 * mm, 0, 0s).position.screen == 2
}

test "a pointer that's outside a new confinement is brought to its nearest point" {
  var pointer = pointer_at(at(2, 10, 5), [monitor(), laptop()])
  pointer.confine([window])
  expect pointer.position() == at(1, 899, 562)
}

test "a window that lies across two screens confines the pointer to both its parts" {
  var pointer = pointer_at(at(1, 2300, 960), [monitor(), laptop()])
  pointer.confine([
    Region { screen: 1, left: 2000, top: 600, width: 800, height: 400 },
    Region { screen: 2, left: -1000, top: 100, width: 2000, height: 1000 },
  ])

  expect pointer.move(900 * mm, 0, 0s).position == at(2, 999, 1001)
  expect pointer.move(-900 * mm, 0, 0s).position == at(1, 2000, 960)
}

test "a confinement that can't be kept is refused, and the old one stays" {
  var pointer = pointer_at(at(1, 500, 700), [monitor(), laptop()])
  pointer.confine([window])
  expect pointer.confine([]) fails :no_regions
  expect pointer.confine([window, Region { ..window, screen: 9 }]) fails :unknown_screen(9)
  expect pointer.confine([Region { ..window, left: 2400 }]) fails :off_screen(1)
  expect pointer.confine([Region { ..window, height: 0 }]) fails :off_screen(1)
  expect pointer.confinement() == [window]
}

test "a screen that has no region is a wall between two that do" {
  var pointer = pointer_at(at(1, 0, 960), [monitor(), laptop(), monitor(id: 3, left: 900 * mm)])
  pointer.confine([1, 3].map(screen => Region {
    screen,
    left: 0,
    top: 0,
    width: 2400,
    height: 1360,
  }))

  expect pointer.move(2000 * mm, 0, 0s).position == at(1, 2399, 960)
}

test "a confinement lasts until the last of its screens is unplugged" {
  var pointer = pointer_at(at(1, 5, 5), [monitor(), laptop(), monitor(id: 3, left: 900 * mm)])
  pointer.confine([1, 3].map(screen => Region { screen, left: 0, top: 0, width: 50, height: 50 }))
  expect pointer.unplug(1) == Rearrangement { position: at(3, 0, 5), has_ended_confinement: false }
  expect pointer.unplug(3)
    == Rearrangement { position: at(2, 2999, 0), has_ended_confinement: true }
}

// The pointer was confined to both screens, and the monitor that it was on has been unplugged.
fn waiting_confined() -> Pointer {
  var pointer = pointer_at(at(1, 300, 960), [monitor(), laptop()])
  pointer.confine([whole(monitor()), whole(laptop())])
  expect pointer.unplug(1).position == at(2, 0, 1001) and pointer.confinement() == [whole(laptop())]
  pointer
}

test "a confined pointer goes back with its screen, which has its regions again" {
  var pointer = waiting_confined()
  expect pointer.plug(monitor())
    == Rearrangement { position: at(1, 300, 960), has_ended_confinement: false }
  expect pointer.confinement() == [whole(monitor()), whole(laptop())]
}

test "a confined pointer that has moved on can cross to the screen that came back" {
  var pointer = waiting_confined()
  _ = pointer.move(1 * mm, 0, 10ms)
  expect pointer.plug(monitor()).position == at(2, 10, 1001)
  expect pointer.move(-2 * mm, 0, 20ms).position == at(1, 2396, 960)
}

test "confining anew discards the regions of a screen that's away" {
  var pointer = waiting_confined()
  pointer.confine([whole(laptop())])
  expect pointer.plug(monitor()).position == at(2, 0, 1001)
  expect pointer.move(-500 * mm, 0, 10ms).position == at(2, 0, 1001)
}

test "releasing discards the regions of a screen that's away" {
  var pointer = waiting_confined()
  pointer.release()
  expect pointer.plug(monitor()).position == at(1, 300, 960) and pointer.confinement() == []
}

test "a confinement lasts if one of its screens returns just as the other goes" {
  var pointer = waiting_confined()
  expect pointer.arrange([monitor()])
    == Rearrangement { position: at(1, 300, 960), has_ended_confinement: false }
  expect pointer.confinement() == [whole(monitor())]
}

test "a confinement that has ended doesn't come back with its screen" {
  var pointer = pointer_at(at(1, 300, 960), [monitor(), laptop()])
  pointer.confine([whole(monitor())])
  expect pointer.unplug(1).has_ended_confinement
  expect pointer.plug(monitor()).position == at(1, 300, 960)
  expect pointer.move(600 * mm, 0, 10ms).position == at(2, 751, 1001)
}

test "a region that a lower resolution hides counts again when it shows" {
  right = Region { ..whole(monitor()), left: 1200 }
  var pointer = pointer_at(at(1, 2000, 960), [monitor(), laptop()])
  pointer.confine([right, whole(laptop())])
  _ = pointer.unplug(1)
  expect pointer.plug(Screen(1, 1200, 680, 0, 0, 600 * mm, 340 * mm)).position == at(2, 0, 1001)
  expect pointer.confinement() == [whole(laptop())]

  // The place was outside the confinement when its screen returned, so it's forgotten.
  expect pointer.plug(monitor()).position == at(2, 0, 1001)
  expect pointer.confinement() == [right, whole(laptop())]
}

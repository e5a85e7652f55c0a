// Where the pointer goes when its screen drops out and comes back.
import pointer { Pointer, Rearrangement, Region, Screen, Settings, screens_from_layout }
import ./helpers { at, laptop, mm, monitor, point, pointer_at, system_laptop, system_monitor }

// The pointer was on the monitor's (300, 960), and the monitor has been unplugged.
fn waiting() -> Pointer {
  var pointer = pointer_at(at(1, 300, 960), [monitor(), laptop()])
  expect pointer.unplug(1).position == at(2, 0, 1001)
  pointer
}

fn third() -> Screen { monitor(id: 3, left: 900 * mm) }

test "the pointer goes back when its screen is plugged in again" {
  var pointer = waiting()
  expect pointer.plug(monitor())
    == Rearrangement { position: at(1, 300, 960), has_ended_confinement: false }
  expect pointer.position() == at(1, 300, 960)
}

test "the pointer goes back when the whole list of screens is replaced" {
  var pointer = pointer_at(at(1, 300, 960), [monitor(), laptop()])
  expect pointer.arrange([laptop()]).position == at(2, 0, 1001)
  expect pointer.arrange(each([monitor(), laptop()], [laptop(), monitor()])).position
    == at(1, 300, 960)
}

test "a remembered place is forgotten once its screen has come back" {
  var pointer = waiting()
  _ = pointer.plug(monitor())
  pointer.warp(at(2, 5, 5))
  _ = pointer.unplug(1)
  expect pointer.plug(monitor()).position == at(2, 5, 5)
}

test "a movement to another pixel forgets the remembered place" {
  var pointer = waiting()
  _ = pointer.move(1 * mm, 0, 0s)
  expect pointer.plug(monitor()).position == at(2, 10, 1001)
}

test "moving off a pixel and onto it again still forgets the remembered place" {
  var pointer = waiting()
  _ = pointer.move(1 * mm, 0, 0s)
  _ = pointer.move(-1 * mm, 0, 0s)
  expect pointer.plug(monitor()).position == at(2, 0, 1001)
}

test "a warp to another pixel forgets the remembered place" {
  var pointer = waiting()
  pointer.warp(at(2, 5, 5))
  expect pointer.plug(monitor()).position == at(2, 5, 5)
}

test "movements and warps that end on the same pixel keep the remembered place, however late" {
  var pointer = waiting()
  _ = pointer.move(50, 0, 0s)
  _ = pointer.move(-1 * mm, 0, each(0s, 100_000h))
  pointer.warp(at(2, 0, 1001))
  expect pointer.warp(at(2, 3000, 0)) fails :off_screen(2)
  expect pointer.plug(monitor()).position == at(1, 300, 960)
}

test "the pointer goes back to the same pixel, wherever its screen stands and whatever its size" {
  var pointer = waiting()
  (width, height) = each((600 * mm, 340 * mm), (2401, 1361), (527_003, 296_001))
  expect pointer.plug(Screen(1, 2400, 1360, 900 * mm, -70 * mm, width, height)).position
    == at(1, 300, 960)
}

test "going back to a new resolution keeps the pointer's fraction of the way across and down" {
  var pointer = waiting()
  expect pointer.plug(Screen(1, 1200, 680, 900 * mm, 0, 600 * mm, 340 * mm)).position
    == at(1, 150, 480)
}

test "no refused plug, barrier or resistance keeps the pointer from going back" {
  var pointer = waiting(), fenced = monitor()
  pointer.configure(Settings { edge_resistance: each(0, 50 * mm) })
  expect pointer.plug(monitor(left: 1 * mm)) fails :overlapping(2, 1)
  fenced.add_vertical_barrier(x: 2400, top: 0, height: 1360)
  expect pointer.plug(fenced).position == at(1, 300, 960)
  expect pointer.move(0, 0, 0s).crossings.is_empty()
}

test "the pointer still waits for the first screen when a second one goes" {
  var pointer = pointer_at(at(3, 300, 960), [monitor(), laptop(), third()])
  expect pointer.unplug(3).position == at(2, 2999, 1001)
  expect pointer.unplug(2).position == at(1, 2399, 960)
  expect pointer.plug(laptop()).position == at(1, 2399, 960)
  expect pointer.plug(third()).position == at(3, 300, 960)
}

test "a screen that goes just as the first one returns isn't waited for" {
  var pointer = waiting()
  expect pointer.arrange([monitor()]).position == at(1, 300, 960)
  expect pointer.plug(laptop()).position == at(1, 300, 960)
}

test "the pointer goes back between layouts, even after an echo of its point" {
  both = screens_from_layout([system_monitor, system_laptop(2400, 360)])
  var pointer = Pointer(both)
  pointer.warp_to_point(point(300, 300))
  alone = screens_from_layout([system_laptop(0, 0)])
  expect pointer.arrange(alone).position == at(2, 751, 751) and pointer.point() == point(375, 375)
  pointer.warp_to_point(point(375, 375))
  expect pointer.arrange(both).position == at(1, 300, 300)
}

test "a pointer that's confined elsewhere doesn't go back, then or later" {
  var pointer = waiting()
  pointer.confine([Region { screen: 2, left: 100, top: 0, width: 500, height: 500 }])
  expect pointer.plug(monitor(left: 900 * mm)).position == at(2, 100, 499)
  pointer.release()
  expect pointer.plug(monitor()).position == at(2, 100, 499)
}

test "a region that went with its screen lets the pointer back" {
  var pointer = pointer_at(at(1, 5, 5), [monitor(), laptop()])
  pointer.confine([1, 2].map(screen => Region { screen, left: 0, top: 0, width: 50, height: 50 }))
  expect pointer.unplug(1).position == at(2, 0, 0)
  expect pointer.plug(monitor()).position == at(1, 5, 5)
}

test "the pointer goes back after a confinement that moved it has been released" {
  var pointer = waiting()
  pointer.confine([Region { screen: 2, left: 100, top: 0, width: 500, height: 500 }])
  pointer.release()
  expect pointer.plug(monitor()).position == at(1, 300, 960)
}

test "the pointer goes back if the call that brings its screen ends its confinement" {
  var pointer = waiting()
  pointer.confine([Region { screen: 2, left: 100, top: 0, width: 500, height: 500 }])
  expect pointer.arrange([third(), monitor()])
    == Rearrangement { position: at(1, 300, 960), has_ended_confinement: true }
}

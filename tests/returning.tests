import pointer { Pointer, Rearrangement, Region, Screen, Settings, screens_from_layout }
import ./helpers {
  at, laptop, mm, monitor, point, pointer_at, push, system_laptop, system_monitor, whole, with_hot,
}

// The pointer was on the monitor's (300, 960), and the monitor has been unplugged.
fn waiting() -> Pointer {
  var pointer = pointer_at(at(1, 300, 960), [monitor(), laptop()])
  expect pointer.unplug(1).position == at(2, 0, 1001)
  pointer
}

fn third() -> Screen { monitor(id: 3, left: 900 * mm) }

test "the pointer goes back when its screen is plugged in again" {
  var pointer = waiting()
  expect pointer.plug(monitor())
    == Rearrangement { position: at(1, 300, 960), has_ended_confinement: false }
  expect pointer.position() == at(1, 300, 960)
}

test "it goes back when the whole list is replaced" {
  var pointer = pointer_at(at(1, 300, 960), [monitor(), laptop()])
  expect pointer.arrange([laptop()]).position == at(2, 0, 1001)
  expect pointer.arrange(each([monitor(), laptop()], [laptop(), monitor()])).position
    == at(1, 300, 960)
}

test "the place is forgotten once its screen has come back" {
  var pointer = waiting()
  _ = pointer.plug(monitor())
  pointer.warp(at(2, 5, 5))
  _ = pointer.unplug(1)
  expect pointer.plug(monitor()).position == at(2, 5, 5)
}

test "a movement to another pixel forgets the place" {
  var pointer = waiting()
  _ = pointer.move(1 * mm, 0, 0s)
  expect pointer.plug(monitor()).position == at(2, 10, 1001)
}

test "moving back again doesn't bring the place back" {
  var pointer = waiting()
  _ = pointer.move(1 * mm, 0, 0s)
  _ = pointer.move(-1 * mm, 0, 0s)
  expect pointer.plug(monitor()).position == at(2, 0, 1001)
}

test "a warp to another pixel forgets the place" {
  var pointer = waiting()
  pointer.warp(at(2, 5, 5))
  expect pointer.plug(monitor()).position == at(2, 5, 5)
}

test "movements and warps that end on the same pixel keep the place, however late they come" {
  var pointer = waiting()
  _ = pointer.move(50, 0, 0s)
  _ = pointer.move(-1 * mm, 0, each(0s, 100_000h))
  pointer.warp(at(2, 0, 1001))
  expect pointer.warp(at(2, 3000, 0)) fails :off_screen(2)
  expect pointer.plug(monitor()).position == at(1, 300, 960)
}

test "it goes to the same pixel wherever the screen stands, and whatever its size" {
  var pointer = waiting()
  (width, height) = each((600 * mm, 340 * mm), (2401, 1361), (527_003, 296_001))
  expect pointer.plug(Screen(1, 2400, 1360, 900 * mm, -70 * mm, width, height)).position
    == at(1, 300, 960)
}

test "it keeps its fraction of the way across and down a new resolution" {
  var pointer = waiting()
  expect pointer.plug(Screen(1, 1200, 680, 900 * mm, 0, 600 * mm, 340 * mm)).position
    == at(1, 150, 480)
}

test "a refused plug keeps the place, and neither a barrier nor a resistance stops the return" {
  var pointer = waiting(), fenced = monitor()
  pointer.configure(Settings { edge_resistance: each(0, 50 * mm) })
  expect pointer.plug(monitor(left: 1 * mm)) fails :overlapping(2, 1)
  fenced.add_vertical_barrier(x: 2400, top: 0, height: 1360)
  expect pointer.plug(fenced).position == at(1, 300, 960)
  expect pointer.move(0, 0, 0s).crossings.is_empty()
}

test "it still waits for the first screen when a second one goes" {
  var pointer = pointer_at(at(3, 300, 960), [monitor(), laptop(), third()])
  expect pointer.unplug(3).position == at(2, 2999, 1001)
  expect pointer.unplug(2).position == at(1, 2399, 960)
  expect pointer.plug(laptop()).position == at(1, 2399, 960)
  expect pointer.plug(third()).position == at(3, 300, 960)
}

test "a screen that goes just as the first one returns isn't waited for" {
  var pointer = waiting()
  expect pointer.arrange([monitor()]).position == at(1, 300, 960)
  expect pointer.plug(laptop()).position == at(1, 300, 960)
}

test "it goes back between layouts, and an echo of its point keeps the place" {
  both = screens_from_layout([system_monitor, system_laptop(2400, 360)])
  var pointer = Pointer(both)
  pointer.warp_to_point(point(300, 300))
  alone = screens_from_layout([system_laptop(0, 0)])
  expect pointer.arrange(alone).position == at(2, 751, 751) and pointer.point() == point(375, 375)
  pointer.warp_to_point(point(375, 375))
  expect pointer.arrange(both).position == at(1, 300, 300)
}

test "a pointer that's confined elsewhere stays where it is, and the place is forgotten" {
  var pointer = waiting()
  pointer.confine([Region { screen: 2, left: 100, top: 0, width: 500, height: 500 }])
  expect pointer.plug(monitor(left: 900 * mm)).position == at(2, 100, 499)
  pointer.release()
  expect pointer.plug(monitor()).position == at(2, 100, 499)
}

test "a region that went with its screen lets the pointer back" {
  var pointer = pointer_at(at(1, 5, 5), [monitor(), laptop()])
  pointer.confine([1, 2].map(screen => Region { screen, left: 0, top: 0, width: 50, height: 50 }))
  expect pointer.unplug(1).position == at(2, 0, 0)
  expect pointer.plug(monitor()).position == at(1, 5, 5)
}

test "a confinement that has been released keeps the place, though it moved the pointer" {
  var pointer = waiting()
  pointer.confine([Region { screen: 2, left: 100, top: 0, width: 500, height: 500 }])
  pointer.release()
  expect pointer.plug(monitor()).position == at(1, 300, 960)
}

test "it goes back if the same call ends its confinement" {
  var pointer = waiting()
  pointer.confine([Region { screen: 2, left: 100, top: 0, width: 500, height: 500 }])
  expect pointer.arrange([third(), monitor()])
    == Rearrangement { position: at(1, 300, 960), has_ended_confinement: true }
}

// The same as waiting(), but the pointer was confined to both screens first.
fn waiting_confined() -> Pointer {
  var pointer = pointer_at(at(1, 300, 960), [monitor(), laptop()])
  pointer.confine([whole(monitor()), whole(laptop())])
  expect pointer.unplug(1).position == at(2, 0, 1001) and pointer.confinement() == [whole(laptop())]
  pointer
}

test "a confined pointer goes back with its screen, which has its regions again" {
  var pointer = waiting_confined()
  expect pointer.plug(monitor())
    == Rearrangement { position: at(1, 300, 960), has_ended_confinement: false }
  expect pointer.confinement() == [whole(monitor()), whole(laptop())]
}

test "a confined pointer that has moved on can cross to the screen that came back" {
  var pointer = waiting_confined()
  _ = pointer.move(1 * mm, 0, 10ms)
  expect pointer.plug(monitor()).position == at(2, 10, 1001)
  expect pointer.move(-2 * mm, 0, 20ms).position == at(1, 2396, 960)
}

test "confining anew discards the regions of a screen that's away" {
  var pointer = waiting_confined()
  pointer.confine([whole(laptop())])
  expect pointer.plug(monitor()).position == at(2, 0, 1001)
  expect pointer.move(-500 * mm, 0, 10ms).position == at(2, 0, 1001)
}

test "releasing discards them too" {
  var pointer = waiting_confined()
  pointer.release()
  expect pointer.plug(monitor()).position == at(1, 300, 960) and pointer.confinement() == []
}

test "a confinement lasts if one of its screens returns just as the other goes" {
  var pointer = waiting_confined()
  expect pointer.arrange([monitor()])
    == Rearrangement { position: at(1, 300, 960), has_ended_confinement: false }
  expect pointer.confinement() == [whole(monitor())]
}

test "a confinement that has ended doesn't come back with its screen" {
  var pointer = pointer_at(at(1, 300, 960), [monitor(), laptop()])
  pointer.confine([whole(monitor())])
  expect pointer.unplug(1).has_ended_confinement
  expect pointer.plug(monitor()).position == at(1, 300, 960)
  expect pointer.move(600 * mm, 0, 10ms).position == at(2, 751, 1001)
}

test "a region that a lower resolution hides counts again when it shows" {
  right = Region { ..whole(monitor()), left: 1200 }
  var pointer = pointer_at(at(1, 2000, 960), [monitor(), laptop()])
  pointer.confine([right, whole(laptop())])
  _ = pointer.unplug(1)
  expect pointer.plug(Screen(1, 1200, 680, 0, 0, 600 * mm, 340 * mm)).position == at(2, 0, 1001)
  expect pointer.confinement() == [whole(laptop())]

  // The place was outside the confinement when its screen returned, so it's forgotten.
  expect pointer.plug(monitor()).position == at(2, 0, 1001)
  expect pointer.confinement() == [right, whole(laptop())]
}

test "back in a corner that had fired, even a whole new push doesn't fire it again" {
  hot = with_hot(:top_left, monitor())
  var pointer = pointer_at(at(1, 0, 0), [hot, laptop()])
  for start in [0ms, 210ms, 1h] {
    expect pointer.move(-30 * mm, 0, start).fired is none
    expect pointer.move(-30 * mm, 0, start + 100ms).fired is none
    expect pointer.move(-30 * mm, 0, start + 200ms).fired
      == if start == 0ms { :top_left } else { none }
    _ = pointer.unplug(1)
    expect pointer.plug(hot).position == at(1, 0, 0)
  }
}

const leftward = (-1 * mm, 0)

// The monitor's top left has fired, and the monitor has been unplugged in the middle of that push.
fn waiting_quietly(other: Screen) -> Pointer {
  var pointer = pointer_at(at(1, 0, 0), [with_hot(:top_left, monitor()), other])
  expect push(edit pointer, [leftward], start: 10ms, lasting: 500ms).firings == [(:top_left, 260ms)]
  expect pointer.unplug(1).position == at(2, 0, 0)
  pointer
}

test "one push fires once, though its screen drops out and returns" {
  var pointer = waiting_quietly(each(laptop(), with_hot(:top_left, laptop())))
  expect push(edit pointer, [leftward], start: 510ms, lasting: 1s).firings == []
  expect pointer.plug(with_hot(:top_left, monitor())).position == at(1, 0, 0)
  expect push(edit pointer, [leftward], start: 1510ms, lasting: 1500ms).firings == []
  _ = pointer.move(10 * mm, 0, 3010ms)
  expect push(edit pointer, [leftward], start: 3020ms, lasting: 990ms).firings
    == [(:top_left, 3360ms)]
}

test "moving on from the place counts as leaving its corner" {
  var pointer = waiting_quietly(with_hot(:top_left, laptop()))
  expect push(edit pointer, [leftward], start: 510ms, lasting: 500ms).firings == []
  if each(false, true) { pointer.warp(at(2, 0, 1)) } else { _ = pointer.move(0, 100, 1000ms) }
  expect push(edit pointer, [leftward], start: 1010ms, lasting: 500ms).firings.size == 1
}

test "so does being kept from going back, even if the pointer lands in that corner" {
  var pointer = pointer_at(at(1, 0, 0), [with_hot(:top_left, monitor()), laptop()])
  pointer.confine([whole(laptop()), Region { ..whole(monitor()), top: 4, width: 1, height: 1 }])
  pointer.warp(at(1, 0, 4))
  expect push(edit pointer, [leftward], start: 10ms, lasting: 500ms).firings == [(:top_left, 260ms)]
  _ = pointer.unplug(1)

  // With twice the rows, the place comes to row 9, and the region's one pixel is in the corner too.
  finer = Screen(1, 2400, 2720, 0, 0, 600 * mm, 340 * mm)
  expect pointer.arrange([with_hot(:top_left, finer)]).position == at(1, 0, 4)
  expect push(edit pointer, [leftward], start: 510ms, lasting: 500ms).firings.size == 1
}

test "corners fire while the pointer waits, if none was quiet when its screen went" {
  var pointer =
    pointer_at(at(1, 0, 0), [with_hot(:top_left, monitor()), with_hot(:top_left, laptop())])
  _ = pointer.unplug(1)
  expect push(edit pointer, [leftward], start: 10ms, lasting: 500ms).firings == [(:top_left, 250ms)]
  expect pointer.plug(with_hot(:top_left, monitor())).position == at(1, 0, 0)
  expect push(edit pointer, [leftward], start: 510ms, lasting: 500ms).firings
    == [(:top_left, 760ms)]
}

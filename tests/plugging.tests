import pointer { Rearrangement, Screen }
import ./helpers { at, laptop, mm, monitor, pointer_at }

test "unplugging the pointer's screen takes it to the nearest point of another" {
  var pointer = pointer_at(at(1, 10, 960), [monitor(), laptop()])
  expect pointer.unplug(1)
    == Rearrangement { position: at(2, 0, 1001), has_ended_confinement: false }
}

test "unplugging the middle screen leaves the pointer alone, and a gap that's bridged" {
  var pointer = pointer_at(at(3, 0, 960), [monitor(), laptop(), monitor(id: 3, left: 900 * mm)])
  expect pointer.unplug(2).position == at(3, 0, 960)
  expect pointer.move(-1 * mm, 0, 0s).position == at(1, 2396, 960)
}

test "a plugged screen can be reached, and plugging it again replaces it" {
  var pointer = pointer_at(at(1, 2360, 960), [monitor()])
  _ = pointer.plug(laptop())
  expect pointer.move(30 * mm, 0, 0s).position == at(2, 201, 1001)
  expect pointer.plug(laptop(left: -300 * mm, top: 0)).position == at(2, 201, 1001)
  expect pointer.screens().map(screen => screen.id) == [1, 2]
}

test "a new resolution leaves the pointer where it physically was" {
  var pointer = pointer_at(at(1, 2399, 960), [monitor()])
  coarse = Screen(1, columns: 1200, rows: 680, left: 0, top: 0, width: 600 * mm, height: 340 * mm)
  expect pointer.plug(coarse).position == at(1, 1199, 480)
}

test "a change of screens that's refused leaves everything as it was" {
  var pointer = pointer_at(at(1, 10, 960), [monitor()])
  expect pointer.unplug(1) fails :no_screens
  expect pointer.unplug(2) fails :unknown_screen(2)
  expect pointer.plug(laptop(left: 0)) fails :overlapping(1, 2)
  expect pointer.position() == at(1, 10, 960) and pointer.screens().size == 1
}

import pointer { Corner, Pointer, Region, Screen, Settings }
import ./helpers { at, far, laptop, mm, monitor, pointer_at, push, whole, with_hot }

const up_left = (-9 * mm, -9 * mm)

fn hot_monitor() -> Screen { with_hot(:bottom_right, with_hot(:top_left, monitor())) }

fn in_top_left() -> Pointer { pointer_at(at(1, 0, 0), [hot_monitor(), laptop()]) }

test "a hard push fires a corner once it has been held, and only once" {
  var pointer = in_top_left()
  expect push(edit pointer, [up_left]).firings == [(:top_left, 200ms)]
}

test "a gentle push fires a corner once it adds up" {
  var pointer = in_top_left()

  // The first movement only pushes 250, since it starts in the middle of the corner's pixel.
  expect push(edit pointer, [(-300, -200)]).firings == [(:top_left, 500ms)]
}

test "flicks and resting don't fire a corner" {
  var pointer = in_top_left()
  for flick in 0..9 { expect pointer.move(-far, -far, flick * 151ms).fired is none }

  expect push(edit pointer, [(0, 0)], start: 1210ms).firings == []
}

test "a corner that isn't hot never fires" {
  var pointer = in_top_left()
  expect push(edit pointer, [(-9 * mm, 9 * mm)]).firings == []
}

test "a corner doesn't fire again until the pointer has gone beyond its margin" {
  var pointer = in_top_left()
  expect push(edit pointer, [up_left]).firings.size == 1
  expect push(edit pointer, [up_left], start: 1h).firings == []
  _ = pointer.move(8 * mm - 1, 0, 2h)
  expect push(edit pointer, [up_left], start: 2h).firings == []
  _ = pointer.move(8 * mm, 0, 3h)
  expect push(edit pointer, [up_left], start: 3h).firings.size == 1
}

test "each corner has its margin along both of its edges" {
  (corner, dx, dy) = each(
    (Corner.top_left, -1, -1),
    (:top_right, 1, -1),
    (:bottom_left, -1, 1),
    (:bottom_right, 1, 1),
  )
  (back_x, back_y) = each((-dx, 0), (0, -dy))
  var pointer = Pointer([with_hot(corner, monitor())])
  expect push(edit pointer, [(dx * 9 * mm, dy * 9 * mm)]).firings.size == 1
  for (distance, firings) in [(8 * mm - 1, 0), (8 * mm, 1)] {
    _ = pointer.move(back_x * distance, back_y * distance, 0s)
    expect push(edit pointer, [(dx * 9 * mm, dy * 9 * mm)]).firings.size == firings
  }
}

test "changing the screens doesn't let a corner fire again" {
  var pointer = in_top_left()
  expect push(edit pointer, [up_left]).firings.size == 1
  _ = pointer.arrange([laptop(), monitor(left: -5 * mm)])
  _ = pointer.plug(hot_monitor())
  expect push(edit pointer, [up_left], start: 2s).firings == []
}

test "all of a push counts if corner_pressure is raised in the middle of it" {
  for (pressure, fired) in [(59 * mm, true), (61 * mm, false)] {
    var pointer = in_top_left()
    _ = pointer.move(-58 * mm, 0, 0s)
    pointer.configure(Settings { corner_pressure: pressure })
    _ = pointer.move(-1 * mm, 0, 100ms)
    expect (pointer.move(-1 * mm, 0, 200ms).fired is not none) == fired
  }
}

test "changing the settings doesn't let a corner fire again" {
  var pointer = in_top_left()
  expect push(edit pointer, [up_left]).firings.size == 1

  // The pointer is within the old margin, and the new one is gone before it next comes to rest.
  _ = pointer.move(5 * mm, 0, 2s)
  pointer.configure(Settings { corner_size: 0, corner_margin: 0 })
  pointer.configure(Settings { corner_pressure: 0, corner_hold: 0s })
  expect push(edit pointer, [up_left], start: 2s).firings == []
}

test "a hot corner holds the pointer beside another screen, and the edge above it is open" {
  var pointer = pointer_at(at(1, 2399, 1348), [hot_monitor(), laptop()])
  expect push(edit pointer, [(9 * mm, 0)]).firings == [(:bottom_right, 200ms)]
  pointer.warp(at(1, 2399, 1347))
  expect pointer.move(9 * mm, 0, 9s).position.screen == 2
}

test "a hot corner cuts off a screen that overlaps its own by no more than corner_size" {
  (screen, row, end) = each(
    (with_hot(:top_right, monitor()), 11, at(1, 2399, 11)),
    (with_hot(:top_right, monitor()), 12, at(3, 3, 1359)),
    (monitor(), 11, at(3, 3, 1359)),
  )

  raised = monitor(id: 3, left: 600 * mm, top: -337 * mm)
  var pointer = pointer_at(at(1, 2399, row), [screen, raised])
  expect pointer.move(1 * mm, 0, 0ms).position == end
}

test "a confined pointer fires a corner only if it can reach the screen's edges" {
  (inset, fires) = each((0, true), (1, false))
  var pointer = pointer_at(at(1, 4, 4), [with_hot(:top_left, monitor()), laptop()])
  pointer.confine([Region { screen: 1, left: inset, top: inset, width: 100, height: 100 }])
  for now in [0ms, 100ms] { expect pointer.move(-30 * mm, -30 * mm, now).fired is none }
  expect pointer.move(-30 * mm, -30 * mm, 200ms).fired == if fires { :top_left } else { none }
  expect pointer.position() == at(1, inset, inset)
}

test "on a screen one pixel wide, the corner opposite one that has fired waits too" {
  strip = Screen(1, columns: 1, rows: 100, left: 0, top: 0, width: 1 * mm, height: 100 * mm)
  var pointer = pointer_at(at(1, 0, 0), [with_hot(:top_left, strip)])
  expect push(edit pointer, [(0, -9 * mm)]).firings.size == 1
  _ = pointer.plug(with_hot(:top_right, strip))
  expect push(edit pointer, [(0, -9 * mm)], start: 2s).firings == []
}

test "a push is timed rightly at either end of the clock" {
  var pointer = in_top_left()
  earliest = Duration.from_ms(Int.min_value())
  latest = Duration.from_ms(Int.max_value())
  expect pointer.move(-30 * mm, 0, earliest).fired is none
  expect pointer.move(-30 * mm, 0, latest).fired is none
  start = each(earliest, latest - 1h)
  expect push(edit pointer, [(-9 * mm, 0)], start).firings == [(:top_left, start + 200ms)]
}

test "a push starts again when a movement that doesn't push comes at an earlier time" {
  var pointer = in_top_left()
  for now in [1000ms, 1100ms] { expect pointer.move(-10 * mm, 0, now).fired is none }
  expect pointer.move(0, 1 * mm, 0ms).fired is none
  for now in [1200ms, 1300ms] { expect pointer.move(-10 * mm, 0, now).fired is none }
  expect pointer.move(-10 * mm, 0, 1400ms).fired == :top_left

  // A corner that has fired stays quiet.
  for now in [0ms, 100ms, 200ms] { expect pointer.move(-30 * mm, 0, now).fired is none }
}

test "a warp within the corner doesn't hide that the clock went back" {
  (idle, fires) = each((1200ms, true), (1201ms, false))
  var pointer = in_top_left()
  for now in [1000ms, 1100ms] { _ = pointer.move(-10 * mm, 0, now) }
  _ = pointer.move(0, 0, idle)
  pointer.warp(at(1, 0, 2))
  expect (pointer.move(-10 * mm, 0, 1200ms).fired is not none) == fires
}

type Stay = warp | confine | plug | plug_another

test "staying put doesn't end a push, even while the corner is too small to hold the pointer" {
  var pointer = pointer_at(at(1, 0, 8), [hot_monitor(), laptop()])
  for now in [0ms, 100ms] { _ = pointer.move(-10 * mm, 0, now) }
  pointer.configure(Settings { corner_size: 1 * mm })
  match each(Stay.all) {
    :warp => pointer.warp(at(1, 0, 8))
    :confine => pointer.confine([whole(monitor())])
    :plug => _ = pointer.plug(hot_monitor())
    :plug_another => _ = pointer.plug(monitor(id: 3, left: 900 * mm))
  }

  pointer.configure(Settings {})
  expect pointer.move(-10 * mm, 0, 200ms).fired == :top_left
}

type Placing = nothing | warp | unplug_and_plug

test "being placed on its own pixel leaves a quiet corner, if the margin has shrunk past it" {
  (margin, placing, fires) = each(
    (0, Placing.nothing, false),
    (0, Placing.warp, true),
    (0, Placing.unplug_and_plug, true),
    (5 * mm, Placing.unplug_and_plug, false),
  )

  screen = with_hot(:top_left, monitor())
  var pointer = pointer_at(at(1, 0, 0), [screen, laptop()])
  for now in [0ms, 100ms] { expect pointer.move(-30 * mm, 0, now).fired is none }
  expect pointer.move(-30 * mm, 0, 200ms).fired == :top_left
  expect pointer.move(0, 5 * mm, 300ms).position == at(1, 0, 20)

  pointer.configure(Settings { corner_margin: margin })
  match placing {
    :nothing => {}
    :warp => pointer.warp(at(1, 0, 20))
    :unplug_and_plug => {
      _ = pointer.unplug(1)
      _ = pointer.plug(screen)
    }
  }

  pointer.configure(Settings {})
  for now in [1000ms, 1100ms] { expect pointer.move(-30 * mm, -30 * mm, now).fired is none }
  expect pointer.move(-30 * mm, -30 * mm, 1200ms).fired == if fires { :top_left } else { none }
}

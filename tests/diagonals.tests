// Reaching a screen that lies only diagonally from another.
import pointer { Corner, Crossing, Pointer, Region, Screen, Settings }
import random { Rng }
import ./helpers { at, laptop, mm, monitor, pointer_at, push, with_hot }

// It's 20 mm to the right of the monitor, and 20 mm below it.
fn low_laptop() -> Screen { laptop(left: 620 * mm, top: 360 * mm) }

test "a screen that lies diagonally is reached through the corner, and not along the edges" {
  var pointer = pointer_at(at(1, 2399, 1359), [monitor(), laptop(left: 610 * mm, top: 350 * mm)])
  expect pointer.move(0, 5 * mm, 0s).crossings.is_empty()
  expect pointer.move(5 * mm, -1, 0s).crossings.is_empty()
  expect pointer.move(5 * mm, 5 * mm, 0s).position == at(2, 49, 49)
  expect pointer.move(-9 * mm, -9 * mm, 0s).position.screen == 1
}

test "a screen that's straight above wins over the one beside it, which lies diagonally" {
  // The laptop is under the middle of the monitor. The next monitor is level, or hangs a bit lower.
  below = laptop(left: 150 * mm, top: 360 * mm)
  beside = monitor(id: 3, left: 620 * mm, top: each(0, 1 * mm))
  var pointer = pointer_at(at(2, 2990, 50), [monitor(), below, beside])
  expect pointer.move(30 * mm, -20 * mm, 0s).crossings
    == [Crossing { from: at(2, 2999, 0), to: at(1, 1799, 1359), direction: :up }]
}

test "a screen under the gap between two others is still reached through the corner" {
  screens = [monitor(), laptop(left: 610 * mm, top: 350 * mm), monitor(id: 3, left: 910 * mm)]
  var pointer = pointer_at(at(1, 2390, 1359), screens)
  expect pointer.move(3 * mm, 30 * mm, 0s).position.screen == 2
}

test "the corners that face the middle of an X lead straight on to the other screens" {
  screens = [(0, 0), (2, 0), (1, 1), (0, 2), (2, 2)].map(((column, row)) => {
    monitor(id: 3 * row + column, left: column * 600 * mm, top: row * 340 * mm)
  })

  (dx, dy, screen) = each((2 * mm, 1 * mm, 2), (1 * mm, 2 * mm, 6))
  var pointer = pointer_at(at(0, 2399, 1359), screens)
  expect pointer.move(dx, dy, 0s).crossings.first()?.to.screen == screen
}

test "a diagonal push goes through a hot corner to the screen beyond, and doesn't fire it" {
  var pointer = pointer_at(at(2, 0, 0), [monitor(), with_hot(:top_left, low_laptop())])
  pushed = push(edit pointer, [(-1 * mm, -1 * mm)], lasting: 1s)
  expect pushed.outcomes[0].crossings
    == [Crossing { from: at(2, 0, 0), to: at(1, 2399, 1359), direction: :left }]

  expect pushed.outcomes[0].position == at(1, 2396, 1356)
  expect pointer.position() == at(1, 2000, 960) and pushed.firings == []
}

test "a straight push fires a corner that faces a diagonal screen" {
  var pointer = pointer_at(at(2, 0, 0), [monitor(), with_hot(:top_left, low_laptop())])
  pushed = push(edit pointer, [(-1 * mm, 0)], lasting: 1s)
  expect pushed.firings == [(:top_left, 250ms)]
  expect pushed.outcomes.all(outcome => outcome.position == at(2, 0, 0))
}

type Closure = barrier | confinement | max_gap | max_shift

test "a diagonal push fires the corner where the way is closed" {
  var screen = with_hot(:top_left, low_laptop())
  var pointer = pointer_at(at(2, 0, 0), [monitor(), screen])
  match each(Closure.all) {
    :barrier => {
      screen.add_vertical_barrier(x: 0, top: 0, height: 2000)
      _ = pointer.plug(screen)
    }
    :confinement =>
      pointer.confine([Region { screen: 2, left: 0, top: 0, width: 3000, height: 2000 }])
    :max_gap => pointer.configure(Settings { max_gap: 19 * mm })
    :max_shift => pointer.configure(Settings { max_shift: 19 * mm })
  }

  (movements, fired_at) =
    each(([(-1 * mm, -1 * mm)][..], 200ms), ([(-1 * mm, 0), (0, -1 * mm)][..], 250ms))
  pushed = push(edit pointer, movements, lasting: 1s)
  expect pushed.firings == [(:top_left, fired_at)]
  expect pushed.outcomes.all(outcome => outcome.position == at(2, 0, 0))
}

test "a hot corner holds a diagonal push back from a screen that stands beside it" {
  screens = [with_hot(:bottom_right, monitor()), laptop(left: 620 * mm)]
  var pointer = pointer_at(at(1, 2399, 1359), screens)
  pushed = push(edit pointer, [(1 * mm, 1 * mm)], lasting: 1s)
  expect pushed.firings == [(:bottom_right, 200ms)]
  expect pushed.outcomes.all(outcome => outcome.crossings.is_empty())
}

fn in_bottom_right(settings: Settings = Settings {}) -> Pointer {
  pointer_at(at(1, 2399, 1359), [monitor(), low_laptop()], settings)
}

test "a movement down still heads right, until max_pause after the last movement right" {
  var pointer = in_bottom_right(), late = in_bottom_right()
  _ = pointer.move(1 * mm, 0, 0ms)
  outcome = pointer.move(0, 1 * mm, 150ms)
  expect outcome.crossings.map(crossing => crossing.direction) == [:down]
  expect outcome.position == at(2, 0, 8)

  _ = late.move(1 * mm, 0, 0ms)
  expect late.move(0, 1 * mm, 151ms).position == at(1, 2399, 1359)
}

test "movements that take turns push through a resistant corner, hot or not" {
  var pointer = in_bottom_right(Settings { edge_resistance: 10 * mm })
  if each(false, true) { _ = pointer.plug(with_hot(:bottom_right, monitor())) }
  pushed = push(edit pointer, [(1 * mm, 0), (0, 1 * mm)], lasting: 1s)
  expect pushed.outcomes.find_where(outcome => not outcome.crossings.is_empty()) == 21
  expect pushed.outcomes[21].position == at(2, 0, 8) and pushed.firings == []
}

test "a push of 20 mm/s gets through a resistant corner, however often the mouse reports" {
  var rng = random.new(each(0..50))
  var pointer = in_bottom_right(Settings { edge_resistance: 10 * mm })
  if each(false, true) { _ = pointer.plug(with_hot(:bottom_right, monitor())) }
  rate = each(125, 1000)

  // The hand goes about 14 mm/s along each axis, and the mouse reports whole counts of 250.
  var x = rng.below(250), y = rng.below(250)
  for tick in 0..3 * rate {
    x += 14 * mm / rate
    y += 14 * mm / rate
    expect pointer.move(x / 250 * 250, y / 250 * 250, tick * 1s / rate).fired is none
    x %= 250
    y %= 250
  }

  expect pointer.position().screen == 2
}

test "a heading is forgotten when the pointer is warped, except to its own pixel" {
  (row, end) = each((1358, at(1, 2399, 1359)), (1359, at(2, 0, 8)))
  var pointer = in_bottom_right()
  _ = pointer.move(1 * mm, 0, 0ms)
  pointer.warp(at(1, 2399, row))
  expect pointer.move(0, 1 * mm, 10ms).position == end
}

// A warp also backs off from the edge, to the middle of a pixel, but confining doesn't.
test "a heading is forgotten when the pointer is placed further along the same edge" {
  (row, screen) = each((1358, 1), (1359, 2))
  var pointer = pointer_at(at(1, 2399, row), [monitor(), low_laptop()])
  _ = pointer.move(1 * mm, 0, 0ms)
  pointer.confine([Region { screen: 1, left: 0, top: 1359, width: 2400, height: 1 }])
  pointer.release()
  expect pointer.move(0, 1 * mm, 10ms).position.screen == screen
}

test "a heading is forgotten when the clock goes back, even to a time after it was set" {
  (now, screen) = each((19ms, 1), (20ms, 2))
  var pointer = in_bottom_right()
  _ = pointer.move(1 * mm, 0, 0ms)
  _ = pointer.move(0, each(0, 1), 20ms)
  _ = pointer.move(0, 0, now)
  expect pointer.move(0, 1 * mm, 30ms).position.screen == screen
}

test "only the last movement along an axis gives the heading" {
  var pointer = in_bottom_right()
  _ = pointer.move(0, -1, 0ms)
  _ = pointer.move(0, 1 * mm, 1ms)
  _ = pointer.move(0, -1, 2ms)
  _ = pointer.move(1 * mm, 0, 3ms)
  expect pointer.position() == at(1, 2399, 1359)
}

test "a step that has a way out without its heading takes that way, or is held by a hot corner" {
  // The ledge to screen 3 is a longer shift than the laptop, so a diagonal movement doesn't take
  // it.
  (screen, end) = each((monitor(), 3), (with_hot(:bottom_right, monitor()), 1))
  var pointer = pointer_at(at(1, 2399, 1359), [screen, low_laptop(), laptop(id: 3, top: 0)])
  _ = pointer.move(0, 1 * mm, 0ms)
  var diagonal = copy pointer
  expect pointer.move(1 * mm, 0, 10ms).position.screen == end
  expect diagonal.move(2 * mm, 1 * mm, 10ms).position.screen == 2
}

// A screen with others scattered around it, and a pointer in one of its corners. Each pixel is a
// micrometer. diagonals has the ids of the screens that share no row or column with that one.
type Scene { pointer: Pointer, corner: Corner, dx: Int, dy: Int, diagonals: Set<Int> }

fn any_scene(edit rng: Rng) -> Scene {
  corner = Corner.all[rng.below(4)]
  (dx, dy) = (corner.x.sign(), corner.y.sign())
  settings = Settings {
    max_gap: 4 + rng.below(16),
    max_shift: rng.below(16),
    edge_resistance: rng.below(2) * rng.below(30),
    corner_pressure: 5,
    corner_hold: 0s,
  }

  home = Screen(0, columns: 8, rows: 8, left: 0, top: 0, width: 8, height: 8)
  var pointer = pointer_at(at(0, max(7 * dx, 0), max(7 * dy, 0)), [home], settings)
  var diagonals = Set<Int>()
  for id in 1..2 + rng.below(12) {
    (left, top, size) = (rng.below(32) - 16, rng.below(32) - 16, 1 + rng.below(8))
    _ = pointer.plug(Screen(id, size, size, left, top, size, size)) catch :overlapping(_, _) {
      continue
    }

    if [left, top].all(start => start >= 8 or start + size <= 0) { diagonals.add(id) }
  }

  Scene { pointer, corner, dx, dy, diagonals }
}

fn Scene.heated(self) -> Pointer {
  var pointer = copy @pointer
  _ = pointer.plug(with_hot(@corner, pointer.screens()[0]))
  pointer
}

fn first_crossing(take pointer: Pointer, movements: [(Int, Int)]) -> Crossing? {
  push(edit pointer, movements, lasting: 1s).outcomes.flat_map(outcome => outcome.crossings).first()
}

test "making a corner hot closes no way to a diagonal screen, and leaves no other open" {
  var rng = random.new(each(0..2000))
  scene = any_scene(edit rng)
  movement = (scene.dx * (1 + rng.below(3)), scene.dy * (1 + rng.below(3)))
  hot = first_crossing(scene.heated(), [movement])
  if hot is some(crossing) { expect scene.diagonals.has(crossing.to.screen) }
  if first_crossing(scene.pointer, [movement]) is some(cold)
      and scene.diagonals.has(cold.to.screen) {
    expect hot == cold
  }
}

test "where a push into a corner leads only to a diagonal screen, it may be split up in any way" {
  var rng = random.new(each(0..2000))
  scene = any_scene(edit rng)
  along_x = (scene.dx, 0)
  along_y = (0, scene.dy)
  both = (scene.dx, scene.dy)
  if [along_x, along_y].any(straight => first_crossing(scene.pointer, [straight]) is not none) {
    return
  }

  var turns = List.filled_by(rng.below(12), _ => [along_x, along_y, both, (0, 0)][rng.below(4)])
  turns.extend([along_x, along_y])
  rng.shuffle(edit turns)

  // Even one such movement in each round gets through the strongest resistance in time.
  split = turns.map(((dx, dy)) => (5 * dx, 5 * dy))
  is_open = first_crossing(scene.pointer, [both]) is not none
  for pointer in [scene.pointer, scene.heated()] {
    crossing = first_crossing(pointer, split)
    expect (crossing is not none) == is_open
    if crossing is some(found) { expect scene.diagonals.has(found.to.screen) }
  }
}

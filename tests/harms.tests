// What must never happen to a user, tested without the model, which could share a mistaken rule.
import pointer { Crossing, Micrometers, Pointer, Screen, Settings }
import random { Rng }
import ./helpers { at, far, laptop, mm, monitor, pointer_at }

// Sprinkles small screens over a desk. Each pixel is a micrometer, so a warp can reach any point.
fn scattered_screens(seed: Int) -> Pointer {
  var rng = random.new(seed)
  var pointer = Pointer([Screen(0, columns: 3, rows: 3, left: 9, top: 9, width: 3, height: 3)])
  for id in 1..2 + rng.below(12) {
    width = 1 + rng.below(8)
    height = 1 + rng.below(8)
    screen = Screen(id, width, height, rng.below(20), rng.below(20), width, height)
    _ = pointer.plug(screen) catch :overlapping(_, _) { continue }
  }

  pointer
}

test "on a desk of scattered screens, each can be reached from every other" {
  var pointer = scattered_screens(each(0..300))
  screens = copy pointer.screens()
  var links = Set<(Int, Int)>()
  for screen in screens {
    for pixel in 0..screen.columns() * screen.rows() {
      for heading in 0..9 {
        pointer.warp(at(screen.id, pixel % screen.columns(), pixel / screen.columns()))
        links.add((screen.id, pointer.move(heading % 3 - 1, heading / 3 - 1, 0s).position.screen))
      }
    }
  }

  for start in screens {
    var reached = Set.of([start.id])
    for _ in screens {
      for (from, to) in links {
        if reached.has(from) { reached.add(to) }
      }
    }

    expect reached.size == screens.size
  }
}

test "one movement never comes back to a screen that it has left" {
  var pointer = scattered_screens(each(0..1000)), rng = random.new(1)
  for _ in 0..50 {
    var visited = Set.of([pointer.position().screen])
    for crossing in pointer.move(rng.below(201) - 100, rng.below(201) - 100, 0s).crossings {
      expect not visited.has(crossing.to.screen)
      visited.add(crossing.to.screen)
    }
  }
}

test "a screen that's under one monitor of an uneven row always leads straight to that one" {
  var rng = random.new(each(0..200))

  // The desk is flipped and turned at random, so that this tries every corner and both axes.
  (flip, is_turned) = (2 * rng.below(2) - 1, rng.below(2) == 0)
  var screens = List.filled_by(5, id => {
    strip(id, id * 700 + rng.below(101), 600, flip * (250 + rng.below(100)), is_turned)
  })

  screens.push(strip(9, 1500 + rng.below(201), 300, -flip * rng.below(50), is_turned))
  var pointer = Pointer(screens, Settings { edge_resistance: rng.below(2) * rng.below(50) })
  for _ in 0..20 {
    pointer.warp(at(9, rng.below(200), rng.below(200)))
    (along, toward) = (rng.below(2001) - 1000, flip * (250 + rng.below(1000)))
    (dx, dy) = if is_turned { (toward, along) } else { (along, toward) }
    expect pointer.move(dx, dy, 0s).crossings.first()?.to.screen == 2
  }
}

// A screen that's 200 micrometers deep. It lies along the x axis, or if it's turned, along y.
fn strip(id: Int, start: Int, length: Int, depth: Int, is_turned: Bool) -> Screen {
  if is_turned {
    Screen(id, 200, length, left: depth, top: start, width: 200, height: length)
  } else {
    Screen(id, length, 200, left: start, top: depth, width: length, height: 200)
  }
}

test "no movements get out of a pen of barriers" (movements: List<(Micrometers, Micrometers)>) {
  var screen = monitor()
  for x in [2000, 2400] { screen.add_vertical_barrier(x, top: 500, height: 100) }
  for y in [500, 600] { screen.add_horizontal_barrier(y, left: 2000, width: 400) }
  var pointer = pointer_at(at(1, 2200, 550), [screen, laptop()])
  for (dx, dy) in movements {
    position = pointer.move(dx, dy, 0s).position
    expect position.screen == 1 and position.x >= 2000 and 500 <= position.y < 600
  }
}

test "a fast diagonal is held up just when its line passes through a short barrier" {
  var screen = monitor()
  height = each(1, 7)
  screen.add_vertical_barrier(x: 1000, top: 600, height: height)
  row = each(590..615)
  (right, down) = (each(1, -1), each(1, -1))

  // The line has a slope of a half, and meets the barrier's column inside that row.
  start = at(1, 1000 - right * 800, row - down * 400)
  var pointer = pointer_at(start, [screen])
  end = pointer.move(right * 400 * mm, down * 200 * mm, 0s).position
  expect end.y == row + down * 400
  expect (end.x != 1000 + right * 800) == (600 <= row < 600 + height)
}

// Six real monitors, with gaps, ledges and short barriers, and controls by their right edges.
fn cluttered_wall(edit rng: Rng) -> List<Screen> {
  List.filled_by(6, id => {
    left = id % 3 * 700 * mm + rng.below(100 * mm)
    top = id / 3 * 500 * mm + rng.below(160 * mm)
    var screen = if rng.below(2) == 0 { monitor(id, left, top) } else { laptop(id, left, top) }
    for _ in 0..8 {
      screen.add_vertical_barrier(rng.below(2401), rng.below(1360), 1 + rng.below(200))
      screen.add_horizontal_barrier(rng.below(1361), rng.below(2400), 1 + rng.below(200))
      screen.add_control(screen.columns() - 20, rng.below(1360), 20, 1 + rng.below(50))
    }

    screen
  })
}

test "on real monitors, a flick ends just where the same movement made slowly does" {
  var rng = random.new(each(0..100))
  settings = Settings { max_shift: rng.below(200 * mm) }
  var fast = Pointer(cluttered_wall(edit rng), settings)
  var slow = copy fast
  for _ in 0..10 {
    (dx, dy) = (rng.below(4001) - 2000, rng.below(4001) - 2000)
    var crossings = List<Crossing>()
    for _ in 0..500 { crossings += slow.move(dx, dy, 0s).crossings }
    flick = fast.move(500 * dx, 500 * dy, 0s)
    expect flick.position == slow.position() and flick.crossings == crossings
  }
}

test "the longest movement crosses the largest desk" {
  var pointer = pointer_at(at(1, 0, 0), [
    Screen(1, columns: far, rows: far, left: -far, top: -far, width: far, height: far),
    Screen(2, columns: far, rows: far, left: 0, top: 0, width: far, height: far),
  ])

  expect pointer.move(far, far, 0s).position.screen == 2
  expect pointer.move(far, far, 0s).position == at(2, far - 1, far - 1)
  expect pointer.unplug(2).position == at(1, far - 1, far - 1)
}

test "slipping back within edge_slack and returning never changes where a push ends up" {
  var rng = random.new(each(0..500))
  (x, y) = each((1, 0), (-1, 0), (0, 1), (0, -1))
  settings = Settings { edge_resistance: rng.below(100), edge_slack: rng.below(20) }

  size = 1 + rng.below(30)
  screens = [0, 1].map(id => Screen(id, size, size, id * x * size, id * y * size, size, size))
  var steady = pointer_at(at(0, max(x, 0) * (size - 1), max(y, 0) * (size - 1)), screens, settings)
  var shaky = copy steady
  while steady.position().screen == 0 {
    slip = rng.below(min(settings.edge_slack, size - 1) + 1)
    _ = shaky.move(-x * slip, -y * slip, 0s)
    push = 1 + rng.below(5)
    expect shaky.move(x * (slip + push), y * (slip + push), 0s)
      == steady.move(x * push, y * push, 0s)
  }
}

// Places random layouts by the package, and by a slow, plain reading of the five steps in NOTES.md.
// The layouts are a few units wide, so that rectangles often touch, line up and tie.
import pointer { Monitor, Pointer, screens_from_layout }
import random { Rng }
import ./helpers { rect }
import ./model { map_pair }

fn any_monitors(edit rng: Rng) -> List<Monitor> {
  var monitors = List<Monitor>()
  reach = 2 + rng.below(6)
  for id in 0..1 + rng.below(14) {
    (left, top) = (rng.below(2 * reach) - reach, rng.below(2 * reach) - reach)
    rectangle = rect(left, top, 1 + rng.below(5), 1 + rng.below(5))

    // These are never turned. That's tested by examples.
    (width, height) = (1 + rng.below(60), 1 + rng.below(60))
    monitor = Monitor {
      id: -id,
      columns: 1,
      rows: 1,
      width,
      height,
      bezel: rng.below(4),
      rectangle,
    }

    if monitors.any(other => [0, 1].all(axis => not stretch(other, monitor, axis).is_empty())) {
      expect screens_from_layout(monitors + [monitor]) fails :overlapping_rectangles(_, _)
    } else {
      monitors.push(monitor)
    }
  }

  monitors
}

// Axis 0 is x, and axis 1 is y.
fn start(monitor: Monitor, axis: Int) -> Int {
  [monitor.rectangle.left, monitor.rectangle.top][axis]
}

fn units(monitor: Monitor, axis: Int) -> Int {
  [monitor.rectangle.width, monitor.rectangle.height][axis]
}

fn end(monitor: Monitor, axis: Int) -> Int { start(monitor, axis) + units(monitor, axis) }

fn size(monitor: Monitor, axis: Int) -> Int { [monitor.width, monitor.height][axis] }

// The units that both monitors have on an axis.
fn stretch(a: Monitor, b: Monitor, axis: Int) -> List<Int> {
  List
    .filled_by(units(a, axis), i => start(a, axis) + i)
    .filter(unit => start(b, axis) <= unit < end(b, axis))
}

fn gap(a: Monitor, b: Monitor, axis: Int) -> Int {
  max(0, max(start(a, axis) - end(b, axis), start(b, axis) - end(a, axis)))
}

fn has_third(monitors: [Monitor], a: Monitor, b: Monitor, axis: Int) -> Bool {
  side = 1 - axis
  (near, far) = if start(a, side) < start(b, side) { (a, b) } else { (b, a) }
  monitors.any(third => {
    third != a
      and third != b
      and [(near, end(near, side)), (far, start(far, side))].any(((owner, edge)) => {
        start(third, side) <= edge <= end(third, side)
          and not stretch(third, owner, axis).is_empty()
      })
  })
}

fn beside(monitors: [Monitor], added: Monitor, placed: Monitor, axis: Int, from: Int) -> Int {
  shared = stretch(added, placed, axis)
  if shared.is_empty() {
    bezels = added.bezel + placed.bezel
    is_later = start(added, axis) > start(placed, axis)
    return if is_later {
      from + size(placed, axis) + bezels
    } else {
      from - bezels - size(added, axis)
    }
  }

  are_starts_flush = start(added, axis) == start(placed, axis)
  are_ends_flush = end(added, axis) == end(placed, axis)
  if not has_third(monitors, added, placed, axis) {
    if are_starts_flush and not are_ends_flush { return from }
    if are_ends_flush and not are_starts_flush {
      return from + size(placed, axis) - size(added, axis)
    }
  }

  from + middle_on(placed, shared, axis) - middle_on(added, shared, axis)
}

fn middle_on(monitor: Monitor, shared: [Int], axis: Int) -> Int {
  half_units = 2 * (shared[0] - start(monitor, axis)) + shared.size
  half_units * size(monitor, axis) / (2 * units(monitor, axis))
}

fn plain_places(monitors: [Monitor]) -> List<[Int; 2]> {
  var places = Map<Int, [Int; 2]>()
  places[0] = [0, 0]
  while places.size < monitors.size {
    var pairs = List<(Int, Int, Int, Int)>()
    for i, a in monitors {
      for j, b in monitors {
        if places.has(i) or not places.has(j) { continue }
        longest = max(stretch(a, b, 0).size, stretch(a, b, 1).size)
        pairs.push((gap(a, b, 0) + gap(a, b, 1), -longest, i, j))
      }
    }

    (_, _, added, placed) = pairs.sorted()[0]
    from = places.get(placed) else panic("it's placed")
    places[added] = map_pair([0, 1], axis => {
      beside(monitors, monitors[added], monitors[placed], axis, from[axis])
    })
  }

  // Nudge whichever is too near to one before it, a micrometer at a time, until none is.
  var moved = List.filled_by(monitors.size, i => places.get(i) else panic("all are placed"))
  while too_near(monitors, moved) is some((index, axis)) { moved[index][axis] += 1 }
  moved
}

fn too_near(monitors: [Monitor], places: [[Int; 2]]) -> (Int, Int)? {
  for i, a in monitors {
    for j, b in monitors {
      for axis in [0, 1] {
        between = places[j][axis] - places[i][axis] - size(a, axis)
        if end(a, axis) <= start(b, axis) and between < a.bezel + b.bezel { return (j, axis) }
      }
    }
  }

  none
}

test "monitors are placed just where the plain steps put them, on a desk that can be used" {
  var rng = random.new(each(0..5000))
  monitors = any_monitors(edit rng)
  screens = screens_from_layout(monitors)
  expect screens.map(screen => [screen.left(), screen.top()]) == plain_places(monitors)
  expect Pointer(screens).screens().map(screen => screen.id) == monitors.map(monitor => monitor.id)
}

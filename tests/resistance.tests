import pointer { Pointer, Position, Screen, Settings }
import ./helpers { at, laptop, mm, monitor, pointer_at }

// The scroll bar is 2 mm short of the right edge, and runs from 200 to 250 mm down.
fn with_scroll_bar() -> Screen {
  var screen = monitor()
  screen.add_control(left: 2340, top: 800, width: 52, height: 200, resistance: 20 * mm)
  screen
}

// The pointer starts a little less than 1 mm from the edge.
fn beside_edge(row: Int) -> Pointer { pointer_at(at(1, 2396, row), [with_scroll_bar(), laptop()]) }

test "overshooting a control leaves the pointer on its screen" {
  var pointer = beside_edge(900)
  expect pointer.move(15 * mm, 0, 0s).position == at(1, 2399, 900)
}

test "the edge resists within reach of the control, and not beyond" {
  for (row, screen) in [(787, 2), (788, 1), (1011, 1), (1012, 2)] {
    var pointer = beside_edge(row)
    expect pointer.move(15 * mm, 0, 0s).position.screen == screen
  }
}

test "a push gets through, less the resistance, whether it's one movement or many" {
  parts = each(1, 30, 3000)
  var pointer = beside_edge(900)
  for i in 0..parts { _ = pointer.move(30 * mm / parts, 0, i * 1ms) }
  expect pointer.position() == at(2, 91, 851)
}

test "a push starts again after a pause, a step back with no slack, or a clock that goes back" {
  for (back, next, screen) in [(0, 1150ms, 2), (0, 1151ms, 1), (-1, 1001ms, 1), (0, 999ms, 1)] {
    var pointer = beside_edge(900)
    pointer.configure(Settings { edge_slack: 0 })
    _ = pointer.move(15 * mm, 0, 1s)
    _ = pointer.move(back, 0, 1s)
    expect pointer.move(15 * mm, 0, next).position.screen == screen
  }
}

test "describing the screen again doesn't interrupt a push" {
  var pointer = beside_edge(900)
  _ = pointer.move(15 * mm, 0, 0s)
  _ = pointer.plug(with_scroll_bar())
  expect pointer.move(15 * mm, 0, 1ms).position.screen == 2
}

test "what has been pushed counts against a resistance that's changed in the middle" {
  for (resistance, position) in [(5 * mm, at(2, 99, 851)), (20 * mm, at(2, 41, 851))] {
    var pointer = pointer_at(at(1, 2396, 900), [monitor(), laptop()])
    pointer.configure(Settings { edge_resistance: 15 * mm })
    _ = pointer.move(15 * mm, 0, 0s)
    pointer.configure(Settings { edge_resistance: resistance })
    expect pointer.move(10 * mm, 0, 1ms).position == position
  }
}

test "coming back toward a control isn't resisted" {
  var pointer = pointer_at(at(2, 0, 851), [with_scroll_bar(), laptop()])
  expect pointer.move(-1 * mm, 0, 0s).position == at(1, 2396, 900)
}

test "edge_resistance applies to every crossing" {
  screens = [monitor(), laptop(), monitor(id: 3, left: 900 * mm)]
  var pointer = pointer_at(at(1, 2396, 900), screens, Settings { edge_resistance: 5 * mm })
  expect pointer.move(321 * mm, 0, 0s).position == at(3, 40, 900)
}

test "where several resistances apply, only the strongest counts" {
  var screen = monitor()
  screen.add_control(left: 2384, top: 0, width: 16, height: 1360, resistance: 10 * mm)
  screen.add_control(left: 2384, top: 900, width: 16, height: 100, resistance: 30 * mm)
  (row, end) = each((960, at(2, 98, 1001)), (1160, at(2, 198, 1501)))
  settings = Settings { edge_resistance: 20 * mm }
  var pointer = pointer_at(at(1, 2399, row), [screen, laptop()], settings)
  expect pointer.move(40 * mm, 0, 0ms).position == end
}

test "a push survives sliding along the edge, but not a warp along it" {
  (slides, end) = each((true, at(2, 98, 1501)), (false, at(1, 2399, 1160)))
  settings = Settings { edge_resistance: 20 * mm }
  var pointer = pointer_at(at(1, 2399, 960), [monitor(), laptop()], settings)
  _ = pointer.move(15 * mm, 0, 0ms)
  if slides { _ = pointer.move(0, 50 * mm, 10ms) } else { pointer.warp(at(1, 2399, 1160)) }
  expect pointer.move(15 * mm, 0, 20ms).position == end
}

// The scroll bar runs down the whole of the right edge, and the pointer is on the last column.
fn on_scroll_bar(settings: Settings = Settings {}) -> Pointer {
  var screen = monitor()
  screen.add_control(left: 2384, top: 0, width: 16, height: 1360)
  pointer_at(at(1, 2399, 960), [screen, laptop()], settings)
}

test "a tremor doesn't keep a resistant edge shut" {
  (slip, end) = each((-1, at(2, 8, 1001)), (-250, at(2, 6, 1001)))
  var pointer = on_scroll_bar()
  for tick in 1..=22 {
    outcome = pointer.move(if tick == 15 { slip } else { 1 * mm }, 0, tick * 10ms)
    expect outcome.crossings.is_empty() == (tick < 22)
  }

  expect pointer.position() == end
}

// Pushes 15 mm at 10 ms, backs off, and then moves 15 mm again.
fn after_slip(take pointer: Pointer, back: Int, slipped: Duration, resumed: Duration) -> Position {
  _ = pointer.move(15 * mm, 0, 10ms)
  _ = pointer.move(-back, 0, slipped)
  pointer.move(15 * mm, 0, resumed).position
}

test "a push survives backing off by a millimeter, and no more" {
  expect after_slip(on_scroll_bar(), 1000, 20ms, 30ms) == at(2, 88, 1001)
  expect after_slip(on_scroll_bar(), 1001, 20ms, 30ms) == at(1, 2399, 960)
  expect after_slip(on_scroll_bar(Settings { edge_slack: 0 }), 1, 20ms, 30ms) == at(1, 2399, 960)
}

test "backing off counts as part of a pause" {
  expect after_slip(on_scroll_bar(), 500, 100ms, 160ms) == at(2, 93, 1001)
  expect after_slip(on_scroll_bar(), 500, 100ms, 161ms) == at(1, 2399, 960)
}

test "only a step away from the edge ends a push, even if edge_slack has shrunk" {
  (step, screen) = each((0, 2), (1, 2), (-1, 1))
  var pointer = on_scroll_bar()
  _ = pointer.move(15 * mm, 0, 10ms)
  _ = pointer.move(-500, 0, 20ms)
  pointer.configure(Settings { edge_slack: 100 })
  _ = pointer.move(step, 1 * mm, 30ms)
  expect pointer.move(15 * mm, 0, 40ms).position.screen == screen
}

test "within edge_slack, a push on the opposite edge doesn't end a push" {
  screens = [monitor(), laptop(), monitor(id: 3, left: 900 * mm)]
  settings = Settings { edge_resistance: 20 * mm, edge_slack: 300 * mm }
  var pointer = pointer_at(at(2, 2999, 1001), screens, settings)
  _ = pointer.move(15 * mm, 0, 10ms)
  expect pointer.move(-305 * mm, 0, 20ms).position == at(2, 0, 1001)
  expect pointer.move(310 * mm, 0, 30ms).position.screen == 3
}

test "a push doesn't pass to the further edge of a screen that takes its screen's place" {
  var pointer =
    pointer_at(at(1, 2399, 960), [monitor(), laptop()], Settings { edge_resistance: 20 * mm })
  _ = pointer.move(15 * mm, 0, 10ms)
  _ = pointer.arrange([monitor(id: 3, left: 100 * mm), laptop(left: 700 * mm)])
  expect pointer.move(115 * mm, 0, 20ms).position == at(3, 2399, 960)
}

test "a push starts again when the clock goes back after a movement that didn't push" {
  settings = Settings { edge_resistance: 20 * mm }
  var pointer = pointer_at(at(1, 2399, 960), [monitor(), laptop()], settings)
  _ = pointer.move(15 * mm, 0, 1000ms)
  _ = pointer.move(0, 1 * mm, 1100ms)
  expect pointer.move(15 * mm, 0, 1050ms).position == at(1, 2399, 964)
  expect pointer.move(6 * mm, 0, 1060ms).position == at(2, 9, 1011)
}

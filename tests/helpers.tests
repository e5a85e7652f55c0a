import pointer {
  Corner, LayoutPoint, LayoutRect, Monitor, Outcome, Pointer, Position, Region, Screen, Settings,
}

pub const mm = 1000

// The limit on every length, and on how far from the origin anything can be.
pub const far = 1 << 31

// 600 by 340 mm, with four pixels to the millimeter.
pub fn monitor(id: Int = 1, left: Int = 0, top: Int = 0) -> Screen {
  Screen(id, columns: 2400, rows: 1360, left: left, top: top, width: 600 * mm, height: 340 * mm)
}

// 300 by 200 mm, with ten pixels to the millimeter. Unless it's moved, it touches the monitor's
// right edge, and their bottom edges are level.
pub fn laptop(id: Int = 2, left: Int = 600 * mm, top: Int = 140 * mm) -> Screen {
  Screen(id, columns: 3000, rows: 2000, left: left, top: top, width: 300 * mm, height: 200 * mm)
}

pub fn point(x: Int, y: Int) -> LayoutPoint { LayoutPoint { x, y } }

pub fn rect(left: Int, top: Int, width: Int, height: Int) -> LayoutRect {
  LayoutRect { left, top, width, height }
}

pub fn with_rectangle(take screen: Screen, rectangle: LayoutRect) -> Screen {
  screen.set_rectangle(rectangle)
  screen
}

pub fn with_hot(corner: Corner, take screen: Screen) -> Screen {
  screen.add_hot_corner(corner)
  screen
}

// The monitor and the laptop as a system describes them.
pub const system_monitor = Monitor {
  id: 1,
  columns: 2400,
  rows: 1360,
  width: 600 * mm,
  height: 340 * mm,
  bezel: 10 * mm,
  rectangle: rect(0, 0, 2400, 1360),
}

pub fn system_laptop(left: Int, top: Int) -> Monitor {
  Monitor {
    id: 2,
    columns: 3000,
    rows: 2000,
    width: 300 * mm,
    height: 200 * mm,
    bezel: 5 * mm,
    rectangle: rect(left, top, 1500, 1000),
  }
}

// The monitor and the laptop, 15 mm apart. A unit of the layout is two of the laptop's pixels.
pub fn first_desk() -> List<Screen> {
  [
    with_rectangle(monitor(), rect(0, 0, 2400, 1360)),
    with_rectangle(laptop(left: 615 * mm), rect(2400, 360, 1500, 1000)),
  ]
}

pub fn whole(screen: Screen) -> Region {
  Region { screen: screen.id, left: 0, top: 0, width: screen.columns(), height: screen.rows() }
}

pub fn at(screen: Int, x: Int, y: Int) -> Position { Position { screen, x, y } }

pub fn pointer_at(
  position: Position,
  take screens: List<Screen>,
  settings: Settings = Settings {},
) -> Pointer {
  var pointer = Pointer(screens, settings)
  pointer.warp(position)
  pointer
}

// What came of each movement of a push, and the corners that fired, with the clock's time for each.
pub data Pushed { outcomes: List<Outcome> = [], firings: List<(Corner, Duration)> = [] }

// Makes a movement every 10 ms, going round a list of them. None comes at start + lasting.
pub fn push(
  edit pointer: Pointer,
  movements: [(Int, Int)],
  start: Duration = 0s,
  lasting: Duration = 2s,
) -> Pushed {
  var pushed = Pushed {}
  for tick in 0..lasting.ms() / 10 {
    (dx, dy) = movements[tick % movements.size]
    now = start + tick * 10ms
    outcome = pointer.move(dx, dy, now)
    if outcome.fired is some(corner) { pushed.firings.push((corner, now)) }
    pushed.outcomes.push(outcome)
  }

  pushed
}

// Says, in pixels, what it means for a movement to respect the barriers, and to keep its height.
// Only proofs use this.
import ./bridge
import ./desk { Desk, Place }
import ./geometry { Axis, Direction, Length, Point, Span }
import ./screen { Position, Screen }
import ./settings { Settings }
import ./stroke { Stroke }
import ./trace { Crossing }

spec fn pixel(position: Position, axis: Axis) -> Int {
  if axis == :x { position.x } else { position.y }
}

// No barrier that both pixels are level with has one of them on each side.
pub spec fn is_clear_on(screen: Screen, a: Position, b: Position) -> Bool {
  every barrier in screen.barriers {
    if barrier.span.has(pixel(a, barrier.axis.other()))
        and barrier.span.has(pixel(b, barrier.axis.other())) {
      (pixel(a, barrier.axis) < barrier.at) == (pixel(b, barrier.axis) < barrier.at)
    }
  }
}

// The edge that lies in a direction has no barrier that's level with a pixel.
pub spec fn is_edge_open_on(screen: Screen, position: Position, edge: Direction) -> Bool {
  every barrier in screen.barriers {
    if barrier.axis == edge.axis and barrier.span.has(pixel(position, edge.axis.other())) {
      barrier.at != if edge.is_forward { screen.ruler(edge.axis).pixels } else { 0 }
    }
  }
}

pub spec fn is_clear(desk: Desk, a: Position, b: Position) -> Bool {
  a.screen == b.screen and every screen in desk.screens {
    if screen.id == a.screen { is_clear_on(screen, a, b) }
  }
}

pub spec fn is_edge_open(desk: Desk, position: Position, edge: Direction) -> Bool {
  every screen in desk.screens {
    if screen.id == position.screen { is_edge_open_on(screen, position, edge) }
  }
}

pub spec fn is_passable(desk: Desk, crossing: Crossing) -> Bool {
  opaque
  is_edge_open(desk, crossing.from, crossing.direction)
    and is_edge_open(desk, crossing.to, crossing.direction.opposite())
    and every source in desk.screens {
      every target in desk.screens {
        if source.id == crossing.from.screen and target.id == crossing.to.screen {
          has_way_across(source, target, crossing)
            and leaps_no_screen(desk, source, target, crossing.to)
        }
      }
    }
}

// No third screen lies between the one that was left and the pixel that was entered, so a crossing
// can't skip that screen's barriers.
spec fn leaps_no_screen(desk: Desk, source: Screen, target: Screen, to: Position) -> Bool {
  any point: Point {
    target.frame().has(point)
      and target.position_at(point) == to
      and has_nothing_between(desk, source, target, point)
  }
}

spec fn has_nothing_between(desk: Desk, source: Screen, target: Screen, to: Point) -> Bool {
  from = source.frame().nearest(to)
  every other in desk.screens {
    frame = other.frame()
    other.id == source.id
      or other.id == target.id
      or not (meets(frame.x, from.x, to.x) and meets(frame.y, from.y, to.y))
  }
}

// Whether a span has any of the micrometers from a to b.
spec fn meets(span: Span, a: Int, b: Int) -> Bool {
  span.start <= max(a, b) and min(a, b) < span.end
}

// A ledge doesn't lead around a barrier. The pointer could have slid along the edge to an opening
// that's level with where it landed. If the screens only lie diagonally, the other edges of the two
// corners are open as well.
spec fn has_way_across(source: Screen, target: Screen, crossing: Crossing) -> Bool {
  across = crossing.direction.axis.other()
  left = source.frame().along(across)
  entered = target.frame().along(across)
  if not left.overlaps(entered) {
    sideways = Direction.on(across, is_forward: left.start < entered.start)
    return is_edge_open_on(source, crossing.from, sideways)
      and is_edge_open_on(target, crossing.to, sideways.opposite())
  }

  any gate: Position {
    pixel(gate, crossing.direction.axis) == pixel(crossing.from, crossing.direction.axis)
      and are_level(source, gate, target, crossing.to, across)
      and is_clear_on(source, crossing.from, gate)
      and is_edge_open_on(source, gate, crossing.direction)
  }
}

// The micrometers of the desk that a pixel covers on one axis, if it's on the screen.
spec fn extent(screen: Screen, position: Position, axis: Axis) -> Span? {
  if not screen.has(position) { return none }
  screen.ruler(axis).cover(Span { start: pixel(position, axis), end: pixel(position, axis) + 1 })
}

// Whether pixels on two screens have some physical height in common.
spec fn are_level(first: Screen, a: Position, second: Screen, b: Position, axis: Axis) -> Bool {
  extent(first, a, axis) is some(mine)
    and extent(second, b, axis) is some(theirs)
    and mine.overlaps(theirs)
}

// A crossing leads to a screen beyond the edge. If any screen within max_gap is straight ahead of
// the pixel that was left, it lands level with that pixel, and doesn't leap over that screen.
pub spec fn keeps_height(desk: Desk, settings: Settings, crossing: Crossing) -> Bool {
  opaque
  any source in desk.screens {
    any target in desk.screens {
      keeps_height_between(source, target, desk, settings, crossing)
    }
  }
}

spec fn keeps_height_between(
  source: Screen,
  target: Screen,
  desk: Desk,
  settings: Settings,
  crossing: Crossing,
) -> Bool {
  across = crossing.direction.axis.other()
  height = extent(source, crossing.from, across) else return false
  gap = source.frame().gap_to(target.frame(), crossing.direction)
  target.has(crossing.to) and 0 <= gap <= settings.max_gap and every ahead in desk.screens {
    span = ahead.frame().along(across)
    distance = source.frame().gap_to(ahead.frame(), crossing.direction)
    if span.start <= height.start and height.end <= span.end and 0 <= distance <= settings.max_gap {
      are_level(source, crossing.from, target, crossing.to, across) and gap <= distance
    }
  }
}

pub spec fn crossing_of(desk: Desk, from: Place, to: Place, direction: Direction) -> Crossing {
  require desk.has(from) and desk.has(to)

  Crossing { from: desk.position_of(from), to: desk.position_of(to), direction }
}

// Where the pointer came onto the screen that it's on after some crossings.
pub spec fn entry(start: Position, crossings: [Crossing]) -> Position {
  crossings.last()?.to else start
}

// Every crossing goes through open edges, and every stretch before, between and after them is
// clear.
pub spec fn respects_barriers(
  desk: Desk,
  start: Position,
  crossings: [Crossing],
  end: Position,
) -> Bool {
  if not is_clear(desk, entry(start, crossings), end) { return false }
  last = crossings.last() else return true
  is_passable(desk, last)
    and respects_barriers(desk, start, crossings[..crossings.size - 1], last.from)
}

spec fn is_onward(direction: Direction, a: Position, b: Position) -> Bool {
  if direction.is_forward {
    pixel(a, direction.axis) <= pixel(b, direction.axis)
  } else {
    pixel(a, direction.axis) >= pixel(b, direction.axis)
  }
}

pub spec fn is_straight_on(direction: Direction, a: Position, b: Position) -> Bool {
  is_onward(direction, a, b)
    and pixel(a, direction.axis.other()) == pixel(b, direction.axis.other())
}

// Going from a to b doesn't turn back from the stroke on either axis.
pub spec fn follows(stroke: Stroke, a: Position, b: Position) -> Bool {
  is_onward(stroke.x.direction, a, b) and is_onward(stroke.y.direction, a, b)
}

pub proof fn clearance_is_clear(
  desk: Desk,
  from: Place,
  to: Place,
  direction: Direction,
  steps: Length,
) {
  require desk.has(from) and desk.has(to) and to.screen == from.screen
  require to.point.along(direction.axis)
    == from.point.along(direction.axis) + direction.sign() * steps
  require to.point.along(direction.axis.other()) == from.point.along(direction.axis.other())
  require steps <= desk.screens[from.screen].clearance(from.point, direction)
  claim is_clear(desk, desk.position_of(from), desk.position_of(to))
  claim is_straight_on(direction, desk.position_of(from), desk.position_of(to))
}

proof fn clearance_opens_edge(desk: Desk, place: Place, edge: Direction) {
  require desk.has(place) and desk.screens[place.screen].frame().room(place.point, edge) == 0
  require desk.screens[place.screen].clearance(place.point, edge) > 0
  claim is_edge_open(desk, desk.position_of(place), edge)
}

pub proof fn landing_keeps_height(
  desk: Desk,
  settings: Settings,
  from: Place,
  to: Place,
  direction: Direction,
  drift: Direction?,
) {
  require desk.has(from) and desk.has(to)
  require bridge.landing(desk, settings, from, direction, drift) == to
  claim keeps_height(desk, settings, crossing_of(desk, from, to, direction))

  source = desk.screens[from.screen]
  target = desk.screens[to.screen]
  prove keeps_height_between(source, target, desk, settings, crossing_of(desk, from, to, direction))
}

pub proof fn open_bridge_is_passable(
  desk: Desk,
  settings: Settings,
  from: Place,
  to: Place,
  direction: Direction,
  drift: Direction?,
) {
  require desk.has(from) and desk.has(to) and drift?.axis != direction.axis
  require desk.screens[from.screen].frame().room(from.point, direction) == 0
  require bridge.landing(desk, settings, from, direction, drift) == to
  require not bridge.skips_screen(desk, settings, from, to, direction)
  require bridge.is_open(desk, from, to, direction)
  claim is_passable(desk, crossing_of(desk, from, to, direction))

  source = desk.screens[from.screen]
  target = desk.screens[to.screen]
  across = direction.axis.other()
  crossing = crossing_of(desk, from, to, direction)
  clearance_opens_edge(desk, from, direction)
  clearance_opens_edge(desk, to, direction.opposite())
  prove has_nothing_between(desk, source, target, to.point)

  gate = Place { screen: from.screen, point: source.frame().nearest(to.point) }
  sideways = Direction.on(across, is_forward: to.point.along(across) > from.point.along(across))
  if source.frame().along(across).overlaps(target.frame().along(across)) {
    clearance_is_clear(
      desk,
      from,
      gate,
      sideways,
      (gate.point.along(across) - from.point.along(across)).abs(),
    )
    clearance_opens_edge(desk, gate, direction)
    prove are_level(source, desk.position_of(gate), target, crossing.to, across)
  } else {
    clearance_opens_edge(desk, from, sideways)
    clearance_opens_edge(desk, to, sideways.opposite())
  }
}

// Says, in pixels, what it means for a movement to respect the barriers. Only proofs use this.
import ./desk { Desk, Place }
import ./geometry { Axis, Direction, Length }
import ./screen { Position, Screen }
import ./stroke { Stroke }
import ./trace { Crossing }

spec fn pixel(position: Position, axis: Axis) -> Int {
  if axis == :x { position.x } else { position.y }
}

// No barrier that both pixels are level with has one of them on each side.
pub spec fn is_clear_on(screen: Screen, a: Position, b: Position) -> Bool {
  every barrier in screen.barriers {
    if barrier.span.has(pixel(a, barrier.axis.other()))
        and barrier.span.has(pixel(b, barrier.axis.other())) {
      (pixel(a, barrier.axis) < barrier.at) == (pixel(b, barrier.axis) < barrier.at)
    }
  }
}

// The edge that lies in a direction has no barrier that's level with a pixel.
pub spec fn is_edge_open_on(screen: Screen, position: Position, edge: Direction) -> Bool {
  every barrier in screen.barriers {
    if barrier.axis == edge.axis and barrier.span.has(pixel(position, edge.axis.other())) {
      barrier.at != if edge.is_forward { screen.ruler(edge.axis).pixels } else { 0 }
    }
  }
}

pub spec fn is_clear(desk: Desk, a: Position, b: Position) -> Bool {
  a.screen == b.screen and every screen in desk.screens {
    if screen.id == a.screen { is_clear_on(screen, a, b) }
  }
}

pub spec fn is_edge_open(desk: Desk, position: Position, edge: Direction) -> Bool {
  every screen in desk.screens {
    if screen.id == position.screen { is_edge_open_on(screen, position, edge) }
  }
}

pub spec fn is_passable(desk: Desk, crossing: Crossing) -> Bool {
  is_edge_open(desk, crossing.from, crossing.direction)
    and is_edge_open(desk, crossing.to, crossing.direction.opposite())
}

// Where the pointer came onto the screen that it's on after some crossings.
pub spec fn entry(start: Position, crossings: [Crossing]) -> Position {
  crossings.last()?.to else start
}

// Every crossing goes through open edges, and every stretch before, between and after them is
// clear.
pub spec fn respects_barriers(
  desk: Desk,
  start: Position,
  crossings: [Crossing],
  end: Position,
) -> Bool {
  if not is_clear(desk, entry(start, crossings), end) { return false }
  last = crossings.last() else return true
  is_passable(desk, last)
    and respects_barriers(desk, start, crossings[..crossings.size - 1], last.from)
}

spec fn is_onward(direction: Direction, a: Position, b: Position) -> Bool {
  if direction.is_forward {
    pixel(a, direction.axis) <= pixel(b, direction.axis)
  } else {
    pixel(a, direction.axis) >= pixel(b, direction.axis)
  }
}

pub spec fn is_straight_on(direction: Direction, a: Position, b: Position) -> Bool {
  is_onward(direction, a, b)
    and pixel(a, direction.axis.other()) == pixel(b, direction.axis.other())
}

// Going from a to b doesn't turn back from the stroke on either axis.
pub spec fn follows(stroke: Stroke, a: Position, b: Position) -> Bool {
  is_onward(stroke.x.direction, a, b) and is_onward(stroke.y.direction, a, b)
}

pub proof fn clearance_is_clear(
  desk: Desk,
  from: Place,
  to: Place,
  direction: Direction,
  steps: Length,
) {
  require desk.has(from) and desk.has(to) and to.screen == from.screen
  require to.point.along(direction.axis)
    == from.point.along(direction.axis) + direction.sign() * steps
  require to.point.along(direction.axis.other()) == from.point.along(direction.axis.other())
  require steps <= desk.screens[from.screen].clearance(from.point, direction)
  claim is_clear(desk, desk.position_of(from), desk.position_of(to))
  claim is_straight_on(direction, desk.position_of(from), desk.position_of(to))
}

pub proof fn clearance_opens_edge(desk: Desk, place: Place, edge: Direction) {
  require desk.has(place) and desk.screens[place.screen].frame().room(place.point, edge) == 0
  require desk.screens[place.screen].clearance(place.point, edge) > 0
  claim is_edge_open(desk, desk.position_of(place), edge)
}

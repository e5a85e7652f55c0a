// Finds where the pointer lands when it goes over the edge of a screen.
import ./desk { Desk, Place }
import ./geometry { Direction, Point, Rect, max_length }
import ./screen { Screen }
import ./settings { Settings }
import ./walk

// Returns the nearest point of the neighbor that needs the least sideways shift. Of two that need
// the same, the one with the narrower gap wins. drift is where the movement is heading on the other
// axis, if anywhere.
pub fn landing(
  desk: Desk,
  settings: Settings,
  from: Place,
  direction: Direction,
  drift: Direction?,
) -> Place? {
  require desk.has(from)
  claim if result is some(to) {
    desk.has(to) and desk.screens[to.screen].frame().room(to.point, direction.opposite()) == 0
  }

  spec exit = Exit { frame: desk.screens[from.screen].frame(), point: from.point, direction, drift }
  claim exit.chooses(result, desk.screens, settings)

  source = desk.screens[from.screen].frame()
  across = direction.axis.other()
  var best: Place? = none, best_rank = (0, 0)
  for index, screen in desk.screens {
    invariant exit.chooses(best, desk.screens[..index], settings)
    invariant if best is some(to) {
      frame = desk.screens[to.screen].frame()
      best_rank.0 == exit.shift_to(frame) and best_rank.1 == source.gap_to(frame, direction)
    }

    target = screen.frame()
    gap = source.gap_to(target, direction)
    if not 0 <= gap <= settings.max_gap { continue }
    is_beside = target.along(across).overlaps(source.along(across))
    if not is_beside and not is_aimed_at(target, source, from.point, drift, settings) { continue }

    point = target.nearest(from.point)
    shift = (point.along(across) - from.point.along(across)).abs()
    if shift <= settings.max_shift and (best is none or (shift, gap) < best_rank) {
      best = Place { screen: index, point }
      best_rank = (shift, gap)
    }
  }

  best
}

// The pointer is at a point of a screen's frame, and is about to go over the edge.
pub spec data Exit { frame: Rect, point: Point, direction: Direction, drift: Direction? }

// Whether a landing is the right one, or there's rightly none.
pub spec fn Exit.chooses(self, found: Place?, screens: [Screen], settings: Settings) -> Bool {
  to = found else return every screen in screens { not @reaches(screen.frame(), settings) }
  chosen = screens.get(to.screen)?.frame() else return false
  @reaches(chosen, settings)
    and to.point == chosen.nearest(@point)
    and every index, other in screens {
      if @reaches(other.frame(), settings) {
        if index < to.screen {
          @prefers(chosen, other.frame())
        } else {
          not @prefers(other.frame(), chosen)
        }
      }
    }
}

// Whether a screen is beyond the edge and within the limits, and is either beside this one, or
// beyond the other edge that's being pushed too.
pub spec fn Exit.reaches(self, target: Rect, settings: Settings) -> Bool {
  across = @direction.axis.other()
  0 <= @frame.gap_to(target, @direction) <= settings.max_gap
    and @shift_to(target) <= settings.max_shift
    and (target.along(across).overlaps(@frame.along(across))
      or (@drift is some(toward)
        and @frame.room(@point, toward) == 0
        and 0 <= @frame.gap_to(target, toward) <= settings.max_gap))
}

pub spec fn Exit.prefers(self, a: Rect, b: Rect) -> Bool {
  @shift_to(a) < @shift_to(b)
    or (@shift_to(a) == @shift_to(b)
      and @frame.gap_to(a, @direction) < @frame.gap_to(b, @direction))
}

// How far the pointer is from being level with a screen.
pub spec fn Exit.shift_to(self, target: Rect) -> Int {
  height = @point.along(@direction.axis.other())
  span = target.along(@direction.axis.other())
  max(max(span.start - height, height - (span.end - 1)), 0)
}

// A screen that lies diagonally is only reached by pushing into the corner that faces it. If the
// edges led there too, a diagonal movement could bounce between the two screens on every step.
fn is_aimed_at(
  target: Rect,
  source: Rect,
  point: Point,
  drift: Direction?,
  settings: Settings,
) -> Bool {
  toward = drift else return false
  source.room(point, toward) == 0 and 0 <= source.gap_to(target, toward) <= settings.max_gap
}

// Whether a bridge leads to a screen that lies only diagonally, and not to one that stands beside.
pub fn is_diagonal(desk: Desk, from: Place, to: Place, direction: Direction) -> Bool {
  require desk.has(from) and desk.has(to)

  across = direction.axis.other()
  source = desk.screens[from.screen].frame()
  not desk.screens[to.screen].frame().along(across).overlaps(source.along(across))
}

// Whether a bridge to a screen that lies diagonally would skip one that's straight ahead of the
// corner's other edge. Only a screen that's wholly nearer than that one is reached this way.
pub fn skips_screen(
  desk: Desk,
  settings: Settings,
  from: Place,
  to: Place,
  direction: Direction,
) -> Bool {
  require desk.has(from) and desk.has(to)

  if not is_diagonal(desk, from, to, direction) { return false }

  source = desk.screens[from.screen].frame()
  target = desk.screens[to.screen].frame()
  across = direction.axis.other()
  sideways = Direction.on(across, is_forward: to.point.along(across) > from.point.along(across))
  desk.screens.any(screen => {
    other = screen.frame()
    other.along(direction.axis).has(from.point.along(direction.axis))
      and 0 <= source.gap_to(other, sideways) <= settings.max_gap
      and target.gap_to(other, sideways) < 0
  })
}

// Whether no barrier stands in the way of a bridge.
//
// One that shifts the pointer is treated as a slide along the edge to a gate, and then a straight
// crossing. Otherwise a ledge would lead around a barrier that covers all that two screens share.
pub fn is_open(desk: Desk, from: Place, to: Place, direction: Direction) -> Bool {
  require desk.has(from) and desk.has(to)
  spec height = from.point.along(direction.axis.other())
  claim if -max_length <= to.point.along(direction.axis.other()) - height <= max_length {
    result == walk.is_unbarred(
      desk.screens[from.screen],
      from.point,
      desk.screens[to.screen],
      to.point,
      direction,
    )
  }

  source = desk.screens[from.screen]
  target = desk.screens[to.screen]
  across = direction.axis.other()
  shift = to.point.along(across) - from.point.along(across)
  sideways = Direction.on(across, is_forward: shift > 0)
  gate = source.frame().nearest(to.point)
  turns_corner = gate.along(across) != to.point.along(across)

  source.clearance(from.point, direction) > 0
    and source.clearance(from.point, sideways) >= shift.abs()
    and source.clearance(gate, direction) > 0
    and target.clearance(to.point, direction.opposite()) > 0
    and (not turns_corner or target.clearance(to.point, sideways.opposite()) > 0)
}

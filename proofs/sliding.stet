// Shows that the horizon misses no line: while the pointer glides short of it, a step along the
// other axis would do the same thing all the way.
part of walk

pub proof fn gliding_changes_nothing(
  course: Course,
  place: Place,
  effort: Effort,
  axis: Axis,
  stretch: Stretch,
  steps: Int,
) {
  require course.desk.has(place) and course.amount(axis) != 0

  spec screen = course.desk.screens[place.screen]
  spec direction = course.direction(axis)
  spec later = moved(place, direction, steps)

  require 0 <= steps < screen.frame().room(place.point, direction)
  require screen.is_clear_for(place.point, direction, steps)
  require stretch.axis == axis and stretch.has(place.point) and stretch.has(later.point)
  require stretch.is_uneventful(course.desk, course.settings, place, course.direction(axis.other()))
  require course.effect(place, effort, axis.other()) is not :cross(_)

  claim course.effect(later, effort, axis.other()) == course.effect(place, effort, axis.other())

  across = course.direction(axis.other())
  if screen.frame().room(place.point, across) > 0 {
    same_barriers(screen, stretch, place.point, later.point, across, 1)
    same_regions(course.desk, stretch, moved(place, across, 1), moved(later, across, 1))
  } else {
    same_corner(screen, course.settings, stretch, place.point, later.point)
    same_resistance(screen, course.settings, stretch, place.point, later.point)
    same_way_out(course, place, axis, stretch, steps)
  }
}

proof fn same_barriers(
  screen: Screen,
  stretch: Stretch,
  a: Point,
  b: Point,
  direction: Direction,
  steps: Int,
) {
  require screen.frame().has(a) and screen.frame().has(b) and stretch.joins(a, b)
  require direction.axis != stretch.axis and stretch.misses_barriers(screen)
  claim screen.is_clear_for(a, direction, steps) == screen.is_clear_for(b, direction, steps)
}

proof fn same_regions(desk: Desk, stretch: Stretch, a: Place, b: Place) {
  require desk.has(a) and desk.has(b) and a.screen == b.screen and stretch.joins(a.point, b.point)
  require stretch.misses_regions(desk.screens[a.screen], desk.showing_regions)
  claim desk.allows(a) == desk.allows(b)
}

proof fn same_corner(screen: Screen, settings: Settings, stretch: Stretch, a: Point, b: Point) {
  require screen.frame().has(a) and screen.frame().has(b) and stretch.joins(a, b)
  require stretch.misses_corners(screen, settings)
  claim screen.hot_corner_at(a, settings) == screen.hot_corner_at(b, settings)
}

proof fn same_resistance(screen: Screen, settings: Settings, stretch: Stretch, a: Point, b: Point) {
  require stretch.joins(a, b) and stretch.misses_controls(screen, settings)
  claim screen.resistance_at(a, settings) == screen.resistance_at(b, settings)
}

proof fn same_way_out(course: Course, place: Place, axis: Axis, stretch: Stretch, steps: Int) {
  require course.desk.has(place) and course.amount(axis) != 0

  spec desk = course.desk
  spec screen = desk.screens[place.screen]
  spec direction = course.direction(axis)
  spec edge = course.direction(axis.other())
  spec later = moved(place, direction, steps)

  require 0 <= steps < screen.frame().room(place.point, direction)
  require screen.is_clear_for(place.point, direction, steps)
  require stretch.axis == axis and stretch.has(place.point) and stretch.has(later.point)
  require stretch.misses_barriers(screen)
    and stretch.misses_bridges(desk, course.settings, place, edge)

  claim (way_out(desk, course.settings, later, edge, direction) is none)
    == (way_out(desk, course.settings, place, edge, direction) is none)

  // Neither point is at the end of the edge, so a hot corner gives way at neither.
  claim not course.leads_diagonally(place, edge.axis)
    and not course.leads_diagonally(later, edge.axis)

  same_neighbor(desk, course.settings, stretch, place, later, edge, direction)
  if bridge.landing(desk, course.settings, place, edge, direction) is some(first)
      and bridge.landing(desk, course.settings, later, edge, direction) is some(second) {
    target = desk.screens[first.screen]
    if first != second { same_regions(desk, stretch, first, second) }

    same_bridge(screen, target, stretch, place.point, later.point, edge, direction, steps)
  }
}

// All along the stretch, the edge leads to the same screen, or to none.
proof fn same_neighbor(
  desk: Desk,
  settings: Settings,
  stretch: Stretch,
  a: Place,
  b: Place,
  edge: Direction,
  drift: Direction,
) {
  require desk.has(a) and desk.has(b) and a.screen == b.screen and stretch.joins(a.point, b.point)

  spec frame = desk.screens[a.screen].frame()

  require edge.axis != stretch.axis
    and frame.room(a.point, drift) > 0
    and frame.room(b.point, drift) > 0
  require stretch.misses_bridges(desk, settings, a, edge)

  claim bridge.landing(desk, settings, a, edge, drift)
    == bridge.landing(desk, settings, a, edge, none)
  claim bridge.landing(desk, settings, b, edge, drift)?.screen
    == bridge.landing(desk, settings, a, edge, none)?.screen

  plain = Exit { frame, point: a.point, direction: edge, drift: none }
  first = Exit { ..plain, drift }
  second = Exit { ..first, point: b.point }
  found = bridge.landing(desk, settings, a, edge, none)

  if found is some(to) {
    chosen = desk.screens[to.screen].frame()
    prove every screen in desk.screens {
      if first.reaches(screen.frame(), settings) {
        first.prefers(chosen, screen.frame()) == second.prefers(chosen, screen.frame())
          and first.prefers(screen.frame(), chosen) == second.prefers(screen.frame(), chosen)
      }
    } by {
      // The nearer of two neighbors only changes halfway between them.
      same_preference(first, b.point, stretch, chosen, screen.frame())
    }
  }
}

proof fn same_preference(exit: Exit, later: Point, stretch: Stretch, chosen: Rect, other: Rect) {
  spec axis = stretch.axis

  require exit.direction.axis != axis and stretch.joins(exit.point, later)
  require stretch.misses_ends(chosen.along(axis), 0) and stretch.misses_ends(other.along(axis), 0)
  require stretch.misses_halfway(
    exit.point.along(axis),
    chosen.nearest(exit.point).along(axis),
    other.along(axis),
  )

  spec then = Exit { ..exit, point: later }
  claim (exit.shift_to(chosen) < exit.shift_to(other))
    == (then.shift_to(chosen) < then.shift_to(other))
  claim (exit.shift_to(chosen) == exit.shift_to(other))
    == (then.shift_to(chosen) == then.shift_to(other))
}

// All along the stretch, the bridge to that screen is open, or else all along it's barred.
proof fn same_bridge(
  source: Screen,
  target: Screen,
  stretch: Stretch,
  a: Point,
  b: Point,
  edge: Direction,
  direction: Direction,
  steps: Int,
) {
  spec axis = stretch.axis

  require source.frame().has(a) and source.frame().has(b) and stretch.joins(a, b)
  require edge.axis != axis and direction.axis == axis and steps >= 0
  require b.along(axis) == a.along(axis) + direction.sign() * steps
    and source.is_clear_for(a, direction, steps)
  require target.frame().along(axis).overlaps(source.frame().along(axis))
  require source.frame().gap_to(target.frame(), edge) >= 0
  require stretch.misses_barriers(source) and stretch.misses_barriers(target)
  require stretch.misses_ends(target.frame().along(axis), 0)

  spec first = target.frame().nearest(a)
  spec second = target.frame().nearest(b)
  claim is_unbarred(source, a, target, first, edge) == is_unbarred(source, b, target, second, edge)

  same_barriers(source, stretch, a, b, edge, 1)

  // From a ledge, both points have the same gate and landing. Otherwise those slide along too.
  if target.frame().along(axis).has(a.along(axis)) {
    same_barriers(
      source,
      stretch,
      source.frame().nearest(first),
      source.frame().nearest(second),
      edge,
      1,
    )
  }
}

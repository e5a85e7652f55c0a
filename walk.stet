// Says what a movement does, one micrometer at a time. Only proofs use this.
//
// It's the plain version of trace.stet, which takes many steps at once, so keep the two apart.
part proofs/gestures, proofs/legs, proofs/sliding

import ./bridge { Exit }
import ./desk { Desk, Place }
import ./effort { Effort }
import ./geometry { Axis, Corner, Direction, Point, Rect, max_length }
import ./heading { Heading }
import ./horizon { Stretch }
import ./latch { HotCorner }
import ./route
import ./screen { Screen }
import ./settings { Settings }
import ./trace { Crossing, Effect, Run }

// A movement, and all that stays the same during it.
pub spec data Course {
  desk: Desk,
  settings: Settings,
  now: Duration,
  dx: Int,
  dy: Int,
  heading: Heading,
}

pub spec fn Course.amount(self, axis: Axis) -> Int {
  if axis == :x { @dx } else { @dy }
}

pub spec fn Course.direction(self, axis: Axis) -> Direction {
  match axis {
    :x => if @dx < 0 { :left } else { :right }
    :y => if @dy < 0 { :up } else { :down }
  }
}

// Where the movement itself goes on the other axis, if anywhere.
pub spec fn Course.drift(self, axis: Axis) -> Direction? {
  if @amount(axis.other()) == 0 { none } else { @direction(axis.other()) }
}

// What one step along an axis does. Within a screen, only a barrier or the confinement stops it. At
// an edge, a hot corner takes it unless it leads to a screen that lies only diagonally. Otherwise
// it crosses once it has pushed through the resistance.
pub spec fn Course.effect(self, place: Place, effort: Effort, axis: Axis) -> Effect {
  opaque
  if not @desk.has(place) { return :stop }
  screen = @desk.screens[place.screen]
  direction = @direction(axis)
  if screen.frame().room(place.point, direction) > 0 {
    is_free =
      screen.is_clear_for(place.point, direction, 1) and @desk.allows(moved(place, direction, 1))
    return if is_free { :glide } else { :stop }
  }

  if screen.hot_corner_at(place.point, @settings) is some(corner)
      and corner.faces(direction)
      and not @leads_diagonally(place, axis) {
    return :press(HotCorner { screen: screen.id, corner })
  }

  landing = @way(place, axis) else return :stop
  resistance = screen.resistance_at(place.point, @settings)
  if effort.spent(direction) < resistance { :resist } else { :cross(landing) }
}

// Where a step over an edge would lead, were no corner hot.
pub spec fn Course.way(self, place: Place, axis: Axis) -> Place? {
  way_taken(@desk, @settings, place, @direction(axis), @drift(axis), @heading, @now)
}

// Whether that's to a screen that's wholly to one side of the pointer's.
pub spec fn Course.leads_diagonally(self, place: Place, axis: Axis) -> Bool {
  landing = @way(place, axis) else return false
  source = @desk.screens.get(place.screen)?.frame() else return false
  target = @desk.screens.get(landing.screen)?.frame() else return false
  not source.along(axis.other()).overlaps(target.along(axis.other()))
}

// A straight movement that has no way out by itself goes by its heading on the other axis.
pub spec fn way_taken(
  desk: Desk,
  settings: Settings,
  place: Place,
  direction: Direction,
  drift: Direction?,
  heading: Heading,
  now: Duration,
) -> Place? {
  toward = drift else heading.along(direction.axis.other(), now, settings)
  way_out(desk, settings, place, direction, drift)
    else way_out(desk, settings, place, direction, toward)
}

// Where an edge leads, unless that would skip a screen, or a barrier or the confinement closes the
// way.
pub spec fn way_out(
  desk: Desk,
  settings: Settings,
  place: Place,
  direction: Direction,
  drift: Direction?,
) -> Place? {
  opaque
  if not desk.has(place) { return none }
  landing = try bridge.landing(desk, settings, place, direction, drift)
  if bridge.skips_screen(desk, settings, place, landing, direction) { return none }
  source = desk.screens[place.screen]
  target = desk.screens[landing.screen]
  is_open = is_unbarred(source, place.point, target, landing.point, direction)
  if is_open and desk.allows(landing) { landing } else { none }
}

// The pointer would meet no barrier if it slid along the edge until it was level with the landing,
// and then crossed. A slide to a screen that lies diagonally leaves one screen and enters the
// other.
pub spec fn is_unbarred(
  source: Screen,
  from: Point,
  target: Screen,
  to: Point,
  direction: Direction,
) -> Bool {
  across = direction.axis.other()
  shift = to.along(across) - from.along(across)
  sideways = Direction.on(across, is_forward: shift > 0)
  source.is_clear_for(from, direction, 1)
    and source.is_clear_for(from, sideways, max(shift, -shift))
    and source.is_clear_for(source.frame().nearest(to), direction, 1)
    and target.is_clear_for(to, direction.opposite(), 1)
    and (source.frame().along(across).has(to.along(across))
      or target.is_clear_for(to, sideways.opposite(), 1))
}

// No step leaves its screen this way, so the clamp is only there to give every input a value.
pub spec fn moved(place: Place, direction: Direction, steps: Int) -> Place {
  at = place.point.along(direction.axis) + if direction.is_forward { steps } else { -steps }
  Place {
    ..place,
    point: place.point.moved_to(direction.axis, max(-max_length, min(at, max_length))),
  }
}

// How far a place is from an edge of its screen.
pub spec fn Course.distance_to(self, place: Place, edge: Direction) -> Int {
  screen = @desk.screens.get(place.screen) else return 0
  screen.frame().room(place.point, edge)
}

// All that a movement changes. pressed is the number of steps that went into the latest corner.
pub spec data Walker {
  place: Place,
  effort: Effort,
  crossings: List<Crossing>,
  corner: HotCorner?,
  pressed: Int,
}

// The steps that have been taken along each axis.
pub spec data Progress { x: Int, y: Int }

pub spec fn no_progress() -> Progress { Progress { x: 0, y: 0 } }

spec fn Progress.along(self, axis: Axis) -> Int {
  if axis == :x { @x } else { @y }
}

pub spec fn Progress.after(self, axis: Axis, steps: Int, other_steps: Int) -> Progress {
  if axis == :x {
    Progress { x: @x + steps, y: @y + other_steps }
  } else {
    Progress { x: @x + other_steps, y: @y + steps }
  }
}

// Takes all of a movement's steps, from a place where some effort has been spent already.
pub spec fn Course.walk(self, place: Place, effort: Effort) -> Walker {
  @finish(@start(place, effort), no_progress())
}

pub spec fn Course.start(self, place: Place, effort: Effort) -> Walker {
  Walker {
    place,
    effort: effort.without_paused(@now, @settings),
    crossings: [],
    corner: none,
    pressed: 0,
  }
}

// Takes the steps that are left, in the order that they're due.
pub spec fn Course.finish(self, walker: Walker, done: Progress) -> Walker {
  opaque

  decreases max(@total(:x) - done.x, 0) + max(@total(:y) - done.y, 0)

  axis = @next_axis(done) else return walker
  @finish(@step(walker, axis), done.after(axis, 1, 0))
}

spec fn Course.next_axis(self, done: Progress) -> Axis? {
  if done.x >= @total(:x) {
    return if done.y < @total(:y) { :y } else { none }
  }

  if done.y >= @total(:y) or @is_earlier(:x, done.x + 1, done.y + 1) { :x } else { :y }
}

pub spec fn Course.total(self, axis: Axis) -> Int { max(@amount(axis), -@amount(axis)) }

// Whether a step along an axis comes before a step along the other. Step k of n is due at time
// k / n, and x wins a tie.
pub spec fn Course.is_earlier(self, axis: Axis, step: Int, other_step: Int) -> Bool {
  match axis {
    :x => step * @total(:y) <= other_step * @total(:x)
    :y => step * @total(:x) < other_step * @total(:y)
  }
}

pub spec fn Course.step(self, walker: Walker, axis: Axis) -> Walker {
  @repeat(walker, @effect(walker.place, walker.effort, axis), axis, 1)
}

// Takes some steps that all have one effect.
pub spec fn Course.repeat(self, walker: Walker, effect: Effect, axis: Axis, steps: Int) -> Walker {
  if steps <= 0 { return walker }
  direction = @direction(axis)
  match effect {
    :glide => {
      place = moved(walker.place, direction, steps)
      behind = direction.opposite()
      is_far = @distance_to(place, behind) > @settings.edge_slack
      Walker {
        ..walker,
        place,
        effort: if is_far { walker.effort.without(behind) } else { walker.effort },
      }
    }
    :stop => walker
    :resist => Walker { ..walker, effort: walker.effort.after_pushing(direction, steps, @now) }
    :press(hot) => Walker {
      ..walker,
      corner: hot,
      pressed: steps + if walker.corner == hot { walker.pressed } else { 0 },
    }
    :cross(landing) => {
      if not @desk.has(walker.place) or not @desk.has(landing) { return walker }
      crossing = route.crossing_of(@desk, walker.place, landing, direction)
      Walker {
        ..walker,
        place: landing,
        effort: Effort(),
        crossings: walker.crossings + [crossing],
      }
    }
  }
}

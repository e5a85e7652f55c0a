// Follows one movement across the desk, a leg at a time.
import ./bridge
import ./desk { Desk, Place }
import ./effort { Effort }
import ./geometry { Axis, Direction, max_length }
import ./heading { Heading }
import ./horizon
import ./latch { HotCorner, Pressure }
import ./route
import ./screen { Position }
import ./settings { Settings }
import ./stroke { Leg, Steps, Stroke }
import ./walk { Course, Progress, Walker }

// The pointer left one screen at from, and arrived on another at to.
pub data Crossing { from: Position, to: Position, direction: Direction }

pub data Trace {
  settings: Settings,
  now: Duration,
  heading: Heading,
  place: Place,
  effort: Effort,
  crossings: List<Crossing> = [],

  // What has been pushed into the latest corner. A movement never returns to an earlier one.
  pressure: Pressure? = none,
}

// What a step in some direction would do.
pub type Effect = glide | stop | resist | press(HotCorner) | cross(Place)

// The next steps in some direction, which all have the same effect.
pub data Run { effect: Effect, steps: Steps }

const stopped = Run { effect: :stop, steps: max_length }

// The pointer starts at a place, with some effort already spent there.
pub fn follow(
  stroke: Stroke,
  heading: Heading,
  desk: Desk,
  settings: Settings,
  now: Duration,
  start: Place,
  effort: Effort,
) -> Trace {
  proved require desk.allows(start) and stroke.x.done == 0 and stroke.y.done == 0
  claim desk.allows(result.place)
  claim route.respects_barriers(
    desk,
    desk.position_of(start),
    result.crossings,
    desk.position_of(result.place),
  )

  claim every crossing in result.crossings { route.keeps_height(desk, settings, crossing) }

  spec whole = course(stroke, heading, desk, settings, now)
  claim result.walker() == whole.walk(start, effort)

  var path = Trace { settings, now, heading, place: start, effort }, rest = stroke
  path.effort.expire(now, settings)
  spec origin = desk.position_of(start)
  while rest.remaining() > 0 {
    decreases rest.remaining()

    // Each step adds at most one to the pressure, so that can't overflow.
    invariant path.pressed() + rest.remaining() <= stroke.remaining()
    invariant route.respects_barriers(desk, origin, path.crossings, desk.position_of(path.place))
    invariant whole.finish(path.walker(), progress(rest)) == whole.walk(start, effort)

    // A pointer that never turns back can't leave a barrier's span and return on its other side.
    invariant route.follows(
      stroke,
      route.entry(origin, path.crossings),
      desk.position_of(path.place),
    )

    x_run = path.run(rest, :x, desk)
    y_run = path.run(rest, :y, desk)
    leg = rest.next_leg(x_run.steps, y_run.steps)
    axis = leg.direction.axis
    run = if axis == :x { x_run } else { y_run }
    spec other_run = if axis == :x { y_run } else { x_run }
    spec before = path.walker()
    proof walk.leg_is_its_steps(whole, before, progress(rest), axis, leg.steps, run, other_run)
    path.apply(run, leg, desk)
    prove path.walker() == whole.repeat(before, run.effect, axis, leg.steps)
    rest.advance(leg)
  }

  path
}

fn Trace.run(self, stroke: Stroke, axis: Axis, desk: Desk) -> Run {
  proved require desk.has(@place)
  claim @may_take(result, stroke.along(axis).direction, desk)

  claim if stroke.along(axis).remaining() > 0 {
    course(stroke, @heading, desk, @settings, @now).is_run(@place, @effort, axis, result)
  }

  if stroke.along(axis).remaining() == 0 { return stopped }
  direction = stroke.along(axis).direction
  drift = stroke.along(axis.other()).drift()
  if desk.screens[@place.screen].frame().room(@place.point, direction) > 0 {
    @run_on_screen(direction, drift, desk)
  } else {
    @run_at_edge(direction, drift, desk)
  }
}

fn Trace.run_on_screen(self, direction: Direction, drift: Direction?, desk: Desk) -> Run {
  proved require desk.has(@place)
  claim @may_take(result, direction, desk)

  screen = desk.screens[@place.screen]
  free = min(desk.room(@place, direction), screen.clearance(@place.point, direction))
  if free == 0 { return stopped }
  steps = min(free, horizon.steps_to_change(desk, @settings, @place, direction, drift))
  Run { effect: :glide, steps }
}

fn Trace.run_at_edge(self, direction: Direction, drift: Direction?, desk: Desk) -> Run {
  proved require desk.has(@place)
  proved require desk.screens[@place.screen].frame().room(@place.point, direction) == 0
  proved require drift?.axis != direction.axis
  claim @may_take(result, direction, desk)

  screen = desk.screens[@place.screen]

  // A hot corner gives way to a screen that lies only diagonally, since nothing else leads there.
  if screen.hot_corner_at(@place.point, @settings) is some(corner)
      and corner.faces(direction)
      and not @leads_diagonally(direction, drift, desk) {
    return Run { effect: :press(HotCorner { screen: screen.id, corner }), steps: max_length }
  }

  landing = @way_taken(direction, drift, desk) else return stopped
  owed = screen.resistance_at(@place.point, @settings) - @effort.spent(direction)
  if owed > 0 {
    Run { effect: :resist, steps: owed }
  } else {
    Run { effect: :cross(landing), steps: 1 }
  }
}

fn Trace.leads_diagonally(self, direction: Direction, drift: Direction?, desk: Desk) -> Bool {
  proved require desk.has(@place)
  proved require desk.screens[@place.screen].frame().room(@place.point, direction) == 0
  proved require drift?.axis != direction.axis
  claim result
    == (walk.way_taken(desk, @settings, @place, direction, drift, @heading, @now) is some(to)
      and bridge.is_diagonal(desk, @place, to, direction))

  @other_edge(direction, drift, desk) is not none
    and @way_taken(direction, drift, desk) is some(to)
    and bridge.is_diagonal(desk, @place, to, direction)
}

// The edge that the movement is heading for on the other axis, if the pointer is up against it. No
// diagonal screen is reached without one, so asking this first saves a search of the screens.
fn Trace.other_edge(self, direction: Direction, drift: Direction?, desk: Desk) -> Direction? {
  proved require desk.has(@place)

  toward = try (drift else @heading.along(direction.axis.other(), @now, @settings))
  if desk.screens[@place.screen].frame().room(@place.point, toward) == 0 { toward } else { none }
}

// Where a step over the edge leads. In a corner, a straight movement may be one turn of a slow
// diagonal, so if it has no way out by itself, it goes by its heading.
fn Trace.way_taken(self, direction: Direction, drift: Direction?, desk: Desk) -> Place? {
  proved require desk.has(@place)
  proved require desk.screens[@place.screen].frame().room(@place.point, direction) == 0
  proved require drift?.axis != direction.axis
  claim result == walk.way_taken(desk, @settings, @place, direction, drift, @heading, @now)
  claim if result is some(to) {
    @may_take(Run { effect: :cross(to), steps: 1 }, direction, desk)
  }

  own = @way_out(direction, drift, desk)
  if own is not none or drift is not none { return own }
  @way_out(direction, try @other_edge(direction, drift, desk), desk)
}

// Where the edge that the pointer is at leads, if the way is open.
fn Trace.way_out(self, direction: Direction, drift: Direction?, desk: Desk) -> Place? {
  proved require desk.has(@place)
  proved require desk.screens[@place.screen].frame().room(@place.point, direction) == 0
  proved require drift?.axis != direction.axis
  claim result == walk.way_out(desk, @settings, @place, direction, drift)
  claim if result is some(to) {
    @may_take(Run { effect: :cross(to), steps: 1 }, direction, desk)
  }

  landing = try bridge.landing(desk, @settings, @place, direction, drift)
  if not desk.allows(landing)
      or bridge.skips_screen(desk, @settings, @place, landing, direction)
      or not bridge.is_open(desk, @place, landing, direction) {
    return none
  }

  proof route.open_bridge_is_passable(desk, @settings, @place, landing, direction, drift)
  proof route.landing_keeps_height(desk, @settings, @place, landing, direction, drift)
  landing
}

fn Trace.apply(edit self, run: Run, leg: Leg, desk: Desk) {
  proved require desk.allows(@place)
    and @may_take(run, leg.direction, desk)
    and leg.steps <= run.steps
  proved require @pressed() <= 2 * max_length
  claim desk.allows(@place)
  claim @pressed() <= (old self).pressed() + leg.steps

  spec left = desk.position_of(old @place)
  claim if run.effect is :cross(_) {
    crossing = Crossing { from: left, to: desk.position_of(@place), direction: leg.direction }
    @crossings == old @crossings + [crossing]
      and route.is_passable(desk, crossing)
      and route.keeps_height(desk, @settings, crossing)
  } else {
    @crossings == old @crossings
      and route.is_clear(desk, left, desk.position_of(@place))
      and route.is_straight_on(leg.direction, left, desk.position_of(@place))
  }

  match run.effect {
    :glide => {
      spec before = @place
      @place.point = @place.point.moved(leg.direction, leg.steps)
      proof route.clearance_is_clear(desk, before, @place, leg.direction, leg.steps)

      // Most movements have no push to end, so asking that first saves time.
      behind = leg.direction.opposite()
      if @effort != Effort()
          and desk.screens[@place.screen].frame().room(@place.point, behind)
            > @settings.edge_slack {
        @effort.forget(behind)
      }
    }
    :stop => {}
    :resist => @effort.add(leg, @now)
    :press(hot) => {
      earlier = if @pressure is some(pressure) and pressure.on == hot {
        pressure.distance
      } else {
        0
      }

      @pressure = Pressure { on: hot, distance: earlier + leg.steps }
    }
    :cross(landing) => {
      from = desk.position_of(@place)
      @crossings.push(Crossing { from, to: desk.position_of(landing), direction: leg.direction })
      @place = landing
      @effort = Effort()
    }
  }
}

pub spec fn course(
  stroke: Stroke,
  heading: Heading,
  desk: Desk,
  settings: Settings,
  now: Duration,
) -> Course {
  dx = if stroke.x.direction.is_forward { stroke.x.total } else { -stroke.x.total }
  dy = if stroke.y.direction.is_forward { stroke.y.total } else { -stroke.y.total }
  Course { desk, settings, now, dx, dy, heading }
}

spec fn progress(stroke: Stroke) -> Progress { Progress { x: stroke.x.done, y: stroke.y.done } }

pub spec fn Trace.walker(self) -> Walker {
  Walker {
    place: @place,
    effort: @effort,
    crossings: @crossings,
    corner: @pressure?.on,
    pressed: @pressed(),
  }
}

spec fn Trace.pressed(self) -> Int { @pressure?.distance else 0 }

// What has to be true of a run for its steps to be safe to take.
spec fn Trace.may_take(self, run: Run, direction: Direction, desk: Desk) -> Bool {
  desk.has(@place) and match run.effect {
    :glide => run.steps <= desk.room(@place, direction)
      and run.steps <= desk.screens[@place.screen].clearance(@place.point, direction)
    :resist => @effort.spent(direction) + run.steps <= max_length
    :cross(landing) => desk.allows(landing)
      and route.is_passable(desk, route.crossing_of(desk, @place, landing, direction))
      and route.keeps_height(desk, @settings, route.crossing_of(desk, @place, landing, direction))
    :stop | :press(_) => true
  }
}

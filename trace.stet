// Follows one movement across the desk, a leg at a time.
import ./bridge
import ./desk { Desk, Place }
import ./effort { Effort }
import ./geometry { Axis, Direction, max_length }
import ./horizon
import ./latch { HotCorner, Pressure }
import ./screen { Position }
import ./settings { Settings }
import ./stroke { Leg, Steps, Stroke }

// The pointer left one screen at from, and arrived on another at to.
pub data Crossing { from: Position, to: Position, direction: Direction }

pub data Trace {
  settings: Settings,
  now: Duration,
  place: Place,
  effort: Effort,
  crossings: List<Crossing> = [],

  // What has been pushed into the latest corner. A movement never returns to an earlier one.
  pressure: Pressure? = none,
}

// What a step in some direction would do.
type Effect = glide | stop | resist | press(HotCorner) | cross(Place)

// The next steps in some direction, which all have the same effect.
data Run { effect: Effect, steps: Steps }

const stopped = Run { effect: :stop, steps: max_length }

pub fn Trace.follow(edit self, stroke: Stroke, desk: Desk) {
  require desk.has(@place)
  claim if desk.allows(old @place) { desk.allows(@place) }

  @effort.expire(@now, @settings)
  var rest = stroke
  while rest.remaining() > 0 {
    x_run = @run(rest, :x, desk)
    y_run = @run(rest, :y, desk)
    leg = rest.next_leg(x_run.steps, y_run.steps)
    @apply(if leg.direction.axis == :x { x_run.effect } else { y_run.effect }, leg, desk)
    rest.advance(leg)
  }
}

fn Trace.run(self, stroke: Stroke, axis: Axis, desk: Desk) -> Run {
  if stroke.along(axis).remaining() == 0 { return stopped }
  direction = stroke.along(axis).direction
  drift = stroke.along(axis.other()).heading()
  if desk.screens[@place.screen].frame().room(@place.point, direction) > 0 {
    @run_on_screen(direction, drift, desk)
  } else {
    @run_at_edge(direction, drift, desk)
  }
}

fn Trace.run_on_screen(self, direction: Direction, drift: Direction?, desk: Desk) -> Run {
  screen = desk.screens[@place.screen]
  free = min(desk.room(@place, direction), screen.clearance(@place.point, direction))
  if free == 0 { return stopped }
  steps = min(free, horizon.steps_to_change(desk, @settings, @place, direction, drift))
  Run { effect: :glide, steps }
}

fn Trace.run_at_edge(self, direction: Direction, drift: Direction?, desk: Desk) -> Run {
  screen = desk.screens[@place.screen]
  if screen.hot_corner_at(@place.point, @settings) is some(corner) and corner.faces(direction) {
    return Run { effect: :press(HotCorner { screen: screen.id, corner }), steps: max_length }
  }

  landing = bridge.landing(desk, @settings, @place, direction, drift) else return stopped
  if not desk.allows(landing) or not bridge.is_open(desk, @place, landing, direction) {
    return stopped
  }

  owed = screen.resistance_at(@place.point, @settings) - @effort.spent(direction)
  if owed > 0 {
    Run { effect: :resist, steps: owed }
  } else {
    Run { effect: :cross(landing), steps: 1 }
  }
}

fn Trace.apply(edit self, effect: Effect, leg: Leg, desk: Desk) {
  match effect {
    :glide => {
      @place.point = @place.point.moved(leg.direction, leg.steps)
      @effort.forget(leg.direction.axis)
    }
    :stop => {}
    :resist => @effort.add(leg, @now)
    :press(hot) => {
      earlier = if @pressure is some(pressure) and pressure.on == hot {
        pressure.distance
      } else {
        0
      }

      @pressure = Pressure { on: hot, distance: earlier + leg.steps }
    }
    :cross(landing) => {
      from = desk.position_of(@place)
      @crossings.push(Crossing { from, to: desk.position_of(landing), direction: leg.direction })
      @place = landing
      @effort = Effort()
    }
  }
}

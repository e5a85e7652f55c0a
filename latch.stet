// Decides when a hot corner fires: once for a sustained push, and not again until it has been left.
import ./geometry { Corner, Length, Point, max_length }
import ./problem { ScreenId }
import ./screen { Screen }
import ./settings { Settings }

pub data HotCorner { screen: ScreenId, corner: Corner }

// The part of one movement that a corner's two edges stopped.
pub data Pressure { on: HotCorner, distance: Size }

pub data Push { on: HotCorner, distance: Length, started: Duration, latest: Duration }
  where started <= latest

// The pointer is in one corner at most, so one latch serves them all. A corner that has fired is
// quiet, and nothing fires until the pointer has left it.
pub type Latch = ready | pushing(Push) | fired(HotCorner)

// What matters to a corner about how the pointer came to rest, apart from where.
pub data Arrival {
  // It was placed where it already was, and its screen's pixels haven't changed.
  has_stayed_put: Bool = false,

  // The screen that has gone, and that it's waiting to go back to.
  awaited: ScreenId? = none,

  // The screen that has just returned, but that a confinement has kept it from going back to.
  abandoned: ScreenId? = none,
}

// Whether a point of a screen is within some distance of a corner.
pub fn HotCorner.holds(self, screen: Screen, point: Point, size: Size) -> Bool {
  screen.id == @screen and screen.corner_area(@corner, size).has(point)
}

// Whether a point of a screen is in the corner or its margin. The margin keeps a shaky hand from
// leaving the corner and coming back.
pub fn HotCorner.is_near(self, screen: Screen, point: Point, settings: Settings) -> Bool {
  @holds(screen, point, settings.corner_size + settings.corner_margin)
}

// Takes in that the pointer has come to rest at a point. This is the whole rule for leaving a
// corner, whether the pointer was moved or placed.
pub inline fn Latch.arrive(
  edit self,
  screen: Screen,
  point: Point,
  arrival: Arrival,
  settings: Settings,
) {
  is_kept = match self {
    :ready => true

    // Staying put ends no push, even if new settings have left the pointer outside its corner.
    :pushing(push) => arrival.has_stayed_put or push.on.holds(screen, point, settings.corner_size)

    // Waiting to go back to a corner isn't leaving it. Giving that up is, wherever the pointer
    // lands.
    :fired(hot) if arrival.awaited == hot.screen => true
    :fired(hot) if arrival.abandoned == hot.screen => false
    :fired(hot) => hot.is_near(screen, point, settings)
  }

  if not is_kept { self = :ready }
}

// A corner that has fired stays quiet.
pub fn Latch.without_push(self) -> Latch {
  if self is :pushing(_) { :ready } else { self }
}

// Takes in the pressure of a movement that has arrived at a point, and returns the corner that it
// fired, if any. Pressure on a corner that the pointer only passed through doesn't count.
pub fn Latch.press(
  edit self,
  screen: Screen,
  point: Point,
  pressure: Pressure?,
  now: Duration,
  settings: Settings,
) -> Corner? {
  pressed = try pressure
  if self is :fired(_) or not pressed.on.holds(screen, point, settings.corner_size) { return none }
  self = @after_pressing(pressed, now, settings)
  if self is :fired(hot) { hot.corner } else { none }
}

fn Latch.after_pressing(self, pressure: Pressure, now: Duration, settings: Settings) -> Latch {
  earlier = if self is :pushing(push)
      and push.on == pressure.on
      and settings.continues_push(push.latest, now) {
    push
  } else {
    Push { on: pressure.on, distance: 0, started: now, latest: now }
  }

  // corner_pressure may be raised during a push, so this keeps as much as any setting could ask
  // for.
  distance = min(earlier.distance + pressure.distance, max_length)
  if distance >= settings.corner_pressure and now - earlier.started >= settings.corner_hold {
    :fired(pressure.on)
  } else {
    :pushing(Push { ..earlier, distance, latest: now })
  }
}

// Whether some more pressure on a corner would make a push that's hard enough and long enough.
pub spec fn Latch.is_tripped_by(
  self,
  hot: HotCorner,
  pressed: Int,
  now: Duration,
  settings: Settings,
) -> Bool {
  if self is :pushing(push) and push.on == hot and 0s <= now - push.latest <= settings.max_pause {
    push.distance + pressed >= settings.corner_pressure
      and now - push.started >= settings.corner_hold
  } else {
    pressed >= settings.corner_pressure and settings.corner_hold <= 0s
  }
}

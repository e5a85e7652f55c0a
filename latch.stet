// Decides when a hot corner fires: once for a sustained push, and not again until it has been left.
import ./geometry { Corner, Length, Point, max_length }
import ./problem { ScreenId }
import ./screen { Screen }
import ./settings { Settings }

pub data HotCorner { screen: ScreenId, corner: Corner }

// The part of one movement that a corner's two edges stopped.
pub data Pressure { on: HotCorner, distance: Size }

pub data Push { on: HotCorner, distance: Length, started: Duration, latest: Duration }
  where started <= latest

// The pointer is in one corner at most, so one latch serves them all.
pub type Latch = ready | pushing(Push) | fired(HotCorner)

// Whether a point of a screen is within some distance of a corner.
pub fn HotCorner.holds(self, screen: Screen, point: Point, size: Size) -> Bool {
  screen.id == @screen and screen.corner_area(@corner, size).has(point)
}

// The corner that's quiet after firing, if one is.
pub fn Latch.quiet_corner(self) -> HotCorner? {
  if self is :fired(hot) { hot } else { none }
}

// A corner that has fired stays quiet.
pub fn Latch.without_push(self) -> Latch {
  if self is :pushing(_) { :ready } else { self }
}

// Takes in a movement that ended at a point, and returns the corner that it fired, if any. Pressure
// on a corner that the pointer only passed through doesn't count.
pub fn Latch.update(
  edit self,
  screen: Screen,
  point: Point,
  pressure: Pressure?,
  now: Duration,
  settings: Settings,
) -> Corner? {
  self = @after_arriving(screen, point, settings)
  pressed = try pressure
  if self is :fired(_) or not pressed.on.holds(screen, point, settings.corner_size) { return none }
  self = @after_pressing(pressed, now, settings)
  if self is :fired(hot) { hot.corner } else { none }
}

// Returns the latch once the pointer has come to rest at a point.
pub fn Latch.after_arriving(self, screen: Screen, point: Point, settings: Settings) -> Latch {
  is_kept = match self {
    :ready => true
    :pushing(push) => push.on.holds(screen, point, settings.corner_size)

    // The margin keeps a shaky hand from leaving the corner and coming back.
    :fired(hot) => hot.holds(screen, point, settings.corner_size + settings.corner_margin)
  }

  if is_kept { self } else { :ready }
}

fn Latch.after_pressing(self, pressure: Pressure, now: Duration, settings: Settings) -> Latch {
  earlier = if self is :pushing(push)
      and push.on == pressure.on
      and settings.continues_push(push.latest, now) {
    push
  } else {
    Push { on: pressure.on, distance: 0, started: now, latest: now }
  }

  // corner_pressure may be raised during a push, so this keeps as much as any setting could ask
  // for.
  distance = min(earlier.distance + pressure.distance, max_length)
  if distance >= settings.corner_pressure and now - earlier.started >= settings.corner_hold {
    :fired(pressure.on)
  } else {
    :pushing(Push { ..earlier, distance, latest: now })
  }
}

// Whether some more pressure on a corner would make a push that's hard enough and long enough.
pub spec fn Latch.is_tripped_by(
  self,
  hot: HotCorner,
  pressed: Int,
  now: Duration,
  settings: Settings,
) -> Bool {
  if self is :pushing(push) and push.on == hot and 0s <= now - push.latest <= settings.max_pause {
    push.distance + pressed >= settings.corner_pressure
      and now - push.started >= settings.corner_hold
  } else {
    pressed >= settings.corner_pressure and settings.corner_hold <= 0s
  }
}

// Remembers which way the pointer was last moved along each axis. A mouse that reports often sends
// a slow diagonal as movements that take turns, so no one of them says where the hand is heading.
import ./geometry { Axis, Direction }
import ./settings { Settings }

// A movement's part along one axis.
data Part { is_forward: Bool, time: Duration }

pub type Heading { x: Part? = none, y: Part? = none }

pub fn Heading.new() -> Heading { Heading {} }

pub fn Heading.after(self, dx: Int, dy: Int, now: Duration) -> Heading {
  Heading {
    x: if dx == 0 { @x } else { Part { is_forward: dx > 0, time: now } },
    y: if dy == 0 { @y } else { Part { is_forward: dy > 0, time: now } },
  }
}

// Where a movement at some time is heading along an axis, if anywhere.
pub fn Heading.along(self, axis: Axis, now: Duration, settings: Settings) -> Direction? {
  last = try if axis == :x { @x } else { @y }
  if settings.continues_push(last.time, now) { Direction.on(axis, last.is_forward) } else { none }
}

// The rest of this file is only for claims.
// When the last movement along a direction's axis came, if it went that way.
pub spec fn Heading.last_went(self, direction: Direction) -> Duration? {
  last = try if direction.axis == :x { @x } else { @y }
  if last.is_forward == direction.is_forward { last.time } else { none }
}

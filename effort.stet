// How far the user has pushed against resistant edges without getting through.
import ./geometry { Axis, Direction, Length, max_length }
import ./settings { Settings }
import ./stroke { Leg }

data Push { direction: Direction, distance: Length, latest: Duration }

// In a corner, the pointer can be pushing against two edges at once.
pub type Effort { x: Push? = none, y: Push? = none }

pub fn Effort.new() -> Effort { Effort {} }

pub fn Effort.spent(self, direction: Direction) -> Length {
  push = if direction.axis == :x { @x } else { @y }
  if push is some(found) and found.direction == direction { found.distance } else { 0 }
}

pub fn Effort.add(edit self, leg: Leg, now: Duration) {
  require @spent(leg.direction) + leg.steps <= max_length

  distance = @spent(leg.direction) + leg.steps
  @set(leg.direction.axis, Push { direction: leg.direction, distance, latest: now })
}

pub fn Effort.forget(edit self, axis: Axis) { @set(axis, none) }

// Forgets the pushes that have paused for too long.
pub fn Effort.expire(edit self, now: Duration, settings: Settings) {
  if @x is some(push) and not settings.continues_push(push.latest, now) { @x = none }
  if @y is some(push) and not settings.continues_push(push.latest, now) { @y = none }
}

fn Effort.set(edit self, axis: Axis, push: Push?) {
  if axis == :x { @x = push } else { @y = push }
}

// The rest of this file is only for claims. walk.stet uses it in place of expire, forget and add.
pub spec fn Effort.as_of(self, now: Duration, settings: Settings) -> Effort {
  Effort { x: unless_paused(@x, now, settings), y: unless_paused(@y, now, settings) }
}

spec fn unless_paused(push: Push?, now: Duration, settings: Settings) -> Push? {
  if push is some(found) and settings.continues_push(found.latest, now) { push } else { none }
}

pub spec fn Effort.without(self, axis: Axis) -> Effort {
  if axis == :x { Effort { ..self, x: none } } else { Effort { ..self, y: none } }
}

// No resistance is above max_length, so the clamp is only there to give every input a value.
pub spec fn Effort.after_pushing(self, direction: Direction, steps: Int, now: Duration) -> Effort {
  push = Push {
    direction,
    distance: max(0, min(@spent(direction) + steps, max_length)),
    latest: now,
  }

  if direction.axis == :x { Effort { ..self, x: push } } else { Effort { ..self, y: push } }
}

pub spec fn Effort.latest(self, axis: Axis) -> Duration? {
  if axis == :x { @x?.latest } else { @y?.latest }
}

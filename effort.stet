// How far the user has pushed against resistant edges without getting through.
import ./geometry { Direction, Length, Rect, max_length }
import ./settings { Settings }
import ./stroke { Leg }

data Push { distance: Length, latest: Duration }

// In a corner, the pointer can be pushing against two edges at once. On a screen that's no wider
// than edge_slack, even a push on the opposite edge doesn't end one.
pub type Effort { left: Push? = none, right: Push? = none, up: Push? = none, down: Push? = none }

pub fn Effort.new() -> Effort { Effort {} }

pub fn Effort.spent(self, edge: Direction) -> Length { @on(edge)?.distance else 0 }

pub fn Effort.add(edit self, leg: Leg, now: Duration) {
  require @spent(leg.direction) + leg.steps <= max_length

  @set(leg.direction, Push { distance: @spent(leg.direction) + leg.steps, latest: now })
}

pub fn Effort.forget(edit self, edge: Direction) { @set(edge, none) }

// Forgets the pushes that have paused for too long.
pub fn Effort.expire(edit self, now: Duration, settings: Settings) {
  if @left is some(push) and not settings.continues_push(push.latest, now) { @left = none }
  if @right is some(push) and not settings.continues_push(push.latest, now) { @right = none }
  if @up is some(push) and not settings.continues_push(push.latest, now) { @up = none }
  if @down is some(push) and not settings.continues_push(push.latest, now) { @down = none }
}

// Forgets the pushes on those edges of one frame that aren't edges of another.
pub fn Effort.keep_shared_edges(edit self, before: Rect, after: Rect) {
  if before.x.start != after.x.start { @left = none }
  if before.x.end != after.x.end { @right = none }
  if before.y.start != after.y.start { @up = none }
  if before.y.end != after.y.end { @down = none }
}

fn Effort.on(self, edge: Direction) -> Push? {
  match edge {
    :left => @left
    :right => @right
    :up => @up
    :down => @down
  }
}

fn Effort.set(edit self, edge: Direction, push: Push?) {
  match edge {
    :left => @left = push
    :right => @right = push
    :up => @up = push
    :down => @down = push
  }
}

// The rest of this file is only for claims. walk.stet uses it in place of expire, forget and add.
pub spec fn Effort.without_paused(self, now: Duration, settings: Settings) -> Effort {
  Effort {
    left: unless_paused(@left, now, settings),
    right: unless_paused(@right, now, settings),
    up: unless_paused(@up, now, settings),
    down: unless_paused(@down, now, settings),
  }
}

spec fn unless_paused(push: Push?, now: Duration, settings: Settings) -> Push? {
  if push is some(found) and settings.continues_push(found.latest, now) { push } else { none }
}

pub spec fn Effort.without(self, edge: Direction) -> Effort { @replacing(edge, none) }

// No resistance is above max_length, so the clamp is only there to give every input a value.
pub spec fn Effort.after_pushing(self, edge: Direction, steps: Int, now: Duration) -> Effort {
  @replacing(edge, Push { distance: max(0, min(@spent(edge) + steps, max_length)), latest: now })
}

spec fn Effort.replacing(self, edge: Direction, push: Push?) -> Effort {
  Effort {
    left: if edge == :left { push } else { @left },
    right: if edge == :right { push } else { @right },
    up: if edge == :up { push } else { @up },
    down: if edge == :down { push } else { @down },
  }
}

pub spec fn Effort.latest(self, edge: Direction) -> Duration? { @on(edge)?.latest }

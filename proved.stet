// Laws about several calls. This file is only here for its proofs, and users can't import it.
import ./latch { HotCorner }
import ./pointer { Micrometers, Pointer, Position, Region, Screen, Settings }

pub data Movement { dx: Micrometers, dy: Micrometers, now: Duration }

pub type Action =
  | move(Movement)
  | warp(Position)
  | confine(List<Region>)
  | release
  | arrange(List<Screen>)
  | configure(Settings)

// Once a corner has fired, nothing fires until the pointer has rested outside that corner's margin,
// whatever is done in between, and whatever the clock says.
pub fn fires_again_without_leaving(
  edit pointer: Pointer,
  first: Movement,
  later: [Action],
) -> Bool {
  claim not result

  outcome = pointer.move(first.dx, first.dy, first.now)
  corner = outcome.fired else return false
  hot = HotCorner { screen: outcome.position.screen, corner }
  for action in later {
    invariant pointer.has_fired(hot)

    has_fired = perform(edit pointer, action) catch _ { false }
    if not pointer.is_by(hot) { return false }
    if has_fired { return true }
  }

  false
}

// Returns whether a corner fired.
fn perform(edit pointer: Pointer, action: Action) -> Bool {
  match action {
    :move(movement) => return pointer.move(movement.dx, movement.dy, movement.now).fired is not none
    :warp(position) => pointer.warp(position)
    :confine(regions) => pointer.confine(regions)
    :release => pointer.release()
    :arrange(screens) => _ = pointer.arrange(screens)
    :configure(settings) => pointer.configure(settings)
  }

  false
}

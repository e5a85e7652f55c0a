// Laws about several calls. This file is only here for its proofs, and users can't import it.
import ./latch { HotCorner }
import ./pointer { Micrometers, Pointer, Position, Region, Screen, ScreenId, Settings }

pub data Movement { dx: Micrometers, dy: Micrometers, now: Duration }

pub type Action =
  | move(Movement)
  | warp(Position)
  | confine(List<Region>)
  | release
  | arrange(List<Screen>)
  | plug(Screen)
  | unplug(ScreenId)
  | configure(Settings)

// Once a corner has fired, nothing fires until the pointer has rested outside that corner's margin,
// whatever is done in between, and whatever the clock says.
pub fn fires_again_without_leaving(
  edit pointer: Pointer,
  first: Movement,
  later: [Action],
) -> Bool {
  claim not result

  outcome = pointer.move(first.dx, first.dy, first.now)
  corner = outcome.fired else return false
  hot = HotCorner { screen: outcome.position.screen, corner }
  for action in later {
    invariant pointer.has_fired(hot)

    has_fired = perform(edit pointer, action) catch _ { false }
    if not pointer.is_by(hot) { return false }
    if has_fired { return true }
  }

  false
}

// Unless the caller confines it anew or releases it, a confined pointer stays inside the regions
// that it was given, until none of them has a pixel left on any screen.
pub fn gets_out(edit pointer: Pointer, regions: List<Region>, later: [Action]) -> Bool {
  claim not result

  pointer.confine(regions) catch _ { return false }
  for action in later {
    invariant not pointer.confinement().is_empty()
    invariant every region in pointer.confinement() { regions.has(region) }

    if action is :confine(_) | :release { return false }
    before = copy pointer.confinement()
    _ = perform(edit pointer, action) catch _ { false }
    if not before.any(region => pointer.screens().any(each => each.cover(region) is not none)) {
      return false
    }

    if not regions.any(region => region.has(pointer.position())) { return true }
  }

  false
}

// Returns whether a corner fired.
fn perform(edit pointer: Pointer, action: Action) -> Bool {
  match action {
    :move(movement) => return pointer.move(movement.dx, movement.dy, movement.now).fired is not none
    :warp(position) => pointer.warp(position)
    :confine(regions) => pointer.confine(regions)
    :release => pointer.release()
    :arrange(screens) => _ = pointer.arrange(screens)
    :plug(added) => _ = pointer.plug(added)
    :unplug(id) => _ = pointer.unplug(id)
    :configure(settings) => pointer.configure(settings)
  }

  false
}

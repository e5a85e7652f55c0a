import ./geometry { Length, max_length }

// How the pointer feels. Every length is in micrometers.
pub data Settings {
  // The widest gap between two screens that's bridged.
  max_gap: Length = max_length,

  // How far sideways a bridge may carry the pointer where no screen is straight ahead. With 0, the
  // pointer always keeps its height, and stops at a ledge.
  max_shift: Length = max_length,

  // The movement that it takes to push through any edge to another screen.
  edge_resistance: Length = 0,

  // A push on an edge ends if the pointer backs off to more than this far from it.
  edge_slack: Length = 1_000,

  // An edge has a control's resistance wherever it's this close to the control.
  control_reach: Length = 3_000,

  // How far a hot corner extends along each of its edges.
  corner_size: Length = 3_000,

  // A corner fires once this much movement has been pushed into it, over at least corner_hold.
  corner_pressure: Length = 25_000,
  corner_hold: Duration = 200ms,

  // How far beyond a corner that has fired the pointer must go before it can fire again.
  corner_margin: Length = 5_000,

  // A push ends if it pauses for longer than this.
  max_pause: Duration = 150ms,
}

// Whether a time is no more than max_pause after a push's latest movement.
internal fn Settings.continues_push(self, latest: Duration, now: Duration) -> Bool {
  claim result == (0s <= now - latest <= @max_pause)

  latest <= now and now - latest <= @max_pause
}

import ./geometry { Length, max_length }

// How the pointer feels. Every length is in micrometers.
pub data Settings {
  // The widest gap between two screens that's bridged.
  max_gap: Length = max_length,

  // How far sideways a bridge may carry the pointer where no screen is straight ahead. With 0, the
  // pointer always keeps its height, and stops at a ledge.
  max_shift: Length = max_length,
}

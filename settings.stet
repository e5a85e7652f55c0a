import ./geometry { Length, max_length }

// How the pointer feels. Every length is in micrometers.
pub data Settings {
  // The widest gap between two screens that's bridged.
  max_gap: Length = max_length,
}

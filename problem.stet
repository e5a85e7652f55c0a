// Why a description or a request was refused. A refused call changes nothing.

// The caller chooses each screen's id.
pub type ScreenId = Int

pub type Problem =
  | bad_size(ScreenId)
  | no_screens
  | repeated_screen(ScreenId)
  | overlapping(ScreenId, ScreenId)
  | unknown_screen(ScreenId)
  | off_screen(ScreenId)
  | no_regions
  | outside_confinement
  | bad_rectangle(ScreenId)
  | overlapping_rectangles(ScreenId, ScreenId)
  | off_layout
  | negative_length(ScreenId)

Problem is Shown {
  fn text(self) -> Text {
    match self {
      :bad_size(id) =>
        "screen {id} needs pixels of at least a micrometer, within 2^31 micrometers of the origin"
      :no_screens => "the pointer needs at least one screen"
      :repeated_screen(id) => "screen {id} is named twice"
      :overlapping(first, second) => "screens {first} and {second} overlap"
      :unknown_screen(id) => "screen {id} isn't plugged in"
      :off_screen(id) => "no part of that is on screen {id}"
      :no_regions => "a confinement needs at least one region"
      :outside_confinement => "that pixel is outside the regions that confine the pointer"
      :bad_rectangle(id) =>
        "screen {id} needs a rectangle that isn't empty, within 2^31 units of the origin"
      :overlapping_rectangles(first, second) =>
        "the rectangles of screens {first} and {second} overlap"
      :off_layout => "no screen has a pixel at that place in the layout"
      :negative_length(id) => "monitor {id} has a negative size or bezel"
    }
  }
}

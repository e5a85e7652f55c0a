// Why a description or a request was refused. A refused call changes nothing.

// The caller chooses each screen's id.
pub type ScreenId = Int

pub type Problem = bad_size(ScreenId)

Problem is Shown {
  fn text(self) -> Text {
    match self {
      :bad_size(id) =>
        "screen {id} needs pixels of at least a micrometer, within 2^31 micrometers of the origin"
    }
  }
}

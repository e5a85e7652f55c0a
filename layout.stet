// The system's own layout, in which each screen has a rectangle. Its units needn't be the size of a
// screen's pixels, and say nothing of micrometers.
import ./geometry { Rect, Span, max_length }

pub data LayoutRect { left: Int, top: Int, width: Int, height: Int }

// Whether a screen may have the rectangle: it isn't empty, and is within 2^31 units of the origin.
internal spec fn LayoutRect.fits(self) -> Bool {
  (@width > 0 and -(1 << 31) <= @left and @left + @width <= 1 << 31)
    and (@height > 0 and -(1 << 31) <= @top and @top + @height <= 1 << 31)
}

// Returns none unless a screen may have the rectangle.
internal fn LayoutRect.checked(self) -> Rect? {
  claim (result is not none) == @fits()
  claim if result is some(area) { LayoutRect.of(area) == self }

  Rect { x: try checked_span(@left, @width), y: try checked_span(@top, @height) }
}

fn checked_span(start: Int, length: Int) -> Span? {
  if length <= 0 or not -max_length <= start <= max_length - length { return none }
  Span { start, end: start + length }
}

internal fn LayoutRect.of(area: Rect) -> LayoutRect {
  LayoutRect {
    left: area.x.start,
    top: area.y.start,
    width: area.x.end - area.x.start,
    height: area.y.end - area.y.start,
  }
}

// Whether two rectangles have no unit in common.
pub spec fn are_apart(a: LayoutRect, b: LayoutRect) -> Bool {
  min(a.left + a.width, b.left + b.width) <= max(a.left, b.left)
    or min(a.top + a.height, b.top + b.height) <= max(a.top, b.top)
}

// The system's own layout, in which each screen has a rectangle. Its units needn't be the size of a
// screen's pixels, and say nothing of micrometers.
import ./geometry { Coordinate, Length, Rect, Span, max_length }

pub data LayoutPoint { x: Int, y: Int }

pub data LayoutRect { left: Int, top: Int, width: Int, height: Int }

pub fn LayoutRect.has(self, point: LayoutPoint) -> Bool {
  0 <= i128(point.x) - @left < @width and 0 <= i128(point.y) - @top < @height
}

// Whether a screen may have the rectangle: it isn't empty, and is within 2^31 units of the origin.
internal spec fn LayoutRect.fits(self) -> Bool {
  (@width > 0 and -(1 << 31) <= @left and @left + @width <= 1 << 31)
    and (@height > 0 and -(1 << 31) <= @top and @top + @height <= 1 << 31)
}

// Returns none unless a screen may have the rectangle.
internal fn LayoutRect.checked(self) -> Rect? {
  claim (result is not none) == @fits()
  claim if result is some(area) { LayoutRect.of(area) == self }

  Rect { x: try checked_span(@left, @width), y: try checked_span(@top, @height) }
}

fn checked_span(start: Int, length: Int) -> Span? {
  if length <= 0 or not -max_length <= start <= max_length - length { return none }
  Span { start, end: start + length }
}

internal fn LayoutRect.of(area: Rect) -> LayoutRect {
  LayoutRect {
    left: area.x.start,
    top: area.y.start,
    width: area.x.end - area.x.start,
    height: area.y.end - area.y.start,
  }
}

// Whether two rectangles have no unit in common.
pub spec fn are_apart(a: LayoutRect, b: LayoutRect) -> Bool {
  min(a.left + a.width, b.left + b.width) <= max(a.left, b.left)
    or min(a.top + a.height, b.top + b.height) <= max(a.top, b.top)
}

// Converts between units and pixels, along one axis of one screen. Either may be the larger.
pub data Scale { units: Span, pixels: Length } where pixels >= 1

fn Scale.length(self) -> Int { @units.end - @units.start }

// Returns the unit that holds a pixel's middle.
pub fn Scale.unit_of(self, pixel: Length) -> Coordinate {
  require pixel < @pixels
  claim @units.has(result)
  claim holds_middle(result - @units.start, @units.end - @units.start, pixel, @pixels)

  @units.start + Int(i128(2 * pixel + 1) * @length() / (2 * @pixels))
}

// Returns the pixel that holds a unit's middle.
pub fn Scale.pixel_of(self, unit: Int) -> Length {
  require @units.has(unit)
  claim result < @pixels
  claim holds_middle(result, @pixels, unit - @units.start, @units.end - @units.start)

  Int(i128(2 * (unit - @units.start) + 1) * @pixels / (2 * @length()))
}

// Returns the pixels whose units are in a run, if there are any. The run may reach past the screen.
pub fn Scale.pixels_in(self, first: Int, count: Int) -> Span? {
  claim if result is some(span) { 0 <= span.start and span.end <= @pixels }
  claim every pixel in 0..@pixels {
    (result is some(span) and span.has(pixel)) == (first <= @unit_of(pixel) < first + count)
  }

  start = @count_before(first)
  end = @count_before(i128(first) + count)
  if start < end { Span { start, end } } else { none }
}

// Returns how many pixels have a unit that's before this one.
fn Scale.count_before(self, unit: i128) -> Length {
  claim result <= @pixels
  claim every pixel in 0..@pixels { (pixel < result) == (@unit_of(pixel) < unit) }

  if unit <= @units.start { return 0 }
  if unit >= @units.end { return @pixels }
  Int((2 * (unit - @units.start) * @pixels + @length() - 1) / (2 * @length()))
}

// A length is cut evenly into cells, and again into parts. Whether one of the cells holds the
// middle of one of the parts. A middle on a border belongs to the later cell.
pub spec fn holds_middle(cell: Int, cells: Int, part: Int, parts: Int) -> Bool {
  2 * cell * parts <= (2 * part + 1) * cells < 2 * (cell + 1) * parts
}

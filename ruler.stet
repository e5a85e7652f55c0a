// Converts between micrometers on the desk and pixels, along one axis of one screen.
import ./geometry { Coordinate, Length, Span, max_length }

// A pixel is at least a micrometer wide, or some pixels could never be reached.
pub data Ruler { span: Span, pixels: Length }
  where 1 <= pixels <= span.end - span.start <= max_length

// Whether the numbers describe a real row of pixels, within 2^31 micrometers of the origin.
pub spec fn fits(start: Int, length: Int, pixels: Int) -> Bool {
  1 <= pixels <= length <= 1 << 31 and -(1 << 31) <= start and start + length <= 1 << 31
}

// Returns none unless the numbers describe a real row of pixels on the desk.
pub fn Ruler.checked(start: Int, length: Int, pixels: Int) -> Ruler? {
  if not 1 <= pixels <= length <= max_length { return none }
  if not -max_length <= start <= max_length - length { return none }
  Ruler { span: Span { start, end: start + length }, pixels }
}

pub fn Ruler.length(self) -> Length { @span.end - @span.start }

// Returns the pixel that covers a place on the desk.
pub fn Ruler.pixel_at(self, at: Coordinate) -> Length {
  require @span.has(at)
  claim result < @pixels

  // The pixels share out the length equally.
  spec length = @span.end - @span.start
  claim result * length <= (at - @span.start) * @pixels < (result + 1) * length

  (at - @span.start) * @pixels / @length()
}

// Returns where a pixel begins. The one after the last begins at the screen's far edge.
pub fn Ruler.start_of(self, pixel: Coordinate) -> Int {
  claim every at: Coordinate {
    if @span.has(at) { (at < result) == (@pixel_at(at) < pixel) }
  }

  @span.start + (pixel * @length()).ceil_div(@pixels)
}

// Returns the part of a run of pixels that's on the screen, if any is.
pub fn Ruler.clip(self, first: Int, count: Int) -> Span? {
  start = max(first, 0)
  end = min(i128(first) + count, @pixels)
  if start < end { Span { start, end: Int(end) } } else { none }
}

// Returns the part of the desk that some pixels cover.
pub fn Ruler.cover(self, pixels: Span) -> Span {
  require 0 <= pixels.start and pixels.end <= @pixels

  Span { start: @start_of(pixels.start), end: @start_of(pixels.end) }
}

// Returns the whole pixels that come within some distance of one end. There's at least one, and
// otherwise they stop at the middle, so that the two ends stay apart.
pub fn Ruler.end_zone(self, is_far_end: Bool, size: Size) -> Span {
  claim every at: Coordinate {
    if @span.has(at) {
      result.has(at) == @is_near_end(@pixel_at(at), is_far_end, size)
    }
  }

  count = (min(size, @length()) * @pixels).ceil_div(@length()).clamp(1, max(@pixels / 2, 1))
  start = if is_far_end { @pixels - count } else { 0 }
  @cover(Span { start, end: start + count })
}

// Whether a pixel is the outermost at one end, or is in that half and has less than some length of
// pixels outside it.
pub spec fn Ruler.is_near_end(self, pixel: Int, is_far_end: Bool, size: Int) -> Bool {
  outside = if is_far_end { @pixels - 1 - pixel } else { pixel }
  outside == 0 or (outside < @pixels / 2 and outside * (@span.end - @span.start) < size * @pixels)
}

// However the pixels fall, rounding never makes a corner or its margin smaller than was asked for,
// short of the middle of the screen.
pub proof fn near_end_covers_its_size(ruler: Ruler, at: Coordinate, size: Size) {
  require ruler.span.has(at)

  spec pixel = ruler.pixel_at(at)
  claim if at - ruler.span.start < size and pixel < ruler.pixels / 2 {
    ruler.is_near_end(pixel, is_far_end: false, size: size)
  }

  claim if ruler.span.end - at <= size and ruler.pixels - pixel <= ruler.pixels / 2 {
    ruler.is_near_end(pixel, is_far_end: true, size: size)
  }
}

pub fn Ruler.middle_of(self, pixel: Length) -> Coordinate {
  require pixel < @pixels
  claim @span.has(result) and @pixel_at(result) == pixel

  start = @start_of(pixel)
  start + (@start_of(pixel + 1) - start) / 2
}

// Returns the place that's the same fraction of the way along another ruler. If the two have the
// same pixels, rounding mustn't tip it onto another one.
pub fn Ruler.carry(self, at: Coordinate, to: Ruler) -> Coordinate {
  require @span.has(at)
  claim to.span.has(result)
  claim if to == self { result == at }
  claim if to.pixels == @pixels { to.pixel_at(result) == @pixel_at(at) }

  scaled = to.span.start + (at - @span.start) * to.length() / @length()
  if to.pixels != @pixels { return scaled }
  pixel = @pixel_at(at)
  to.cover(Span { start: pixel, end: pixel + 1 }).nearest(scaled)
}

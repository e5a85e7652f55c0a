// Points and rectangles. The same types hold micrometers on the desk and pixels on a screen, and in
// both x grows to the right and y grows downward.

// A little over 2 km in micrometers. Any 32-bit number is within it, and the product of two such
// lengths fits in an Int.
pub const max_length = 1 << 31

pub type Coordinate = Int where -max_length <= it <= max_length
pub type Length = Int where 0 <= it <= max_length

pub type Axis = x | y

pub table Direction | axis: Axis | is_forward: Bool {
  left              | :x         | false
  right             | :x         | true
  up                | :y         | false
  down              | :y         | true
}

pub data Point { x: Coordinate, y: Coordinate }

// Includes start, and leaves out end. It's never empty.
pub data Span { start: Coordinate, end: Coordinate } where start < end

pub data Rect { x: Span, y: Span }

pub fn Span.has(self, at: Int) -> Bool { @start <= at < @end }

pub fn Span.overlaps(self, other: Span) -> Bool { @start < other.end and other.start < @end }

pub fn Rect.has(self, point: Point) -> Bool { @x.has(point.x) and @y.has(point.y) }

pub fn Rect.overlaps(self, other: Rect) -> Bool { @x.overlaps(other.x) and @y.overlaps(other.y) }

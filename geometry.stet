// Points and rectangles. The same types hold micrometers on the desk, pixels on a screen and units
// of the layout, and in each x grows to the right and y grows downward.

// A little over 2 km in micrometers. Any 32-bit number is within it, and the product of two such
// lengths fits in an Int.
pub const max_length = 1 << 31

pub type Coordinate = Int where -max_length <= it <= max_length
pub type Length = Int where 0 <= it <= max_length

pub type Axis = x | y

pub table Direction | axis: Axis | is_forward: Bool {
  left              | :x         | false
  right             | :x         | true
  up                | :y         | false
  down              | :y         | true
}

pub table Corner | x: Direction | y: Direction {
  top_left       | :left        | :up
  top_right      | :right       | :up
  bottom_left    | :left        | :down
  bottom_right   | :right       | :down
}

pub data Point { x: Coordinate, y: Coordinate }

// Includes start, and leaves out end. It's never empty.
pub data Span { start: Coordinate, end: Coordinate } where start < end

pub data Rect { x: Span, y: Span }

pub fn Axis.other(self) -> Axis {
  if self == :x { :y } else { :x }
}

pub fn Direction.on(axis: Axis, is_forward: Bool) -> Direction {
  match axis {
    :x => if is_forward { :right } else { :left }
    :y => if is_forward { :down } else { :up }
  }
}

pub fn Direction.opposite(self) -> Direction { Direction.on(@axis, not @is_forward) }

pub fn Direction.sign(self) -> Int {
  if @is_forward { 1 } else { -1 }
}

pub fn Corner.faces(self, direction: Direction) -> Bool { direction == @x or direction == @y }

pub fn Point.along(self, axis: Axis) -> Coordinate {
  if axis == :x { @x } else { @y }
}

pub fn Point.moved_to(self, axis: Axis, at: Coordinate) -> Point {
  if axis == :x { Point { x: at, y: @y } } else { Point { x: @x, y: at } }
}

pub fn Point.moved(self, direction: Direction, steps: Length) -> Point {
  require -max_length <= @along(direction.axis) + direction.sign() * steps <= max_length

  @moved_to(direction.axis, @along(direction.axis) + direction.sign() * steps)
}

pub fn Point.distance_squared(self, other: Point) -> i128 {
  claim result >= 0 and (result == 0) == (self == other)

  dx = i128(@x - other.x)
  dy = i128(@y - other.y)
  dx * dx + dy * dy
}

pub fn Span.has(self, at: Int) -> Bool { @start <= at < @end }

pub fn Span.overlaps(self, other: Span) -> Bool { @start < other.end and other.start < @end }

pub fn Span.nearest(self, at: Int) -> Coordinate { at.clamp(@start, @end - 1) }

pub fn Rect.along(self, axis: Axis) -> Span {
  if axis == :x { @x } else { @y }
}

pub fn Rect.has(self, point: Point) -> Bool { @x.has(point.x) and @y.has(point.y) }

pub fn Rect.overlaps(self, other: Rect) -> Bool { @x.overlaps(other.x) and @y.overlaps(other.y) }

pub spec fn Rect.encloses(self, other: Rect) -> Bool {
  @x.start <= other.x.start
    and other.x.end <= @x.end
    and @y.start <= other.y.start
    and other.y.end <= @y.end
}

pub fn Rect.nearest(self, point: Point) -> Point {
  Point { x: @x.nearest(point.x), y: @y.nearest(point.y) }
}

pub proof fn none_is_nearer(rect: Rect, point: Point) {
  claim every other: Point {
    if rect.has(other) {
      rect.nearest(point).distance_squared(point) <= other.distance_squared(point)
    }
  } by {
    square_grows(rect.nearest(point).x - point.x, other.x - point.x)
    square_grows(rect.nearest(point).y - point.y, other.y - point.y)
  }
}

proof fn square_grows(a: Int, b: Int) {
  claim if 0 <= a <= b or b <= a <= 0 { a * a <= b * b }
}

// Whether a point is within a margin of the rectangle on both axes.
pub fn Rect.is_near(self, point: Point, margin: Length) -> Bool {
  nearest = @nearest(point)
  (nearest.x - point.x).abs() <= margin and (nearest.y - point.y).abs() <= margin
}

// Returns how far a point can go in a direction and still be inside.
pub fn Rect.room(self, point: Point, direction: Direction) -> Int {
  span = @along(direction.axis)
  at = point.along(direction.axis)
  if direction.is_forward { span.end - 1 - at } else { at - span.start }
}

// Returns the width of the gap to another rectangle. It's negative unless all of that one lies
// further on in the direction.
pub fn Rect.gap_to(self, other: Rect, direction: Direction) -> Int {
  mine = @along(direction.axis)
  theirs = other.along(direction.axis)
  if direction.is_forward { theirs.start - mine.end } else { mine.start - theirs.end }
}

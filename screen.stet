// One monitor: its pixels, and where its picture is on the desk.
import ./geometry { Axis, Corner, Direction, Length, Point, Rect, Span, max_length }
import ./layout { LayoutPoint, LayoutRect, Scale }
import ./problem { Problem, ScreenId }
import ./ruler { Ruler }
import ./settings { Settings }

// A pixel of a screen, counted from its top left.
pub data Position { screen: ScreenId, x: Int, y: Int }

// A rectangle of a screen's pixels. It may hang off the screen, as a window can.
pub data Region { screen: ScreenId, left: Int, top: Int, width: Int, height: Int }

pub fn Region.has(self, position: Position) -> Bool {
  position.screen == @screen
    and 0 <= i128(position.x) - @left < @width
    and 0 <= i128(position.y) - @top < @height
}

// Whether any of a region's pixels are on a screen.
pub spec fn shows(region: Region, screen: Screen) -> Bool {
  region.screen == screen.id
    and meets(region.left, region.width, screen.columns())
    and meets(region.top, region.height, screen.rows())
}

// Whether a run of pixels includes any of those that a screen has on its axis.
spec fn meets(first: Int, count: Int, pixels: Int) -> Bool {
  count > 0 and first < pixels and first + count > 0
}

// Stops movement along an axis, both ways, just before the pixel that's numbered at. Its span is
// the pixels that it covers on the other axis.
pub data Barrier { axis: Axis, at: Length, span: Span }

// Its area is on the desk, in micrometers.
pub data Control { area: Rect, resistance: Length }

pub type Screen {
  pub readonly id: ScreenId,
  x: Ruler,
  y: Ruler,
  internal readonly layout_area: Rect? = none,
  internal readonly barriers: List<Barrier> = [],
  internal readonly controls: List<Control> = [],
  internal readonly hot_corners: List<Corner> = [],
}
  // A call that's refused changes nothing.
  claim every pub method {
    if fails { identical(self, old self) }
  }

// The last four numbers are in micrometers, and measure the lit picture, without its bezel.
pub fn Screen.new(
  id: ScreenId,
  columns: Int,
  rows: Int,
  left: Int,
  top: Int,
  width: Int,
  height: Int,
) -> Screen fails Problem {
  claim succeeds == (ruler.fits(left, width, columns) and ruler.fits(top, height, rows))
  claim if succeeds {
    result.id == id
      and (result.columns() == columns and result.rows() == rows)
      and (result.frame().x.start == left and result.frame().x.end == left + width)
      and (result.frame().y.start == top and result.frame().y.end == top + height)
      and (result.barriers.is_empty() and result.controls.is_empty())
      and (result.hot_corners.is_empty() and result.rectangle() is none)
  }

  x = Ruler.checked(left, width, columns) else fail :bad_size(id)
  y = Ruler.checked(top, height, rows) else fail :bad_size(id)
  Screen { id, x, y }
}

// Says where the screen is in the system's layout. This changes no movement.
pub fn Screen.set_rectangle(edit self, rectangle: LayoutRect) fails Problem {
  claim succeeds == rectangle.fits()
  claim identical(self, Screen { ..old self, layout_area: @layout_area })
  claim if succeeds { @rectangle() == rectangle }

  area = rectangle.checked() else fail :bad_rectangle(@id)
  @layout_area = area
}

// Adds a barrier along the left of column x. With x equal to columns(), it's on the right edge.
pub fn Screen.add_vertical_barrier(edit self, x: Int, top: Int, height: Int) fails Problem {
  claim succeeds == (0 <= x <= @columns() and meets(top, height, @rows()))
  claim identical(self, Screen { ..old self, barriers: @barriers })
  claim if succeeds { @has_added(old @barriers, :x, x, top, height) }

  @add_barrier(:x, x, top, height)
}

// Adds a barrier along the top of row y. With y equal to rows(), it's on the bottom edge.
pub fn Screen.add_horizontal_barrier(edit self, y: Int, left: Int, width: Int) fails Problem {
  claim succeeds == (0 <= y <= @rows() and meets(left, width, @columns()))
  claim identical(self, Screen { ..old self, barriers: @barriers })
  claim if succeeds { @has_added(old @barriers, :y, y, left, width) }

  @add_barrier(:y, y, left, width)
}

// A barrier that misses the screen is refused, since its owner would be counting on it.
fn Screen.add_barrier(edit self, axis: Axis, at: Int, first: Int, count: Int) {
  if not 0 <= at <= @ruler(axis).pixels { fail Problem.off_screen(@id) }
  span = @ruler(axis.other()).clip(first, count) else fail Problem.off_screen(@id)
  @barriers.push(Barrier { axis, at, span })
}

// The screen has its earlier barriers, and one more that covers just the pixels that were asked
// for.
spec fn Screen.has_added(
  self,
  earlier: [Barrier],
  axis: Axis,
  at: Int,
  first: Int,
  count: Int,
) -> Bool {
  added = @barriers.last() else return false
  @barriers == earlier + [added]
    and added.axis == axis
    and added.at == at
    and every pixel in 0..@ruler(axis.other()).pixels {
      added.span.has(pixel) == (first <= pixel < first + count)
    }
}

// Marks pixels that the user aims at, such as a scroll bar. Leaving the screen near them takes a
// push of resistance micrometers.
pub fn Screen.add_control(
  edit self,
  left: Int,
  top: Int,
  width: Int,
  height: Int,
  resistance: Length = 20_000,
) fails Problem {
  claim succeeds == (meets(left, width, @columns()) and meets(top, height, @rows()))
  claim identical(self, Screen { ..old self, controls: @controls })
  claim if @cover(Region { screen: @id, left, top, width, height }) is some(covered) {
    @controls == old @controls + [Control { area: covered, resistance }]
  }

  area = @cover(Region { screen: @id, left, top, width, height }) else fail :off_screen(@id)
  @controls.push(Control { area, resistance })
}

// Makes a corner fire when it's pushed against. It holds the pointer even beside another screen,
// but lets it through to one that lies only diagonally.
pub fn Screen.add_hot_corner(edit self, corner: Corner) {
  claim identical(self, Screen { ..old self, hot_corners: @hot_corners })
  claim @hot_corners
    == old @hot_corners + if (old @hot_corners).has(corner) { [] } else { [corner] }

  _ = @hot_corners.push_unique(corner)
}

pub fn Screen.columns(self) -> Int { @x.pixels }

pub fn Screen.rows(self) -> Int { @y.pixels }

// The picture's place on the desk and its size, in micrometers.
pub fn Screen.left(self) -> Int { @x.span.start }

pub fn Screen.top(self) -> Int { @y.span.start }

pub fn Screen.width(self) -> Int { @x.length() }

pub fn Screen.height(self) -> Int { @y.length() }

pub fn Screen.rectangle(self) -> LayoutRect? { LayoutRect.of(try @layout_area) }

pub fn Screen.has(self, position: Position) -> Bool {
  position.screen == @id and 0 <= position.x < @columns() and 0 <= position.y < @rows()
}

internal fn Screen.ruler(self, axis: Axis) -> Ruler {
  if axis == :x { @x } else { @y }
}

// The part of the desk that the picture covers.
internal fn Screen.frame(self) -> Rect { Rect { x: @x.span, y: @y.span } }

// Whether another screen is this one, with each pixel where it was.
internal fn Screen.has_same_pixels(self, other: Screen) -> Bool {
  @id == other.id and @x == other.x and @y == other.y
}

internal fn Screen.position_at(self, point: Point) -> Position {
  require @frame().has(point)
  claim @has(result)

  Position { screen: @id, x: @x.pixel_at(point.x), y: @y.pixel_at(point.y) }
}

internal fn Screen.middle_of(self, position: Position) -> Point {
  require @has(position)
  claim @frame().has(result) and @position_at(result) == position

  Point { x: @x.middle_of(position.x), y: @y.middle_of(position.y) }
}

// Returns the unit of the layout that holds a pixel's middle.
internal fn Screen.point_of(self, position: Position) -> LayoutPoint? {
  claim (result is not none) == (@has(position) and @rectangle() is not none)
  claim if result is some(point) { @is_point_of(position, point) }

  if not @has(position) { return none }
  area = try @layout_area
  LayoutPoint { x: @scale(area, :x).unit_of(position.x), y: @scale(area, :y).unit_of(position.y) }
}

// Returns the pixel that holds the middle of a unit of the layout.
internal fn Screen.pixel_for(self, point: LayoutPoint) -> Position? {
  claim (result is not none) == (@rectangle() is some(rectangle) and rectangle.has(point))
  claim if result is some(position) { @is_pixel_of(point, position) }

  area = try @layout_area
  if not (area.x.has(point.x) and area.y.has(point.y)) { return none }
  Position {
    screen: @id,
    x: @scale(area, :x).pixel_of(point.x),
    y: @scale(area, :y).pixel_of(point.y),
  }
}

// Returns the pixels whose points are inside a rectangle of the layout, if there are any.
internal fn Screen.region_for(self, rectangle: LayoutRect) -> Region? {
  claim (result is not none) == @has_pixel_in(rectangle)
  claim if result is some(region) { shows(region, self) }
  claim every position: Position {
    (result is some(region) and region.has(position)) == @has_point_in(position, rectangle)
  }

  area = try @layout_area
  x = try @scale(area, :x).pixels_in(rectangle.left, rectangle.width)
  y = try @scale(area, :y).pixels_in(rectangle.top, rectangle.height)
  prove @has_point_in(Position { screen: @id, x: x.start, y: y.start }, rectangle)
  Region {
    screen: @id,
    left: x.start,
    top: y.start,
    width: x.end - x.start,
    height: y.end - y.start,
  }
}

internal spec fn Screen.has_pixel_in(self, rectangle: LayoutRect) -> Bool {
  any position: Position { @has_point_in(position, rectangle) }
}

internal spec fn Screen.has_point_in(self, position: Position, rectangle: LayoutRect) -> Bool {
  @point_of(position) is some(point) and rectangle.has(point)
}

fn Screen.scale(self, area: Rect, axis: Axis) -> Scale {
  Scale { units: area.along(axis), pixels: @ruler(axis).pixels }
}

// This and is_pixel_of are what claims mean by the two conversions, so they don't use a Scale.
internal spec fn Screen.is_point_of(self, position: Position, point: LayoutPoint) -> Bool {
  @has(position)
    and @rectangle() is some(rectangle)
    and rectangle.has(point)
    and layout.holds_middle(point.x - rectangle.left, rectangle.width, position.x, @columns())
    and layout.holds_middle(point.y - rectangle.top, rectangle.height, position.y, @rows())
}

internal spec fn Screen.is_pixel_of(self, point: LayoutPoint, position: Position) -> Bool {
  @has(position)
    and @rectangle() is some(rectangle)
    and rectangle.has(point)
    and layout.holds_middle(position.x, @columns(), point.x - rectangle.left, rectangle.width)
    and layout.holds_middle(position.y, @rows(), point.y - rectangle.top, rectangle.height)
}

// Returns where a point goes if this screen is described anew. It stays on its pixel if it can, and
// otherwise keeps its fraction of the way across and down.
internal fn Screen.carry(self, point: Point, to: Screen) -> Point {
  require @frame().has(point)

  Point { x: @x.carry(point.x, to.x), y: @y.carry(point.y, to.y) }
}

// Returns the part of the desk where a region shows on this screen, if it does.
internal fn Screen.cover(self, region: Region) -> Rect? {
  claim (result is not none) == shows(region, self)
  claim if result is some(area) { @frame().encloses(area) }
  claim every point: Point {
    if @frame().has(point) {
      (result is some(area) and area.has(point)) == region.has(@position_at(point))
    }
  }

  if region.screen != @id { return none }
  x = try @x.clip(region.left, region.width)
  y = try @y.clip(region.top, region.height)
  Rect { x: @x.cover(x), y: @y.cover(y) }
}

// Returns how far a point can go in a direction without passing a barrier.
internal fn Screen.clearance(self, point: Point, direction: Direction) -> Length {
  require @frame().has(point)
  claim @is_clear_for(point, direction, result)
  claim result == max_length or not @is_clear_for(point, direction, result + 1)

  axis = direction.axis
  lane = @ruler(axis.other()).pixel_at(point.along(axis.other()))
  at = point.along(axis)
  var nearest = max_length
  for barrier in @barriers {
    if barrier.axis != axis or not barrier.span.has(lane) { continue }
    line = @ruler(axis).start_of(barrier.at)
    distance = if direction.is_forward { line - 1 - at } else { at - line }
    if 0 <= distance < nearest { nearest = distance }
  }

  nearest
}

// Whether some steps from a point would pass no barrier.
internal spec fn Screen.is_clear_for(self, point: Point, direction: Direction, steps: Int) -> Bool {
  every barrier in @barriers { @is_short_of(barrier, point, direction, steps) }
}

// Whether some steps from a point would leave it on the same side of a barrier, or miss the
// barrier.
spec fn Screen.is_short_of(
  self,
  barrier: Barrier,
  point: Point,
  direction: Direction,
  steps: Int,
) -> Bool {
  axis = direction.axis
  at = point.along(axis)
  line = @ruler(axis).start_of(barrier.at)
  not @frame().has(point)
    or barrier.axis != axis
    or not barrier.span.has(@ruler(axis.other()).pixel_at(point.along(axis.other())))
    or if direction.is_forward {
      line <= at or at + steps < line
    } else {
      at < line or line <= at - steps
    }
}

// Returns the push that it takes to leave the screen from a point on its edge.
internal fn Screen.resistance_at(self, point: Point, settings: Settings) -> Length {
  claim result >= settings.edge_resistance and every control in @controls {
    if is_within_reach(control, point, settings) { result >= control.resistance }
  }

  claim result == settings.edge_resistance or any control in @controls {
    is_within_reach(control, point, settings) and result == control.resistance
  }

  var strongest = settings.edge_resistance
  for control in @controls {
    if control.area.is_near(point, settings.control_reach) {
      strongest = max(strongest, control.resistance)
    }
  }

  strongest
}

spec fn is_within_reach(control: Control, point: Point, settings: Settings) -> Bool {
  reach = settings.control_reach
  control.area.x.start - reach <= point.x < control.area.x.end + reach
    and control.area.y.start - reach <= point.y < control.area.y.end + reach
}

// Whether a pixel is within some micrometers of both of a corner's edges. This is what claims mean
// by a corner, so it shares nothing with corner_area.
internal spec fn Screen.is_in_corner(self, position: Position, corner: Corner, size: Int) -> Bool {
  @has(position)
    and @x.is_near_end(position.x, is_far_end: corner is :top_right | :bottom_right, size: size)
    and @y.is_near_end(position.y, is_far_end: corner is :bottom_left | :bottom_right, size: size)
}

internal fn Screen.corner_area(self, corner: Corner, size: Size) -> Rect {
  claim every point: Point {
    if @frame().has(point) {
      result.has(point) == @is_in_corner(@position_at(point), corner, size)
    }
  }

  Rect { x: @x.end_zone(corner.x.is_forward, size), y: @y.end_zone(corner.y.is_forward, size) }
}

internal fn Screen.hot_corner_at(self, point: Point, settings: Settings) -> Corner? {
  require @frame().has(point)
  spec position = @position_at(point)
  claim result
    == @hot_corners.first_where(corner => @is_in_corner(position, corner, settings.corner_size))

  @hot_corners.first_where(corner => @corner_area(corner, settings.corner_size).has(point))
}

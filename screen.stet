// One monitor: its pixels, and where its picture is on the desk.
import ./geometry { Point, Rect }
import ./problem { Problem, ScreenId }
import ./ruler { Ruler }

// A pixel of a screen, counted from its top left.
pub data Position { screen: ScreenId, x: Int, y: Int }

pub type Screen { pub readonly id: ScreenId, x: Ruler, y: Ruler }

// The last four numbers are in micrometers, and measure the lit picture, without its bezel.
pub fn Screen.new(
  id: ScreenId,
  columns: Int,
  rows: Int,
  left: Int,
  top: Int,
  width: Int,
  height: Int,
) -> Screen fails Problem {
  x = Ruler.checked(left, width, columns) else fail :bad_size(id)
  y = Ruler.checked(top, height, rows) else fail :bad_size(id)
  Screen { id, x, y }
}

pub fn Screen.columns(self) -> Int { @x.pixels }

pub fn Screen.rows(self) -> Int { @y.pixels }

pub fn Screen.has(self, position: Position) -> Bool {
  position.screen == @id and 0 <= position.x < @columns() and 0 <= position.y < @rows()
}

// The part of the desk that the picture covers.
internal fn Screen.frame(self) -> Rect { Rect { x: @x.span, y: @y.span } }

internal fn Screen.position_at(self, point: Point) -> Position {
  require @frame().has(point)
  claim @has(result)

  Position { screen: @id, x: @x.pixel_at(point.x), y: @y.pixel_at(point.y) }
}

internal fn Screen.middle_of(self, position: Position) -> Point {
  require @has(position)
  claim @frame().has(result) and @position_at(result) == position

  Point { x: @x.middle_of(position.x), y: @y.middle_of(position.y) }
}

// Keeps the pointer's place on a screen that has gone, until that screen comes back.
import ./desk { Desk, Place }
import ./geometry { Point }
import ./screen { Screen }

// The screen is as it was when it went, since it may come back elsewhere or with other pixels.
pub data Bookmark { screen: Screen, point: Point } where screen.frame().has(point)

// Returns the same place on a desk, if that has a screen with the same id.
pub fn Bookmark.place_on(self, desk: Desk) -> Place? {
  index = try desk.screens.find_where(each => each.id == @screen.id)
  Place { screen: index, point: @screen.carry(@point, desk.screens[index]) }
}

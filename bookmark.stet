// Keeps the pointer's place on a screen that has gone, until that screen comes back.
import ./desk { Desk, Place, fits_confinement }
import ./geometry { Point }
import ./screen { Screen }

// The screen is as it was when it went, since it may come back elsewhere or with other pixels.
pub data Bookmark { screen: Screen, point: Point } where screen.frame().has(point)

// Returns the same place on a desk, if that has a screen with the same id.
pub fn Bookmark.place_on(self, desk: Desk) -> Place? {
  claim (result is not none) == desk.has_screen(@screen.id)
  claim (result is some(place) and desk.allows(place)) == @is_allowed_on(desk)
  claim if result is some(place) {
    desk.has(place) and @is_at(desk.screens[place.screen], place.point)
  }

  index = try desk.screens.find_where(each => each.id == @screen.id)
  Place { screen: index, point: @screen.carry(@point, desk.screens[index]) }
}

// A point of a screen with the same id is in the same column and row, unless their number has
// changed, and is just where it would be if the screen had changed without going.
pub spec fn Bookmark.is_at(self, screen: Screen, point: Point) -> Bool {
  if not screen.frame().has(point) { return false }
  (before, after) = (@screen.position_at(@point), screen.position_at(point))
  after.screen == before.screen
    and (after.x == before.x or screen.columns() != @screen.columns())
    and (after.y == before.y or screen.rows() != @screen.rows())
    and point == @screen.carry(@point, screen)
}

// The desk has a screen with the same id, and the place's pixel on that is inside any confinement.
pub spec fn Bookmark.is_allowed_on(self, desk: Desk) -> Bool {
  opaque
  any screen in desk.screens {
    pixel = screen.position_at(@screen.carry(@point, screen))
    screen.id == @screen.id and fits_confinement(pixel, desk.showing_regions)
  }
}

// The screens that are plugged in, and the places on them where the pointer may be.
import ./geometry { Point }
import ./problem { Problem, ScreenId }
import ./screen { Position, Screen }

pub type Desk { pub readonly screens: List<Screen> }
  claim not @screens.is_empty()
  claim every i in 0..@screens.size {
    every j in 0..i { @screens[i].id != @screens[j].id }
  }

// A point on the screen that has this index in the desk's list.
pub data Place { screen: Size, point: Point }

pub fn Desk.new(take screens: List<Screen>) -> Desk fails Problem {
  if screens.is_empty() { fail :no_screens }
  for i, screen in screens {
    for earlier in screens[..i] {
      if earlier.id == screen.id { fail :repeated_screen(screen.id) }

      // A point on two screens would have no one pixel, and the edges between them no order.
      if earlier.frame().overlaps(screen.frame()) { fail :overlapping(earlier.id, screen.id) }
    }
  }

  Desk { screens }
}

pub fn Desk.index_of(self, id: ScreenId) -> Size fails Problem {
  @screens.find_where(screen => screen.id == id) else fail :unknown_screen(id)
}

// Whether the place is on a real pixel.
pub fn Desk.has(self, place: Place) -> Bool {
  place.screen < @screens.size and @screens[place.screen].frame().has(place.point)
}

pub fn Desk.position_of(self, place: Place) -> Position {
  require @has(place)

  @screens[place.screen].position_at(place.point)
}

// Returns the middle of a pixel.
pub fn Desk.place_of(self, position: Position) -> Place fails Problem {
  index = @index_of(position.screen)
  if not @screens[index].has(position) { fail :off_screen(position.screen) }
  Place { screen: index, point: @screens[index].middle_of(position) }
}

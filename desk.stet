// The screens that are plugged in, and the places on them where the pointer may be.
import ./geometry { Direction, Length, Point, Rect }
import ./layout { LayoutPoint, LayoutRect }
import ./problem { Problem, ScreenId }
import ./screen { Position, Region, Screen }

pub type Desk {
  pub readonly screens: List<Screen>,

  // All of the confinement's regions, since one that doesn't show now may show again.
  pub readonly all_regions: List<Region> = [],

  // The pointer is confined to these, unless there are none.
  pub readonly showing_regions: List<Region> = [],
}
  claim can_stand_together(@screens)
  claim @showing_regions == still_showing(@all_regions, @screens)
    and @showing_regions.is_empty() == @all_regions.is_empty()
  claim every region in @showing_regions {
    any screen in @screens { screen.cover(region) is not none }
  }

// A point on the screen that has this index in the desk's list.
pub data Place { screen: Size, point: Point }

// There's at least one screen, and no two have the same id, or cover the same point of the desk or
// of the layout.
pub spec fn can_stand_together(screens: [Screen]) -> Bool {
  screens.size > 0 and every i in 0..screens.size {
    every j in 0..i { are_apart(screens[i], screens[j]) }
  }
}

pub spec fn are_apart(a: Screen, b: Screen) -> Bool {
  a.id != b.id
    and (min(a.frame().x.end, b.frame().x.end) <= max(a.frame().x.start, b.frame().x.start)
      or min(a.frame().y.end, b.frame().y.end) <= max(a.frame().y.start, b.frame().y.start))
    and if a.rectangle() is some(first) and b.rectangle() is some(second) {
      layout.are_apart(first, second)
    }
}

pub fn Desk.new(take screens: List<Screen>) -> Desk fails Problem {
  claim succeeds == can_stand_together(old screens)
  claim if succeeds {
    identical(result.screens, old screens) and result.showing_regions.is_empty()
  }

  if screens.is_empty() { fail :no_screens }
  for i, screen in screens {
    for earlier in screens[..i] {
      if earlier.id == screen.id { fail :repeated_screen(screen.id) }

      // A point on two screens would have no one pixel, and the edges between them no order.
      if earlier.frame().overlaps(screen.frame()) { fail :overlapping(earlier.id, screen.id) }
      if screen.layout_area is some(area)
          and earlier.layout_area is some(other)
          and area.overlaps(other) {
        fail :overlapping_rectangles(earlier.id, screen.id)
      }
    }
  }

  Desk { screens }
}

// Returns a desk of other screens, which keeps the confinement if any of it shows on them.
pub fn Desk.rearranged(self, take screens: List<Screen>) -> Desk fails Problem {
  claim succeeds == can_stand_together(old screens)
  claim if succeeds { identical(result.screens, old screens) }
  claim if succeeds {
    result.showing_regions == still_showing(@all_regions, old screens)
  }

  claim if succeeds {
    result.showing_regions.is_empty() or result.all_regions == @all_regions
  }

  desk = Desk(screens)
  regions =
    @all_regions.filter(region => desk.screens.any(screen => screen.cover(region) is not none))
  if regions.is_empty() { return desk }
  Desk { screens: desk.screens, all_regions: @all_regions, showing_regions: regions }
}

// The regions that have a pixel on one of some screens.
pub spec fn still_showing(regions: [Region], screens: [Screen]) -> [Region] {
  regions.filter(region => screens.any(each => screen.shows(region, each)))
}

// A pixel is inside a confinement, or there's none.
pub spec fn fits_confinement(position: Position, confinement: [Region]) -> Bool {
  confinement.is_empty() or confinement.any(region => region.has(position))
}

// Returns where the pointer goes on a rearranged desk. It moves with its screen, if that's still
// plugged in.
pub fn Desk.carry(self, place: Place, to: Desk) -> Place {
  require @has(place)
  claim to.allows(result)

  spec source = @screens[place.screen]
  claim every index, screen in to.screens {
    if screen.id == source.id {
      carried = Place { screen: index, point: source.carry(place.point, screen) }
      if to.allows(carried) { result == carried }
    }
  }

  before = @screens[place.screen]
  after =
    to.screens.first_where(screen => screen.id == before.id) else return to.nearest(place.point)
  to.nearest(before.carry(place.point, after))
}

pub fn Desk.index_of(self, id: ScreenId) -> Size fails Problem {
  @screens.find_where(screen => screen.id == id) else fail :unknown_screen(id)
}

pub spec fn Desk.has_screen(self, id: ScreenId) -> Bool {
  any screen in @screens { screen.id == id }
}

// Whether the place is on a real pixel.
pub fn Desk.has(self, place: Place) -> Bool {
  place.screen < @screens.size and @screens[place.screen].frame().has(place.point)
}

// Whether the pointer may rest at the place.
pub fn Desk.allows(self, place: Place) -> Bool {
  if not @has(place) { return false }
  screen = @screens[place.screen]
  @showing_regions.is_empty()
    or @showing_regions.any(region => screen.cover(region) is some(area) and area.has(place.point))
}

pub fn Desk.position_of(self, place: Place) -> Position {
  require @has(place)

  @screens[place.screen].position_at(place.point)
}

// Returns the middle of a pixel.
pub fn Desk.place_of(self, position: Position) -> Place fails Problem {
  index = @index_of(position.screen)
  if not @screens[index].has(position) { fail :off_screen(position.screen) }
  place = Place { screen: index, point: @screens[index].middle_of(position) }
  if not @allows(place) { fail :outside_confinement }
  place
}

// Returns the pixel that a point of the layout stands for.
pub fn Desk.pixel_for(self, point: LayoutPoint) -> Position fails Problem {
  for screen in @screens {
    if screen.pixel_for(point) is some(position) { return position }
  }

  fail :off_layout
}

// Returns the pixels whose points are inside some rectangles of the layout. One that has none is
// refused, since its owner would be counting on it.
pub fn Desk.regions_for(self, rectangles: [LayoutRect]) -> List<Region> fails Problem {
  claim succeeds == every rectangle in rectangles { @has_pixel_in(rectangle) }
  claim if succeeds {
    @are_pixels_in(result, rectangles) and result.is_empty() == rectangles.is_empty()
  }

  claim if succeeds {
    every region in result {
      any each in @screens { screen.shows(region, each) }
    }
  }

  var regions = List<Region>()
  for rectangle in rectangles {
    parts = @screens.filter_map(each => each.region_for(rectangle))
    if parts.is_empty() { fail :off_layout }
    regions.append(parts)
  }

  regions
}

pub spec fn Desk.has_pixel_in(self, rectangle: LayoutRect) -> Bool {
  any screen in @screens { screen.has_pixel_in(rectangle) }
}

// Some regions have just the pixels whose points are inside some rectangles.
pub spec fn Desk.are_pixels_in(self, regions: [Region], rectangles: [LayoutRect]) -> Bool {
  every position: Position {
    regions.any(region => region.has(position)) == any rectangle in rectangles {
      any screen in @screens { screen.has_point_in(position, rectangle) }
    }
  }
}

pub fn Desk.confined(self, take regions: List<Region>) -> Desk fails Problem {
  claim succeeds
    == (not (old regions).is_empty() and every region in old regions {
      any each in @screens { screen.shows(region, each) }
    })

  claim if succeeds {
    identical(result.screens, @screens)
      and result.all_regions == old regions
      and result.showing_regions == old regions
  }

  if regions.is_empty() { fail :no_regions }
  for region in regions {
    if @screens[@index_of(region.screen)].cover(region) is none { fail :off_screen(region.screen) }
  }

  Desk { screens: @screens, all_regions: regions, showing_regions: regions }
}

pub fn Desk.release(edit self) {
  @all_regions.clear()
  @showing_regions.clear()
}

// Returns a distance that the pointer can go on its screen while staying where it's allowed. It's 0
// only if the next step isn't allowed, but may stop short where one region runs into another.
pub fn Desk.room(self, place: Place, direction: Direction) -> Length {
  require @has(place)
  claim result <= @screens[place.screen].frame().room(place.point, direction)
  claim if @screens[place.screen].frame().room(place.point, direction) > 0 {
    (result > 0) == @allows(Place { ..place, point: place.point.moved(direction, 1) })
  }

  claim result == 0 or @showing_regions.is_empty() or any region in @showing_regions {
    @screens[place.screen].cover(region) is some(area)
      and area.has(place.point.moved(direction, 1))
      and result <= area.room(place.point, direction)
  }

  screen = @screens[place.screen]
  to_edge = screen.frame().room(place.point, direction)
  if @showing_regions.is_empty() or to_edge == 0 { return to_edge }

  next = place.point.moved(direction, 1)
  var most = 0
  for region in @showing_regions {
    if screen.cover(region) is some(area) and area.has(next) {
      most = max(most, area.room(place.point, direction))
    }
  }

  most
}

// Returns the allowed place that's physically nearest to a point.
pub fn Desk.nearest(self, point: Point) -> Place {
  claim @allows(result)
  claim every other: Place {
    if @allows(other) {
      result.point.distance_squared(point) <= other.point.distance_squared(point)
    }
  }

  claim every other: Place {
    if @allows(other) and other.point == point { result == other }
  }

  var places = List<Place>()
  for index, screen in @screens {
    invariant every place in places { @allows(place) }
    invariant every other: Place {
      if other.screen < index and @allows(other) {
        any place in places {
          place.point.distance_squared(point) <= other.point.distance_squared(point)
        }
      }
    }

    invariant if places.is_empty() {
      every earlier in @screens[..index] {
        not @showing_regions.is_empty()
          and every region in @showing_regions { earlier.cover(region) is none }
      }
    }

    if @showing_regions.is_empty() {
      proof geometry.none_is_nearer(screen.frame(), point)
      places.push(Place { screen: index, point: screen.frame().nearest(point) })
    }

    for region in @showing_regions {
      if screen.cover(region) is some(area) {
        proof geometry.none_is_nearer(area, point)
        places.push(Place { screen: index, point: area.nearest(point) })
      }
    }
  }

  places.min_by(place => place.point.distance_squared(point)) else never
}

// Works out how far the pointer can go along one axis before anything changes for the other axis.
//
// This is what lets a trace take many steps at once. A line that's noted needlessly only costs
// time, but one that's missed lets the pointer slide past an opening.
import ./bridge
import ./desk { Desk, Place }
import ./geometry { Axis, Coordinate, Direction, Length, Point, Rect, Span, max_length }
import ./ruler { Ruler }
import ./screen { Region, Screen }
import ./settings { Settings }
import ./stroke { Steps }

// A line may be off the desk, but not by enough to overflow.
type Line = Int where -(1 << 62) - max_length <= it <= (1 << 62) + max_length

// The steps that it takes to get just past the nearest line that has been noted.
type Horizon { at: Coordinate, direction: Direction, steps: Steps = max_length }

// A line lies between the micrometer that has its number and the one before.
fn Horizon.note(edit self, line: Line) {
  steps = if @direction.is_forward { line - @at } else { @at - line + 1 }
  if 1 <= steps < @steps { @steps = steps }
}

fn Horizon.note_ends(edit self, span: Span, margin: Length = 0) {
  @note(span.start - margin)
  @note(span.end + margin)
}

fn Horizon.note_pixels(edit self, ruler: Ruler, pixels: Span) {
  @note(ruler.start_of(pixels.start))
  @note(ruler.start_of(pixels.end))
}

// Notes the ends of whatever stops the other axis on a screen.
fn Horizon.note_obstacles(edit self, screen: Screen, regions: [Region]) {
  claim @is_within(old self)
  claim @stretch().misses_barriers(screen) and @stretch().misses_regions(screen, regions)

  axis = @direction.axis
  for barrier in screen.barriers {
    if barrier.axis != axis { @note_pixels(screen.ruler(axis), barrier.span) }
  }

  for region in regions {
    if screen.cover(region) is some(area) { @note_ends(area.along(axis)) }
  }
}

fn Horizon.note_controls(edit self, screen: Screen, settings: Settings) {
  claim @is_within(old self) and @stretch().misses_controls(screen, settings)

  for control in screen.controls {
    @note_ends(control.area.along(@direction.axis), margin: settings.control_reach)
  }
}

fn Horizon.note_corners(edit self, screen: Screen, settings: Settings) {
  claim @is_within(old self) and @stretch().misses_corners(screen, settings)

  for corner in screen.hot_corners {
    @note_ends(screen.corner_area(corner, settings.corner_size).along(@direction.axis))
  }
}

// Notes where the bridges from an edge begin, end or change their destination.
fn Horizon.note_bridges(edit self, desk: Desk, settings: Settings, place: Place, edge: Direction) {
  require desk.has(place)
  proved require @at == place.point.along(@direction.axis)
  claim @is_within(old self) and @stretch().misses_bridges(desk, settings, place, edge)

  axis = @direction.axis
  landing = bridge.landing(desk, settings, place, edge, none)
  if landing is some(current) {
    @note_obstacles(desk.screens[current.screen], desk.showing_regions)
  }

  source = desk.screens[place.screen].frame()
  spec before = self
  for index, screen in desk.screens {
    invariant @is_within(before)
    invariant every earlier in desk.screens[..index] {
      @stretch().misses_neighbor(earlier.frame(), source, place.point, edge, landing, settings)
    }

    span = screen.frame().along(axis)
    if source.gap_to(screen.frame(), edge) < 0 or not span.overlaps(source.along(axis)) { continue }
    @note_ends(span)
    @note_ends(span, margin: settings.max_shift)

    // Between two neighbors, the nearer one changes halfway, on either side of a tie.
    if landing is some(current) and current.point.along(axis) != @at {
      halfway = (current.point.along(axis) + span.nearest(@at)).floor_div(2)
      @note(halfway)
      @note(halfway + 1)
    }
  }
}

// drift is where the movement itself goes on the other axis, if anywhere.
pub fn steps_to_change(
  desk: Desk,
  settings: Settings,
  place: Place,
  direction: Direction,
  drift: Direction?,
) -> Steps {
  require desk.has(place)
  claim if drift is some(across) {
    stretch_from(place.point.along(direction.axis), direction, result)
      .is_uneventful(desk, settings, place, across)
  }

  across = drift else return max_length
  var horizon = Horizon { at: place.point.along(direction.axis), direction }
  screen = desk.screens[place.screen]
  horizon.note_obstacles(screen, desk.showing_regions)

  // Controls, corners and other screens only matter while the pointer slides along an edge.
  if screen.frame().room(place.point, across) == 0 {
    horizon.note_bridges(desk, settings, place, across)
    horizon.note_controls(screen, settings)
    horizon.note_corners(screen, settings)
  }

  horizon.steps
}

// The micrometers from low to high along an axis, including both.
pub spec data Stretch { axis: Axis, low: Int, high: Int }

// Where the pointer is before each of some steps.
pub spec fn stretch_from(at: Int, direction: Direction, steps: Int) -> Stretch {
  if direction.is_forward {
    Stretch { axis: direction.axis, low: at, high: at + steps - 1 }
  } else {
    Stretch { axis: direction.axis, low: at - steps + 1, high: at }
  }
}

spec fn Horizon.stretch(self) -> Stretch { stretch_from(@at, @direction, @steps) }

spec fn Horizon.is_within(self, earlier: Horizon) -> Bool {
  @at == earlier.at and @direction == earlier.direction and @steps <= earlier.steps
}

pub spec fn Stretch.has(self, point: Point) -> Bool { @low <= point.along(@axis) <= @high }

// Whether two points are both in the stretch, and level with each other.
pub spec fn Stretch.joins(self, a: Point, b: Point) -> Bool {
  @has(a) and @has(b) and a.along(@axis.other()) == b.along(@axis.other())
}

// No line that matters to a step in some direction falls within the stretch. proofs/sliding.stet
// shows that these are all the lines that do.
pub spec fn Stretch.is_uneventful(
  self,
  desk: Desk,
  settings: Settings,
  place: Place,
  across: Direction,
) -> Bool {
  screen = desk.screens.get(place.screen) else return false
  @misses_barriers(screen)
    and @misses_regions(screen, desk.showing_regions)
    and (screen.frame().room(place.point, across) != 0
      or (@misses_bridges(desk, settings, place, across)
        and @misses_controls(screen, settings)
        and @misses_corners(screen, settings)))
}

spec fn Stretch.misses(self, line: Int) -> Bool { line <= @low or @high < line }

pub spec fn Stretch.misses_ends(self, span: Span, margin: Int) -> Bool {
  @misses(span.start - margin) and @misses(span.end + margin)
}

pub spec fn Stretch.misses_barriers(self, screen: Screen) -> Bool {
  ruler = screen.ruler(@axis)
  every barrier in screen.barriers {
    barrier.axis == @axis
      or (@misses(ruler.start_of(barrier.span.start)) and @misses(ruler.start_of(barrier.span.end)))
  }
}

pub spec fn Stretch.misses_regions(self, screen: Screen, regions: [Region]) -> Bool {
  every region in regions {
    if screen.cover(region) is some(area) { @misses_ends(area.along(@axis), 0) }
  }
}

pub spec fn Stretch.misses_controls(self, screen: Screen, settings: Settings) -> Bool {
  every control in screen.controls {
    @misses_ends(control.area.along(@axis), settings.control_reach)
  }
}

pub spec fn Stretch.misses_corners(self, screen: Screen, settings: Settings) -> Bool {
  every corner in screen.hot_corners {
    @misses_ends(screen.corner_area(corner, settings.corner_size).along(@axis), 0)
  }
}

pub spec fn Stretch.misses_bridges(
  self,
  desk: Desk,
  settings: Settings,
  place: Place,
  edge: Direction,
) -> Bool {
  if not desk.has(place) { return false }
  landing = bridge.landing(desk, settings, place, edge, none)
  source = desk.screens[place.screen].frame()
  if landing is some(current) {
    target = desk.screens[current.screen]
    if not @misses_barriers(target) or not @misses_regions(target, desk.showing_regions) {
      return false
    }
  }

  every screen in desk.screens {
    @misses_neighbor(screen.frame(), source, place.point, edge, landing, settings)
  }
}

spec fn Stretch.misses_neighbor(
  self,
  target: Rect,
  source: Rect,
  point: Point,
  edge: Direction,
  landing: Place?,
  settings: Settings,
) -> Bool {
  span = target.along(@axis)
  if source.gap_to(target, edge) < 0 or not span.overlaps(source.along(@axis)) { return true }
  @misses_ends(span, 0) and @misses_ends(span, settings.max_shift) and match landing {
    some(current) => @misses_halfway(point.along(@axis), current.point.along(@axis), span)
    none => true
  }
}

pub spec fn Stretch.misses_halfway(self, at: Coordinate, landing: Coordinate, other: Span) -> Bool {
  halfway = (landing + other.nearest(at)).floor_div(2)
  landing == at or (@misses(halfway) and @misses(halfway + 1))
}

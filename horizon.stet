// Works out how far the pointer can go along one axis before anything changes for the other axis.
//
// This is what lets a trace take many steps at once. A line that's noted needlessly only costs
// time, but one that's missed lets the pointer slide past an opening.
import ./bridge
import ./desk { Desk, Place }
import ./geometry { Coordinate, Direction, Length, Span, max_length }
import ./ruler { Ruler }
import ./screen { Region, Screen }
import ./settings { Settings }
import ./stroke { Steps }

// A line may be off the desk, but not by enough to overflow.
type Line = Int where -(1 << 62) - max_length <= it <= (1 << 62) + max_length

// The steps that it takes to get just past the nearest line that has been noted.
type Horizon { at: Coordinate, direction: Direction, steps: Steps = max_length }

// A line lies between the micrometer that has its number and the one before.
fn Horizon.note(edit self, line: Line) {
  steps = if @direction.is_forward { line - @at } else { @at - line + 1 }
  if 1 <= steps < @steps { @steps = steps }
}

fn Horizon.note_ends(edit self, span: Span, margin: Length = 0) {
  @note(span.start - margin)
  @note(span.end + margin)
}

fn Horizon.note_pixels(edit self, ruler: Ruler, pixels: Span) {
  @note(ruler.start_of(pixels.start))
  @note(ruler.start_of(pixels.end))
}

// Notes the ends of whatever stops the other axis on a screen.
fn Horizon.note_obstacles(edit self, screen: Screen, regions: [Region]) {
  axis = @direction.axis
  for barrier in screen.barriers {
    if barrier.axis != axis { @note_pixels(screen.ruler(axis), barrier.span) }
  }

  for region in regions {
    if screen.cover(region) is some(area) { @note_ends(area.along(axis)) }
  }
}

// Notes where the bridges from an edge begin, end or change their destination.
fn Horizon.note_bridges(edit self, desk: Desk, settings: Settings, place: Place, edge: Direction) {
  require desk.has(place)

  axis = @direction.axis
  landing = bridge.landing(desk, settings, place, edge, none)
  if landing is some(current) { @note_obstacles(desk.screens[current.screen], desk.regions) }

  source = desk.screens[place.screen].frame()
  for screen in desk.screens {
    span = screen.frame().along(axis)
    if source.gap_to(screen.frame(), edge) < 0 or not span.overlaps(source.along(axis)) { continue }
    @note_ends(span)
    @note_ends(span, margin: settings.max_shift)

    // Between two neighbors, the nearer one changes halfway, on either side of a tie.
    if landing is some(current) and current.point.along(axis) != @at {
      halfway = (current.point.along(axis) + span.nearest(@at)).floor_div(2)
      @note(halfway)
      @note(halfway + 1)
    }
  }
}

// drift is where the movement is heading on the other axis, if anywhere.
pub fn steps_to_change(
  desk: Desk,
  settings: Settings,
  place: Place,
  direction: Direction,
  drift: Direction?,
) -> Steps {
  require desk.has(place)

  across = drift else return max_length
  var horizon = Horizon { at: place.point.along(direction.axis), direction }
  screen = desk.screens[place.screen]
  horizon.note_obstacles(screen, desk.regions)

  // Controls, corners and other screens only matter while the pointer slides along an edge.
  if screen.frame().room(place.point, across) == 0 {
    horizon.note_bridges(desk, settings, place, across)
    for control in screen.controls {
      horizon.note_ends(control.area.along(direction.axis), margin: settings.control_reach)
    }

    for corner in screen.hot_corners {
      horizon.note_ends(screen.corner_area(corner, settings.corner_size).along(direction.axis))
    }
  }

  horizon.steps
}

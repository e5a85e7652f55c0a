// Works out how far the pointer can go along one axis before anything changes for the other axis.
//
// This is what lets a trace take many steps at once. A line that's noted needlessly only costs
// time, but one that's missed lets the pointer slide past an opening.
import ./desk { Desk, Place }
import ./geometry { Coordinate, Direction, Span, max_length }
import ./stroke { Steps }

// The steps that it takes to get just past the nearest line that has been noted.
type Horizon { at: Coordinate, direction: Direction, steps: Steps = max_length }

// A line lies between the micrometer that has its number and the one before.
fn Horizon.note(edit self, line: Int) {
  steps = if @direction.is_forward { line - @at } else { @at - line + 1 }
  if 1 <= steps < @steps { @steps = steps }
}

fn Horizon.note_ends(edit self, span: Span) {
  @note(span.start)
  @note(span.end)
}

// across is where the movement is heading on the other axis.
pub fn steps_to_change(desk: Desk, place: Place, direction: Direction, across: Direction) -> Steps {
  require desk.has(place)

  axis = direction.axis
  var horizon = Horizon { at: place.point.along(axis), direction }

  // Other screens only matter while the pointer slides along an edge.
  if desk.screens[place.screen].frame().room(place.point, across) == 0 {
    for screen in desk.screens { horizon.note_ends(screen.frame().along(axis)) }
  }

  horizon.steps
}

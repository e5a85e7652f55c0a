// Finds where the pointer lands when it goes over the edge of a screen.
import ./desk { Desk, Place }
import ./geometry { Direction }
import ./settings { Settings }

// Returns the place straight ahead on the nearest screen, if there is one.
pub fn landing(desk: Desk, settings: Settings, from: Place, direction: Direction) -> Place? {
  require desk.has(from)

  source = desk.screens[from.screen].frame()
  across = direction.axis.other()
  var best: Place? = none, best_gap = 0
  for index, screen in desk.screens {
    target = screen.frame()
    gap = source.gap_to(target, direction)
    if not 0 <= gap <= settings.max_gap { continue }
    if not target.along(across).has(from.point.along(across)) { continue }
    if best is none or gap < best_gap {
      best = Place { screen: index, point: target.nearest(from.point) }
      best_gap = gap
    }
  }

  best
}

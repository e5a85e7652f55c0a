// Works out what the steps of some simple movements add up to, for the laws in proved.stet.
part of walk

// The box is within the pointer's screen and one region of its confinement, and no barrier cuts it.
pub spec fn is_open_space(desk: Desk, index: Size, box: Rect) -> Bool {
  screen = desk.screens.get(index) else return false
  screen.frame().encloses(box)
    and (desk.showing_regions.is_empty() or any region in desk.showing_regions {
      screen.cover(region) is some(area) and area.encloses(box)
    })
    and every barrier in screen.barriers {
      along = box.along(barrier.axis)
      across = box.along(barrier.axis.other())
      ruler = screen.ruler(barrier.axis.other())
      not along.start < screen.ruler(barrier.axis).start_of(barrier.at) < along.end
        or across.end <= ruler.start_of(barrier.span.start)
        or ruler.start_of(barrier.span.end) <= across.start
    }
}

pub proof fn crosses_open_space(
  course: Course,
  walker: Walker,
  done: Progress,
  box: Rect,
  end: Point,
) {
  require 0 <= done.x <= course.total(:x) and 0 <= done.y <= course.total(:y)
  require is_open_space(course.desk, walker.place.screen, box)
  require box.has(walker.place.point) and box.has(end)
  require end.x == walker.place.point.x + course.dx - if course.dx < 0 { -done.x } else { done.x }
  require end.y == walker.place.point.y + course.dy - if course.dy < 0 { -done.y } else { done.y }
  decreases course.total(:x) - done.x + course.total(:y) - done.y
  claim course.finish(walker, done).place == Place { screen: walker.place.screen, point: end }
  claim course.finish(walker, done).crossings == walker.crossings

  axis = course.next_axis(done) else return
  glides_in_open_space(course, walker.place, walker.effort, axis, box)
  crosses_open_space(course, course.step(walker, axis), done.after(axis, 1, 0), box, end)
}

proof fn glides_in_open_space(course: Course, place: Place, effort: Effort, axis: Axis, box: Rect) {
  require is_open_space(course.desk, place.screen, box)
  require box.has(place.point) and box.room(place.point, course.direction(axis)) > 0
  claim course.effect(place, effort, axis) == :glide
}

// The pointer is at an edge that leads somewhere, and no hot corner holds it.
pub spec fn has_way_on(desk: Desk, settings: Settings, place: Place, direction: Direction) -> Bool {
  if not desk.has(place) { return false }
  screen = desk.screens[place.screen]
  screen.frame().room(place.point, direction) == 0
    and not (screen.hot_corner_at(place.point, settings) is some(corner)
      and corner.faces(direction))
    and way_out(desk, settings, place, direction, none) is not none
}

// A straight push on an open edge either crosses, or is all counted against the resistance.
pub proof fn pushes_on_edge(course: Course, walker: Walker, done: Progress, axis: Axis) {
  spec direction = course.direction(axis)
  spec left = course.total(axis) - done.along(axis)

  require course.amount(axis.other()) == 0 and done.along(axis.other()) == 0 and left > 0
  require has_way_on(course.desk, course.settings, walker.place, direction)
  decreases left

  spec screen = course.desk.screens[walker.place.screen]
  claim if walker.effort.spent(direction) + left
      <= screen.resistance_at(walker.place.point, course.settings) {
    course.finish(walker, done) == course.repeat(walker, :resist, axis, left)
  } else {
    course.finish(walker, done).crossings.size > 0
  }

  next = course.step(walker, axis)
  if course.effect(walker.place, walker.effort, axis) is :cross(_) {
    keeps_crossings(course, next, done.after(axis, 1, 0))
  } else if left > 1 {
    pushes_on_edge(course, next, done.after(axis, 1, 0), axis)
  }
}

// Steps that don't go past an edge leave a push on it alone, unless they back off too far.
pub proof fn slips(course: Course, walker: Walker, done: Progress, edge: Direction) {
  spec is_toward = course.direction(edge.axis) == edge
  spec before = course.distance_to(walker.place, edge)

  require 0 <= done.x <= course.total(:x) and 0 <= done.y <= course.total(:y)
  require course.desk.has(walker.place)
  require not is_toward or course.total(edge.axis) - done.along(edge.axis) <= before
  decreases course.total(:x) - done.x + course.total(:y) - done.y

  spec end = course.finish(walker, done)
  spec after = course.distance_to(end.place, edge)
  claim end.crossings.size > 0 or if is_toward { after <= before } else { after >= before }
  claim end.crossings.size > 0
    or if after > max(before, course.settings.edge_slack) {
      end.effort.spent(edge) == 0
    } else {
      end.effort.spent(edge) == walker.effort.spent(edge)
        and end.effort.latest(edge) == walker.effort.latest(edge)
    }

  axis = course.next_axis(done) else return
  next = course.step(walker, axis)
  if course.effect(walker.place, walker.effort, axis) is :cross(_) {
    keeps_crossings(course, next, done.after(axis, 1, 0))
  } else {
    slips(course, next, done.after(axis, 1, 0), edge)
  }
}

// The pointer is up against two edges, and a step over the first that's heading for the second too
// leads to a screen that lies only diagonally. It doesn't matter whether the corner is hot.
pub spec fn has_diagonal_way(
  desk: Desk,
  settings: Settings,
  place: Place,
  direction: Direction,
  toward: Direction,
) -> Bool {
  if not desk.has(place) or toward.axis == direction.axis { return false }
  landing = way_out(desk, settings, place, direction, toward) else return false
  target = desk.screens.get(landing.screen) else return false
  source = desk.screens[place.screen].frame()
  source.room(place.point, direction) == 0
    and source.room(place.point, toward) == 0
    and source.gap_to(target.frame(), toward) >= 0
}

// Whether no step of the movement along an axis can move the pointer on its screen.
spec fn Course.is_at_edge(self, place: Place, axis: Axis) -> Bool {
  screen = @desk.screens.get(place.screen) else return false
  @amount(axis) == 0 or screen.frame().room(place.point, @direction(axis)) == 0
}

// A push on such a way either crosses, or is all counted against the resistance.
pub proof fn pushes_on_diagonal_way(
  course: Course,
  walker: Walker,
  done: Progress,
  direction: Direction,
) {
  spec left = course.total(direction.axis) - done.along(direction.axis)

  require 0 <= done.x <= course.total(:x) and 0 <= done.y <= course.total(:y)
  require course.desk.has(walker.place)
  require course.is_at_edge(walker.place, :x) and course.is_at_edge(walker.place, :y)
  require left == 0
    or (course.direction(direction.axis) == direction
      and course.leads_diagonally(walker.place, direction.axis))
  decreases course.total(:x) - done.x + course.total(:y) - done.y

  spec screen = course.desk.screens[walker.place.screen]
  spec end = course.finish(walker, done)
  claim end.crossings.size > 0
    or (end.place == walker.place
      and end.effort.spent(direction) == walker.effort.spent(direction) + left
      and if left > 0 {
        end.effort.spent(direction) <= screen.resistance_at(walker.place.point, course.settings)
          and end.effort.latest(direction) == course.now
      } else {
        end.effort.latest(direction) == walker.effort.latest(direction)
      })

  axis = course.next_axis(done) else return
  next = course.step(walker, axis)
  if course.effect(walker.place, walker.effort, axis) is :cross(_) {
    keeps_crossings(course, next, done.after(axis, 1, 0))
  } else {
    pushes_on_diagonal_way(course, next, done.after(axis, 1, 0), direction)
  }
}

proof fn keeps_crossings(course: Course, walker: Walker, done: Progress) {
  decreases max(course.total(:x) - done.x, 0) + max(course.total(:y) - done.y, 0)
  claim course.finish(walker, done).crossings.size >= walker.crossings.size

  axis = course.next_axis(done) else return
  keeps_crossings(course, course.step(walker, axis), done.after(axis, 1, 0))
}

// The pointer is in a hot corner, and is up against each edge that the movement heads for. None of
// its steps leads to a screen that lies only diagonally.
pub spec fn Course.presses(self, place: Place, corner: Corner) -> Bool {
  if not @desk.has(place) { return false }
  @desk.screens[place.screen].hot_corner_at(place.point, @settings) == corner
    and (@dx == 0 or @is_held(place, corner.x))
    and (@dy == 0 or @is_held(place, corner.y))
}

spec fn Course.is_held(self, place: Place, edge: Direction) -> Bool {
  screen = @desk.screens.get(place.screen) else return false
  @direction(edge.axis) == edge
    and screen.frame().room(place.point, edge) == 0
    and not @leads_diagonally(place, edge.axis)
}

pub proof fn presses_hot_corner(course: Course, walker: Walker, done: Progress, corner: Corner) {
  require course.presses(walker.place, corner)
  require 0 <= done.x <= course.total(:x) and 0 <= done.y <= course.total(:y)

  spec left = course.total(:x) - done.x + course.total(:y) - done.y
  spec hot = HotCorner { screen: course.desk.screens[walker.place.screen].id, corner }

  decreases left

  claim course.finish(walker, done) == course.repeat(walker, :press(hot), :x, left)

  axis = course.next_axis(done) else return
  presses_hot_corner(course, course.step(walker, axis), done.after(axis, 1, 0), corner)
}

// Steps only ever press on a corner that's hot.
pub proof fn presses_only_hot_corners(course: Course, walker: Walker, done: Progress) {
  require is_hot(course.desk, walker.corner)
  decreases max(course.total(:x) - done.x, 0) + max(course.total(:y) - done.y, 0)
  claim is_hot(course.desk, course.finish(walker, done).corner)

  axis = course.next_axis(done) else return

  presses_only_hot_corners(course, course.step(walker, axis), done.after(axis, 1, 0))
}

pub spec fn is_hot(desk: Desk, pressed: HotCorner?) -> Bool {
  hot = pressed else return true
  any screen in desk.screens {
    screen.id == hot.screen and screen.hot_corners.has(hot.corner)
  }
}

// Laws about several calls. This file is only here for its proofs, and users can't import it.
//
// Under each subject, the laws come first and are pub, and their own helpers follow.
import ./desk
import ./effort { Effort }
import ./geometry { Corner, Direction, Point, Rect, max_length }
import ./heading { Heading }
import ./latch { HotCorner }
import ./layout { LayoutPoint, LayoutRect }
import ./pointer { Micrometers, Pointer, Position, Region, Screen, ScreenId, Settings }
import ./screen
import ./walk { Course, Walker, no_progress }

pub data Movement { dx: Micrometers, dy: Micrometers, now: Duration }

pub type Action =
  | move(Movement)
  | warp(Position)
  | warp_to_point(LayoutPoint)
  | confine(List<Region>)
  | confine_to_rectangles(List<LayoutRect>)
  | release
  | arrange(List<Screen>)
  | plug(Screen)
  | unplug(ScreenId)
  | configure(Settings)

// ---- Moving, and pushing on an edge

// With nothing in the way, the pointer goes exactly as far as it's moved.
pub fn crosses_open_space(edit pointer: Pointer, movement: Movement, box: Rect, end: Point) {
  proved require walk.is_open_space(pointer.desk, pointer.place.screen, box)
  proved require box.has(pointer.place.point) and box.has(end)
  proved require end.x == pointer.place.point.x + movement.dx
    and end.y == pointer.place.point.y + movement.dy
  claim pointer.place.point == end and pointer.place.screen == old pointer.place.screen

  spec course = course_of(pointer, movement)
  proof walk.crosses_open_space(course, walker_of(pointer, course), no_progress(), box, end)
  _ = pointer.move(movement.dx, movement.dy, movement.now)
}

// However gentle they are, steady pushes straight at an open edge get through once they add up to
// more than its resistance.
pub fn pushes_through(edit pointer: Pointer, direction: Direction, pushes: [Movement]) -> Bool {
  spec start = old pointer
  spec resistance = start.current_screen().resistance_at(start.place.point, start.settings)
  proved require walk.has_way_on(pointer.desk, pointer.settings, pointer.place, direction)
  proved require every push in pushes { is_straight(push, direction) }
  proved require is_steady(pushes, pointer.settings)
  claim if pushes.sum(length_of) > resistance { result }

  for at, push in pushes {
    invariant pointer.place == start.place and pushes[..at].sum(length_of) <= resistance
    invariant at == 0
      or (pointer.effort.spent(direction) >= pushes[..at].sum(length_of)
        and pointer.effort.latest(direction) == pushes[at - 1].now
        and pointer.last_moved_at == pushes[at - 1].now)

    spec course = course_of(pointer, push)
    prove course.direction(direction.axis) == direction
      and course.total(direction.axis) == length_of(push)
    proof walk.pushes_on_edge(course, walker_of(pointer, course), no_progress(), direction.axis)
    if not pointer.move(push.dx, push.dy, push.now).crossings.is_empty() { return true }
  }

  false
}

// Whatever the gap or the ledge, an edge is open if a screen stands beside it within the limits,
// unless there's a barrier, a confinement or a hot corner to close it.
pub proof fn neighbor_opens_edge(pointer: Pointer, direction: Direction, neighbor: Screen) {
  spec source = pointer.current_screen().frame()
  spec target = neighbor.frame()
  spec across = direction.axis.other()
  spec height = pointer.place.point.along(across)

  require any each in pointer.screens() { identical(each, neighbor) }
  require source.room(pointer.place.point, direction) == 0
  require 0 <= source.gap_to(target, direction) <= pointer.settings.max_gap
  require source.along(across).overlaps(target.along(across))
  require target.along(across).start - height <= pointer.settings.max_shift
  require height - target.along(across).end < pointer.settings.max_shift
  require pointer.confinement().is_empty()
    and every each in pointer.screens() { each.barriers.is_empty() }
  require pointer.current_screen().hot_corner_at(pointer.place.point, pointer.settings) is none

  claim walk.has_way_on(pointer.desk, pointer.settings, pointer.place, direction)
}

// Backing off from an edge, or coming back no further than it, neither adds to a push nor takes
// from it, and the pause goes on. The push ends just if the pointer backs off to beyond edge_slack.
// Returns whether the pointer stayed on its screen.
pub fn slips(edit pointer: Pointer, edge: Direction, movement: Movement) -> Bool {
  spec start = old pointer
  spec earlier =
    start.reset_if_clock_went_back(movement.now).effort.without_paused(movement.now, start.settings)
  proved require part_of(movement, edge) <= distance_to(pointer, edge)
  claim if result {
    if distance_to(pointer, edge) > max(distance_to(start, edge), start.settings.edge_slack) {
      pointer.effort.spent(edge) == 0
    } else {
      pointer.effort.spent(edge) == earlier.spent(edge)
        and pointer.effort.latest(edge) == earlier.latest(edge)
    }
  }

  spec course = course_of(pointer, movement)
  proof walk.slips(course, walker_of(pointer, course), no_progress(), edge)
  pointer.move(movement.dx, movement.dy, movement.now).crossings.is_empty()
}

spec fn is_straight(movement: Movement, direction: Direction) -> Bool {
  match direction {
    :left => movement.dx < 0 and movement.dy == 0
    :right => movement.dx > 0 and movement.dy == 0
    :up => movement.dx == 0 and movement.dy < 0
    :down => movement.dx == 0 and movement.dy > 0
  }
}

spec fn distance_to(pointer: Pointer, edge: Direction) -> Int {
  pointer.current_screen().frame().room(pointer.place.point, edge)
}

// ---- Screens that lie only diagonally

// Steady diagonal pushes at an open way to a screen that lies only diagonally get through once they
// add up to more than its resistance, whichever corners are hot, and whether the two axes arrive
// together or take turns. They count from the first that heads toward the corner's other edge.
pub fn pushes_through_corner(
  edit pointer: Pointer,
  direction: Direction,
  toward: Direction,
  pushes: [Movement],
) -> Bool {
  spec start = old pointer
  spec resistance = start.current_screen().resistance_at(start.place.point, start.settings)
  proved require walk.has_diagonal_way(
    pointer.desk, pointer.settings, pointer.place, direction, toward,
  )
  proved require every push in pushes {
    part_of(push, direction) >= 0 and part_of(push, toward) >= 0
  }

  proved require pushes.size > 0 and part_of(pushes[0], toward) > 0
  proved require is_steady(pushes, pointer.settings)
  proved require keeps_up(pushes, direction, pointer.settings)
    and keeps_up(pushes, toward, pointer.settings)

  // If the edge also leads to a screen that stands beside it, a straight push is for that one.
  proved require walk.way_out(pointer.desk, pointer.settings, pointer.place, direction, none)
      is none
    or every push in pushes { part_of(push, toward) > 0 }

  claim if total_of(pushes, direction) > resistance { result }

  for at, push in pushes {
    invariant pointer.place == start.place and total_of(pushes[..at], direction) <= resistance
    invariant match last_time(pushes[..at], direction) {
      some(time) => pointer.effort.spent(direction) >= total_of(pushes[..at], direction)
        and pointer.effort.latest(direction) == time
        and time <= pushes[at - 1].now
      none => total_of(pushes[..at], direction) == 0
    }

    invariant at == 0
      or (last_time(pushes[..at], toward) is some(time)
        and pointer.heading.last_went(toward) == time
        and time <= pushes[at - 1].now
        and pointer.last_moved_at == pushes[at - 1].now)

    spec course = course_of(pointer, push)
    prove course.total(direction.axis) == part_of(push, direction)
    prove part_of(push, direction) == 0 or course.leads_diagonally(pointer.place, direction.axis)
    proof walk.pushes_on_diagonal_way(course, walker_of(pointer, course), no_progress(), direction)
    if not pointer.move(push.dx, push.dy, push.now).crossings.is_empty() { return true }
  }

  false
}

spec fn total_of(pushes: [Movement], direction: Direction) -> Int {
  pushes.sum(push => part_of(push, direction))
}

// When the last push that went some way in a direction came.
spec fn last_time(pushes: [Movement], direction: Direction) -> Duration? {
  last = try pushes.last()
  if part_of(last, direction) > 0 {
    last.now
  } else {
    last_time(pushes[..pushes.size - 1], direction)
  }
}

// Once the pushes have begun to go in a direction, they don't leave off for longer than max_pause.
spec fn keeps_up(pushes: [Movement], direction: Direction, settings: Settings) -> Bool {
  every at, push in pushes {
    if last_time(pushes[..at], direction) is some(time) { push.now - time <= settings.max_pause }
  }
}

// ---- Hot corners

// Steady pushes into a hot corner fire it once they add up to corner_pressure and have lasted for
// corner_hold, unless a corner has fired and hasn't been left. A new push doesn't fire it sooner.
// This leaves out pushes that lead to a screen that lies only diagonally.
pub fn fires_corner(edit pointer: Pointer, corner: Corner, pushes: [Movement]) -> Bool {
  spec start = old pointer
  spec hot = HotCorner { screen: start.current_screen().id, corner }
  spec first_heading =
    start.reset_if_clock_went_back(pushes.first()?.now else start.last_moved_at).heading
  proved require pointer.latch is not :fired(_)
  proved require is_steady(pushes, pointer.settings)
  proved require every at, push in pushes {
    heading = heading_after(first_heading, pushes[..at + 1])
    length_of(push) > 0
      and Course { ..course_of(pointer, push), heading }.presses(pointer.place, corner)
  }

  claim if is_enough(pushes, start.settings) { result }
  claim if result { pointer.has_fired(hot) }
  claim if result and start.latch == :ready { is_enough(pushes, start.settings) }

  for at, push in pushes {
    invariant pointer.place == start.place and not is_enough(pushes[..at], start.settings)
    invariant at == 0
      or (pointer.last_moved_at == pushes[at - 1].now
        and pointer.heading == heading_after(first_heading, pushes[..at]))
    invariant if at == 0 {
      identical(pointer, start)
    } else {
      total = min(pushes[..at].sum(length_of), max_length)
      pointer.latch is :pushing(kept)
        and kept.on == hot
        and kept.latest == pushes[at - 1].now
        and kept.distance >= total
        and kept.started <= pushes[0].now
        and (start.latch != :ready or (kept.distance == total and kept.started == pushes[0].now))
    }

    spec course = course_of(pointer, push)
    prove course.heading == heading_after(first_heading, pushes[..at + 1])
    proof walk.presses_hot_corner(course, walker_of(pointer, course), no_progress(), corner)
    proof stays_enough(pushes, at + 1, start.settings)
    if pointer.move(push.dx, push.dy, push.now).fired is not none { return true }
  }

  false
}

// Once a corner has fired, nothing fires until the pointer has rested outside that corner's margin,
// whatever is done in between, and whatever the clock says. It hasn't left while it's waiting to go
// back there, but it has if that place is forgotten.
pub fn fires_again_without_leaving(
  edit pointer: Pointer,
  first: Movement,
  later: [Action],
) -> Bool {
  claim not result

  outcome = pointer.move(first.dx, first.dy, first.now)
  corner = outcome.fired else return false
  hot = HotCorner { screen: outcome.position.screen, corner }
  for action in later {
    invariant pointer.has_fired(hot)

    before = copy pointer
    has_fired = perform(edit pointer, action) catch _ { continue }
    if action is not :configure(_) | :release and has_left(pointer, before, hot) { return false }
    if has_fired { return true }
  }

  false
}

spec fn heading_after(heading: Heading, movements: [Movement]) -> Heading {
  last = movements.last() else return heading
  heading_after(heading, movements[..movements.size - 1]).after(last.dx, last.dy, last.now)
}

spec fn is_enough(pushes: [Movement], settings: Settings) -> Bool {
  pushes.size > 0
    and pushes.sum(length_of) >= settings.corner_pressure
    and pushes[pushes.size - 1].now - pushes[0].now >= settings.corner_hold
}

proof fn stays_enough(pushes: [Movement], count: Int, settings: Settings) {
  require is_steady(pushes, settings) and 1 <= count <= pushes.size
  decreases pushes.size - count
  claim if is_enough(pushes[..count], settings) { is_enough(pushes, settings) }

  if count < pushes.size { stays_enough(pushes, count + 1, settings) }
}

fn has_left(pointer: Pointer, before: Pointer, hot: HotCorner) -> Bool {
  if pointer.bookmark?.screen.id == hot.screen { return false }
  not pointer.is_by(hot)
    or (before.bookmark is some(waiting)
      and waiting.screen.id == hot.screen
      and waiting.place_on(pointer.desk) != pointer.place)
}

// ---- A clock that goes back

// The pointer just before a movement, and the corner that the movement fired.
pub data Restart { before: Pointer, fired: Corner? }

// A movement that comes at an earlier time than the one before it goes where it would if nothing
// had been pushed, whatever was called between them. No earlier pushing is left to count later.
pub fn starts_again(
  edit pointer: Pointer,
  first: Movement,
  between: [Action],
  second: Movement,
) -> Restart {
  proved require second.now < first.now and every action in between { action is not :move(_) }
  spec alone = course_of(result.before, second).walk(result.before.place, Effort())
  claim pointer.place == alone.place and pointer.effort == alone.effort
  claim if result.fired is not none {
    alone.pressed >= pointer.settings.corner_pressure and pointer.settings.corner_hold <= 0s
  }

  claim if pointer.latch is :pushing(push) {
    push.started == second.now and push.distance <= alone.pressed
  }

  _ = pointer.move(first.dx, first.dy, first.now)
  for action in between {
    invariant pointer.last_moved_at == first.now

    _ = perform(edit pointer, action) catch _ { false }
  }

  before = copy pointer
  Restart { before, fired: pointer.move(second.dx, second.dy, second.now).fired }
}

// ---- Confinement

// A confinement lasts until the caller confines anew or releases, or none of its regions has a
// pixel on any screen. For that long the pointer is inside the regions that were given, and it has
// all of them that show, in their order, whatever the screens did in between. Returns whether it
// has lasted.
pub fn keeps_regions(edit pointer: Pointer, regions: List<Region>, later: [Action]) -> Bool {
  claim if result { regions.any(region => region.has(pointer.position())) }
  claim if result {
    pointer.confinement() == desk.still_showing(regions, pointer.screens())
  }

  pointer.confine(regions) catch _ { return false }
  for action in later {
    invariant pointer.desk.all_regions == regions

    if action is :confine(_) | :confine_to_rectangles(_) | :release { return false }
    _ = perform(edit pointer, action) catch _ { false }
    if not any_shows(regions, pointer.screens()) { return false }
  }

  true
}

// While the pointer is confined to rectangles and the screens don't change, its point is inside
// one.
pub fn leaves_rectangles(edit pointer: Pointer, rectangles: [LayoutRect], later: [Action]) -> Bool {
  claim not result

  pointer.confine_to_rectangles(rectangles) catch _ { return false }
  spec confined = pointer
  for action in later {
    invariant identical(pointer.desk, confined.desk)

    if action is not :move(_) | :warp(_) | :warp_to_point(_) | :configure(_) { break }
    _ = perform(edit pointer, action) catch _ { false }
  }

  not (pointer.point() is some(point) and rectangles.any(rectangle => rectangle.has(point)))
}

fn any_shows(regions: [Region], screens: [Screen]) -> Bool {
  regions.any(region => screens.any(each => each.cover(region) is not none))
}

// ---- Echoes of the pointer's own point

// However often it's done, warping to the pointer's own point is never refused, and changes
// nothing. Like any warp, it only notices if new settings have left the pointer outside a fired
// corner's margin.
pub fn echoes(edit pointer: Pointer, count: Size) {
  spec start = old pointer
  claim succeeds and is_undisturbed(pointer, start)

  for _ in 0..count {
    invariant is_undisturbed(pointer, start)

    if pointer.point() is some(point) { pointer.warp_to_point(point) }
  }
}

spec fn is_undisturbed(pointer: Pointer, start: Pointer) -> Bool {
  identical(pointer.desk, start.desk)
    and pointer.settings == start.settings
    and (pointer.place == start.place
      and pointer.effort == start.effort
      and pointer.heading == start.heading)
    and (pointer.latch == start.latch
      or (start.latch is :fired(hot) and not start.is_by(hot) and pointer.latch == :ready))
}

// ---- Going back to a screen that returns

// When its screen goes, a pointer that isn't waiting for another is put back by the first call that
// brings that screen back, unless the place is outside its confinement then. Anything may be done
// in between, except to move or warp it to another pixel. Returns whether the screen came back.
pub fn comes_back(edit pointer: Pointer, without: List<Screen>, later: [Action]) -> Bool {
  proved require pointer.bookmark is none
  spec start = (old pointer).here()
  claim if result and start.is_allowed_on(pointer.desk) { pointer.is_back_at(start) }

  id = pointer.position().screen
  _ = pointer.arrange(without) catch _ { return false }
  if pointer.screens().any(each => each.id == id) { return false }
  for action in later {
    invariant identical(pointer.bookmark, start)

    if moves_or_warps(edit pointer, action) { return false }
    if pointer.screens().any(each => each.id == id) { return true }
  }

  false
}

// Once the pointer has been moved or warped to another pixel, no returning screen sends it back to
// a place from before that. A later change of screens leaves it on its pixel if it can, or sends it
// to the nearest point if its screen has gone, or else puts it back where it has rested since.
// Returns the pointer after each call from that one on, but the last.
pub fn stays_since_moving(
  edit pointer: Pointer,
  first: Action,
  later: [Action],
  last: Action,
) -> List<Pointer> {
  proved require last is :arrange(_) | :plug(_) | :unplug(_)
  claim if result.last() is some(before) {
    (pointer.is_rescued(before)
        and if pointer.has_room_for(before) { pointer.position() == before.position() })
      or any since in result { pointer.is_back_at(since.here()) }
  }

  if not moves_or_warps(edit pointer, first) { return [] }
  var states: List<Pointer> = [pointer]
  for action in later {
    invariant identical(states.last(), pointer)
    invariant if pointer.bookmark is some(waiting) {
      any since in states { identical(since.here(), waiting) }
    }

    _ = perform(edit pointer, action) catch _ { false }
    states.push(pointer)
  }

  _ = perform(edit pointer, last) catch _ { false }
  states
}

// Unplugging and plugging back a screen that the pointer isn't on, and isn't waiting for, never
// changes its pixel, even if the screen comes back changed.
pub fn is_moved_by_another_screen(edit pointer: Pointer, other: Screen) -> Bool {
  proved require other.id != pointer.position().screen
  claim not result

  start = pointer.position()

  // It's never waiting for a screen that's there to be unplugged.
  _ = pointer.unplug(other.id) catch _ { return pointer.position() != start }
  proof has_room_on_same_screen(old pointer, pointer)
  if pointer.position() != start { return true }
  spec unplugged = pointer
  _ = pointer.plug(other) catch _ { return pointer.position() != start }
  proof has_room_on_same_screen(unplugged, pointer)
  pointer.position() != start
}

// Performs an action, and returns whether it was a movement or a warp to another pixel.
fn moves_or_warps(edit pointer: Pointer, action: Action) -> Bool {
  before = pointer.position()
  _ = perform(edit pointer, action) catch _ { false }
  action is :move(_) | :warp(_) | :warp_to_point(_) and pointer.position() != before
}

// A change of screens that keeps the pointer's screen keeps the region that it's in.
proof fn has_room_on_same_screen(before: Pointer, after: Pointer) {
  require any each in after.screens() { identical(each, before.current_screen()) }
  require after.confinement() == desk.still_showing(before.desk.all_regions, after.screens())
  claim after.has_room_for(before)

  prove every region in before.confinement() {
    if region.has(before.position()) {
      screen.shows(region, before.current_screen())
        and before.desk.all_regions.has(region)
        and after.confinement().has(region)
    }
  }
}

// ---- Helpers for several subjects

// Returns whether a corner fired.
fn perform(edit pointer: Pointer, action: Action) -> Bool {
  claim if action is not :confine(_) | :confine_to_rectangles(_) | :release {
    pointer.desk.showing_regions
        == desk.still_showing(old pointer.desk.all_regions, pointer.desk.screens)
      and (pointer.desk.showing_regions.is_empty()
        or pointer.desk.all_regions == old pointer.desk.all_regions)
  }

  claim action is :move(_) or pointer.last_moved_at == old pointer.last_moved_at

  match action {
    :move(movement) => return pointer.move(movement.dx, movement.dy, movement.now).fired is not none
    :warp(position) => pointer.warp(position)
    :warp_to_point(point) => pointer.warp_to_point(point)
    :confine(regions) => pointer.confine(regions)
    :confine_to_rectangles(rectangles) => pointer.confine_to_rectangles(rectangles)
    :release => pointer.release()
    :arrange(screens) => _ = pointer.arrange(screens)
    :plug(added) => _ = pointer.plug(added)
    :unplug(id) => _ = pointer.unplug(id)
    :configure(settings) => pointer.configure(settings)
  }

  false
}

spec fn course_of(pointer: Pointer, movement: Movement) -> Course {
  pointer.course(movement.dx, movement.dy, movement.now)
}

// Where the walk of a course starts from.
spec fn walker_of(pointer: Pointer, course: Course) -> Walker {
  course.start(pointer.place, pointer.reset_if_clock_went_back(course.now).effort)
}

spec fn length_of(movement: Movement) -> Int { movement.dx.abs() + movement.dy.abs() }

// How far a movement goes in a direction. It's negative if it goes the opposite way.
spec fn part_of(movement: Movement, direction: Direction) -> Int {
  match direction {
    :left => -movement.dx
    :right => movement.dx
    :up => -movement.dy
    :down => movement.dy
  }
}

// The clock never goes back, and no pause is longer than max_pause.
spec fn is_steady(pushes: [Movement], settings: Settings) -> Bool {
  every i in 1..pushes.size {
    0s <= pushes[i].now - pushes[i - 1].now <= settings.max_pause
  }
}

// Carries a pointer between screens of different sizes and densities, by where they really stand.
//
// This file has the calls. state.stet has a Pointer's fields, and the claims that all calls keep.

pub module

// A panic here would take down the program that drives the screens.
must not panic

part state

import ./bookmark { Bookmark }
import ./desk { Desk, Place, fits_confinement }
import ./effort { Effort }
import ./geometry { Point }
import ./heading { Heading }
import ./latch { Arrival, HotCorner, Latch }
import ./layout
import ./monitor
import ./problem
import ./route
import ./screen
import ./settings
import ./stroke { Stroke }
import ./trace
import ./walk { Course, no_progress }

pub type Axis = geometry.Axis
pub type Corner = geometry.Corner
pub type Crossing = trace.Crossing
pub type Direction = geometry.Direction
pub type LayoutPoint = layout.LayoutPoint
pub type LayoutRect = layout.LayoutRect
pub type Length = geometry.Length
pub type Micrometers = geometry.Coordinate
pub type Monitor = monitor.Monitor
pub type Position = screen.Position
pub type Problem = problem.Problem
pub type Region = screen.Region
pub type Screen = screen.Screen
pub type ScreenId = problem.ScreenId
pub type Settings = settings.Settings

// What came of a movement. The crossings are in the order that they happened. A corner that fired
// is on the screen where the pointer now is.
pub data Outcome { position: Position, crossings: List<Crossing>, fired: Corner? }

// What came of a change to the screens. A confinement ends when none of its regions shows.
pub data Rearrangement { position: Position, has_ended_confinement: Bool }

// Returns a screen for each monitor, in the same order. Where they stand is a guess, so screens
// that touch in the layout may not lead straight to each other.
pub fn screens_from_layout(monitors: [Monitor]) -> List<Screen> fails Problem {
  claim if succeeds {
    monitor.are_screens_for(result, monitors) and desk.can_stand_together(result)
  }

  monitor.screens_of(monitors)
}

// The pointer starts in the middle of the first screen.
pub fn Pointer.new(take screens: List<Screen>, settings: Settings = Settings {}) -> Pointer
    fails Problem {
  claim succeeds == desk.can_stand_together(old screens)
  claim if succeeds {
    identical(result.screens(), old screens) and result.settings == settings
  }

  claim if succeeds { result.confinement().is_empty() and result.bookmark is none }

  new_desk = Desk(screens)
  first = new_desk.screens[0]
  middle = Position { screen: first.id, x: first.columns() / 2, y: first.rows() / 2 }
  Pointer {
    settings,
    desk: new_desk,
    place: new_desk.place_of(middle),
    effort: Effort(),
    heading: Heading(),
    latch: :ready,
  }
}

pub fn Pointer.configure(edit self, settings: Settings) {
  claim identical(self, Pointer { ..old self, settings })

  @settings = settings
}

pub fn Pointer.screens(self) -> [Screen] { @desk.screens }

pub fn Pointer.position(self) -> Position {
  claim @screens().any(each => each.has(result))
  claim fits_confinement(result, @confinement())

  @desk.position_of(@place)
}

// Where the pointer is in the system's layout, unless its screen has no rectangle.
pub fn Pointer.point(self) -> LayoutPoint? { @point_of(@position()) }

// Returns the unit of the layout that holds a pixel's middle. It's none if there's no such pixel,
// or its screen has no rectangle.
pub fn Pointer.point_of(self, position: Position) -> LayoutPoint? {
  claim (result is not none)
    == @screens().any(each => each.has(position) and each.rectangle() is not none)
  claim if result is some(point) {
    any each in @screens() { each.is_point_of(position, point) }
  }

  (try @desk.screens.first_where(each => each.id == position.screen)).point_of(position)
}

// Moves the pointer by a physical distance, sliding along whatever is in its way. now is the
// movement's time, on any clock that the caller keeps to.
pub fn Pointer.move(edit self, dx: Micrometers, dy: Micrometers, now: Duration) -> Outcome {
  claim terminates
  claim result.position == @position()
  claim route.respects_barriers(@desk, (old self).position(), result.crossings, result.position)
  claim every crossing in result.crossings { route.keeps_height(@desk, @settings, crossing) }
  claim @confinement() == (old self).confinement()

  // However fast it is, a movement does just what its steps would do one micrometer at a time.
  spec start = (old self).reset_if_clock_went_back(now)
  spec walked = (old self).course(dx, dy, now).walk(old @place, start.effort)
  claim @place == walked.place and @effort == walked.effort and result.crossings == walked.crossings
  claim @heading == start.heading.after(dx, dy, now) and @last_moved_at == now

  claim if result.fired is some(corner) {
    hot = HotCorner { screen: result.position.screen, corner }
    @has_fired(hot)
      and @is_in(hot, @settings.corner_size)
      and @current_screen().hot_corners.has(corner)
  }

  // Nothing fires while a corner is quiet, and only firing makes one quiet.
  claim if @must_stay_quiet(old self) { result.fired is none }
  claim if result.fired is none and @latch is :fired(hot) { (old self).has_fired(hot) }

  // A corner fires just when a movement that pushes on it, and ends in it, completes a push.
  claim (result.fired is not none)
    == (walked.corner is some(hot)
      and @is_in(hot, @settings.corner_size)
      and not @must_stay_quiet(old self)
      and start.latch.is_tripped_by(hot, walked.pressed, now, @settings))

  // Nobody knows how long the pause was if the clock has gone back.
  if now < @last_moved_at {
    @effort = Effort()
    @heading = Heading()
    @latch = @latch.without_push()
  }

  @last_moved_at = now
  spec course = @course(dx, dy, now)
  proof walk.presses_only_hot_corners(course, course.start(@place, @effort), no_progress())

  @heading = @heading.after(dx, dy, now)
  path = trace.follow(Stroke(dx, dy), @heading, @desk, @settings, now, @place, @effort)
  if @bookmark is not none and @desk.position_of(path.place) != @position() { @bookmark = none }
  @place = path.place
  @effort = path.effort

  current = @desk.screens[@place.screen]
  arrival = Arrival { awaited: @bookmark?.screen.id }
  @latch.arrive(current, @place.point, arrival, @settings)
  fired = @latch.press(current, @place.point, path.pressure, now, @settings)
  Outcome { position: @position(), crossings: path.crossings, fired }
}

// Puts the pointer straight on a pixel, as a program or a tablet does. Barriers don't stop it.
pub fn Pointer.warp(edit self, position: Position) fails Problem {
  claim succeeds
    == (@screens().any(each => each.has(position)) and fits_confinement(position, @confinement()))

  claim if succeeds { @position() == position }
  claim @confinement() == (old self).confinement()

  // Going to the middle of its own pixel would undo a slow movement, or back off from an edge.
  // Staying where it is could only change a latch that's in use, so this skips put, which would
  // copy the whole desk for each of a system's echoes.
  if position == @position() {
    if @latch is :ready { return }
    arrival = Arrival { has_stayed_put: true, awaited: @bookmark?.screen.id }
    @latch.arrive(@desk.screens[@place.screen], @place.point, arrival, @settings)
    return
  }

  @put(@desk.place_of(position), @desk, :forget)
}

// Warps to the pixel that holds the middle of a unit of the layout.
pub fn Pointer.warp_to_point(edit self, point: LayoutPoint) fails Problem {
  spec is_echo = (old self).point() == point
  claim if is_echo { succeeds and @is_on_same_pixel(old self) }
  claim if not is_echo {
    succeeds == any each in @screens() {
      each.pixel_for(point) is some(position) and fits_confinement(position, @confinement())
    }
  }

  claim if succeeds and not is_echo { @current_screen().is_pixel_of(point, @position()) }
  claim @confinement() == (old self).confinement()

  // Systems echo the pointer's point back, and its unit's middle may be on another pixel.
  @warp(if @point() == point { @position() } else { @desk.pixel_for(point) })
}

// Keeps the pointer inside some regions, in place of any that confined it before. If it's outside
// them, it goes to the nearest point of one.
pub fn Pointer.confine(edit self, take regions: List<Region>) fails Problem {
  claim succeeds
    == (not (old regions).is_empty() and every region in old regions {
      any each in @screens() { screen.shows(region, each) }
    })

  claim if succeeds {
    @confinement() == old regions
      and @desk.all_regions == old regions
      and @is_nearest_to(old @place.point)
  }

  confined = @desk.confined(regions)
  @put(confined.nearest(@place.point), confined, :keep)
}

// Confines the pointer to the pixels whose points are inside some rectangles of the layout. The
// confinement stays with those pixels if the layout changes.
pub fn Pointer.confine_to_rectangles(edit self, rectangles: [LayoutRect]) fails Problem {
  claim succeeds
    == (not rectangles.is_empty()
      and every rectangle in rectangles { @desk.has_pixel_in(rectangle) })

  claim if succeeds {
    @desk.are_pixels_in(@confinement(), rectangles) and @desk.all_regions == @confinement()
  }

  claim if succeeds {
    not @confinement().is_empty() and @is_nearest_to(old @place.point)
  }

  @confine(@desk.regions_for(rectangles))
}

pub fn Pointer.release(edit self) {
  claim @confinement().is_empty() and @position() == (old self).position()

  @desk.release()
}

// The regions that show, in the order that they were given. It's empty while the pointer is free.
pub fn Pointer.confinement(self) -> [Region] { @desk.showing_regions }

// Replaces all the screens. The pointer moves with its screen, or if that has gone, to the nearest
// point where it's allowed. It goes back when that screen returns, unless the place is outside its
// confinement then, or it has been moved or warped to another pixel since.
pub fn Pointer.arrange(edit self, take screens: List<Screen>) -> Rearrangement fails Problem {
  claim succeeds == desk.can_stand_together(old screens)
  claim if succeeds {
    identical(@screens(), old screens) and @is_reported(result, old self)
  }

  claim if succeeds and not @is_due_back(old self) { @is_rescued(old self) }

  rearranged = @desk.rearranged(screens)
  has_ended_confinement =
    rearranged.showing_regions.is_empty() and not @desk.showing_regions.is_empty()

  // The pointer wants the place that it's waiting for, or else the one that it has.
  wanted = match @bookmark {
    some(waiting) => waiting.place_on(rearranged)
    none => @here().place_on(rearranged)
  }

  // Going back mustn't take it out of a confinement.
  if wanted is some(place) and rearranged.allows(place) {
    @put(place, rearranged, :forget)
  } else {
    @put(
      @desk.carry(@place, rearranged),
      rearranged,
      if wanted is none { :remember } else { :abandon },
    )
  }

  Rearrangement { position: @position(), has_ended_confinement }
}

// Adds a screen, or replaces the one that has its id.
pub fn Pointer.plug(edit self, take added: Screen) -> Rearrangement fails Problem {
  spec before = old @desk.screens
  spec replaced = before.find_where(each => each.id == (old added).id)
  claim succeeds == every other in before {
    other.id == (old added).id or desk.are_apart(other, old added)
  }

  claim if succeeds { @is_reported(result, old self) }
  claim if succeeds {
    match replaced {
      some(index) => identical(@screens(), before.with_item_at(index, old added))
      none => identical(@screens(), before + [old added])
    }
  }

  var screens = copy @desk.screens
  match screens.find_where(each => each.id == added.id) {
    some(index) => screens[index] = added
    none => screens.push(added)
  }

  @arrange(screens)
}

// Fails with :no_screens for the last screen, since the pointer would have nowhere to be.
pub fn Pointer.unplug(edit self, id: ScreenId) -> Rearrangement fails Problem {
  spec before = old @desk.screens
  spec removed = before.find_where(each => each.id == id)
  claim succeeds == (removed is not none and before.size > 1)
  claim if succeeds {
    @is_reported(result, old self) and result.position.screen != id and @is_rescued(old self)
  }

  claim if succeeds and removed is some(at) { identical(@screens(), before.without(at)) }

  index = @desk.index_of(id)
  var screens = copy @desk.screens
  _ = screens.remove(index)
  @arrange(screens)
}

// What placing the pointer does to its bookmark.
type Marking =
  | keep
  | remember  // The screen that it wants has gone. Only the first such place is remembered.
  | forget    // It's going just where it was asked to, or where it wants to be.
  | abandon   // The screen that it wants is there, but the place is outside its confinement.

// Every change of place that isn't a movement comes through here. A push carries on if the pointer
// stays where it is, so that a caller can update its screens or its confinement on every frame.
fn Pointer.put(edit self, place: Place, take new_desk: Desk, marking: Marking) {
  proved require new_desk.allows(place)
  proved require match marking {
    :keep => if @bookmark is some(waiting) { not new_desk.has_screen(waiting.screen.id) }
    :remember => not new_desk.has_screen((@bookmark else @here()).screen.id)
    :forget | :abandon => true
  }

  abandoned = if marking == :abandon { @bookmark?.screen.id } else { none }
  match marking {
    :keep => {}
    :remember => if @bookmark is none { @bookmark = @here() }
    :forget | :abandon => @bookmark = none
  }

  if place.point != @place.point {
    @effort = Effort()
    @heading = Heading()
  }

  // Another screen may have taken this one's place, and a push doesn't pass to an edge elsewhere.
  before = @desk.screens[@place.screen]
  after = new_desk.screens[place.screen]
  @effort.keep_shared_edges(before.frame(), after.frame())

  has_stayed_put = place.point == @place.point and after.has_same_pixels(before)
  arrival = Arrival { has_stayed_put, awaited: @bookmark?.screen.id, abandoned }
  @latch.arrive(after, place.point, arrival, @settings)

  @desk = new_desk
  @place = place
}

// The pointer's place, as it would be remembered.
internal fn Pointer.here(self) -> Bookmark {
  Bookmark { screen: @desk.screens[@place.screen], point: @place.point }
}

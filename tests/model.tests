// A slow, plain pointer that takes every micrometer separately. It's written from the rules in
// README.md and NOTES.md, and borrows only the package's records for settings and results.
import pointer {
  Corner, Crossing, Direction, LayoutPoint, LayoutRect, Outcome, Position, Rearrangement, Region,
  Settings,
}

// Index 0 is x, and index 1 is y.
pub type Pair = [Int; 2]

pub fn map_pair(pair: Pair, change: fn(Int) -> Int) -> Pair { [change(pair[0]), change(pair[1])] }

pub data Fence { axis: Int, at: Int, first: Int, count: Int }

pub data Button { first: Pair, count: Pair, resistance: Int }

// A push on the edge whose outermost micrometer is at edge.
pub data Shove { edge: Int, distance: Int, latest: Duration }

// The model's own version of the package's Screen.
pub data ModelScreen {
  id: Int,
  pixels: Pair,
  start: Pair,
  size: Pair,
  fences: List<Fence>,
  buttons: List<Button>,
  corners: List<Corner>,
  rectangle: LayoutRect? = none,
}

pub data Model {
  screens: List<ModelScreen>,
  settings: Settings,
  on: ModelScreen,
  point: Pair,

  // All that the latest confinement was given, until it ends.
  regions: List<Region> = [],

  // Each edge is followed separately, by its axis and its sign.
  shoves: Map<(Int, Int), Shove> = Map(),

  // When the last movement came.
  clock: Duration? = none,

  // Every movement since the pointer was last placed elsewhere, or the clock went back.
  history: List<(Pair, Duration)> = [],

  // Each corner of each screen is followed separately, with the time of every step pushed into it.
  presses: Map<(Int, Corner), List<Duration>> = Map(),
  spent: Set<(Int, Corner)> = Set(),

  // The screen that the pointer is waiting for, and where it was on that.
  awaited: (ModelScreen, Pair)? = none,
}

fn ModelScreen.end(self, axis: Int) -> Int { @start[axis] + @size[axis] }

fn ModelScreen.edge(self, axis: Int, sign: Int) -> Int {
  if sign < 0 { @start[axis] } else { @end(axis) - 1 }
}

fn ModelScreen.covers(self, point: Pair) -> Bool {
  [0, 1].all(axis => @start[axis] <= point[axis] < @end(axis))
}

fn ModelScreen.pixel(self, point: Pair) -> Pair {
  map_pair([0, 1], axis => (point[axis] - @start[axis]) * @pixels[axis] / @size[axis])
}

fn ModelScreen.position(self, point: Pair) -> Position {
  Position { screen: @id, x: @pixel(point)[0], y: @pixel(point)[1] }
}

fn ModelScreen.nearest(self, point: Pair) -> Pair {
  map_pair([0, 1], axis => point[axis].clamp(@start[axis], @end(axis) - 1))
}

pub fn ModelScreen.middle(self, pixel: Pair) -> Pair {
  map_pair([0, 1], axis => {
    all = List.filled_by(@size[axis], i => @start[axis] + i)
    on_pixel = all.filter(at => @pixel([at, at])[axis] == pixel[axis])
    on_pixel[on_pixel.size / 2]
  })
}

// A length is cut evenly into cells, and again into parts. Returns the last cell that starts no
// later than the middle of a part.
fn cell_under(part: Int, parts: Int, cells: Int) -> Int {
  var cell = 0
  while 2 * (cell + 1) * parts <= (2 * part + 1) * cells { cell += 1 }
  cell
}

pub fn ModelScreen.point_of(self, pixel: Pair) -> LayoutPoint? {
  rectangle = try @rectangle
  LayoutPoint {
    x: rectangle.left + cell_under(pixel[0], @pixels[0], rectangle.width),
    y: rectangle.top + cell_under(pixel[1], @pixels[1], rectangle.height),
  }
}

pub fn ModelScreen.pixel_for(self, point: LayoutPoint) -> Pair? {
  rectangle = try @rectangle
  if not is_inside(point, rectangle) { return none }
  [
    cell_under(point.x - rectangle.left, rectangle.width, @pixels[0]),
    cell_under(point.y - rectangle.top, rectangle.height, @pixels[1]),
  ]
}

pub fn is_inside(point: LayoutPoint, rectangle: LayoutRect) -> Bool {
  rectangle.left <= point.x < rectangle.left + rectangle.width
    and rectangle.top <= point.y < rectangle.top + rectangle.height
}

// Tries every pixel.
pub fn ModelScreen.region_for(self, rectangle: LayoutRect) -> Region? {
  inside = List
    .filled_by(@pixels[0] * @pixels[1], i => [i % @pixels[0], i / @pixels[0]])
    .filter(pixel => @point_of(pixel) is some(point) and is_inside(point, rectangle))

  [left, top] = try inside.first()
  [right, bottom] = try inside.last()
  Region { screen: @id, left, top, width: right - left + 1, height: bottom - top + 1 }
}

pub fn ModelScreen.shares_a_unit(self, other: ModelScreen) -> Bool {
  (some(mine), some(theirs)) = (@rectangle, other.rectangle) else return false
  mine.width.any_below(x => mine.height.any_below(y => {
    is_inside(LayoutPoint { x: mine.left + x, y: mine.top + y }, theirs)
  }))
}

fn ModelScreen.gap(self, other: ModelScreen, axis: Int, sign: Int) -> Int {
  if sign > 0 { other.start[axis] - @end(axis) } else { @start[axis] - other.end(axis) }
}

fn ModelScreen.shares(self, other: ModelScreen, axis: Int) -> Bool {
  @start[axis] < other.end(axis) and other.start[axis] < @end(axis)
}

pub fn ModelScreen.overlaps(self, other: ModelScreen) -> Bool {
  @shares(other, 0) and @shares(other, 1)
}

// Whether a barrier lies between a point on the screen and the next one, which may be off it.
fn ModelScreen.stops(self, point: Pair, axis: Int, sign: Int) -> Bool {
  here = @pixel(point)
  next = stepped(point, axis, sign)
  there = if @covers(next) { @pixel(next)[axis] } else { here[axis] + sign }
  @fences.any(fence => {
    fence.axis == axis
      and fence.first <= here[1 - axis] < fence.first + fence.count
      and (here[axis] < fence.at) != (there < fence.at)
  })
}

fn stepped(point: Pair, axis: Int, sign: Int) -> Pair {
  var next = point
  next[axis] += sign
  next
}

fn direction(axis: Int, sign: Int) -> Direction {
  if axis == 0 {
    if sign < 0 { :left } else { :right }
  } else if sign < 0 {
    :up
  } else {
    :down
  }
}

pub fn Model.position(self) -> Position { @on.position(@point) }

pub fn Model.layout_point(self) -> LayoutPoint? { @on.point_of(@on.pixel(@point)) }

pub fn Model.confinement(self) -> List<Region> {
  @regions.filter(region => @screens.any(screen => screen.shows(region)))
}

pub fn Model.allows(self, screen: ModelScreen, point: Pair) -> Bool {
  [x, y] = screen.pixel(point)
  @regions.is_empty() or @regions.any(region => shows(region, screen.id, x, y))
}

fn shows(region: Region, id: Int, x: Int, y: Int) -> Bool {
  region.screen == id
    and region.left <= x < region.left + region.width
    and region.top <= y < region.top + region.height
}

// Forgetting the place without going back counts as leaving its corner.
fn Model.give_up_waiting(edit self) {
  (gone, _) = @awaited.take() else return
  @spent.retain(key => key.0 != gone.id)
}

pub fn Model.warp(edit self, screen: ModelScreen, pixel: Pair) {
  before = (@on, @point)
  if screen.id != @on.id or pixel != @on.pixel(@point) {
    @point = screen.middle(pixel)
    @give_up_waiting()
  }

  @on = screen
  @was_placed(before)
}

// A warp to the pointer's own point.
pub fn Model.echo(edit self) { @warp(@on, @on.pixel(@point)) }

pub fn Model.confine(edit self, take regions: List<Region>) {
  before = (@on, @point)
  @regions = regions
  @settle()
  @was_placed(before)
}

pub fn Model.arrange(edit self, take screens: List<ModelScreen>) -> Rearrangement {
  before = (@on, @point)
  was_confined = not @regions.is_empty()
  @screens = screens
  if @confinement().is_empty() { @regions.clear() }
  if @awaited is none and @screens.all(screen => screen.id != @on.id) { @awaited = (@on, @point) }

  if @awaited is some((gone, point))
      and @screens.first_where(screen => screen.id == gone.id) is some(back) {
    if @allows(back, gone.carry(point, back)) {
      @on = gone
      @point = point
      @awaited = none
    } else {
      @give_up_waiting()
    }
  }

  if @screens.first_where(screen => screen.id == @on.id) is some(moved) {
    @point = @on.carry(@point, moved)
  }

  @settle()
  @was_placed(before)
  Rearrangement {
    position: @position(),
    has_ended_confinement: was_confined and @regions.is_empty(),
  }
}

// Where a point goes when the screen is described anew.
fn ModelScreen.carry(self, point: Pair, moved: ModelScreen) -> Pair {
  pixel = @pixel(point)
  var carried = point
  for axis in [0, 1] {
    carried[axis] =
      moved.start[axis] + (point[axis] - @start[axis]) * moved.size[axis] / @size[axis]
    while moved.pixels[axis] == @pixels[axis] and moved.pixel(carried)[axis] != pixel[axis] {
      carried[axis] += (pixel[axis] - moved.pixel(carried)[axis]).sign()
    }
  }

  carried
}

fn ModelScreen.shows(self, region: Region) -> Bool {
  @pixels[0].any_below(x => @pixels[1].any_below(y => shows(region, @id, x, y)))
}

// Tries every micrometer of every screen. A tie goes to the first screen, and its first region.
fn Model.settle(edit self) {
  start = @point
  var best = (Int.max_value(), 0, 0)
  for index, screen in @screens {
    for x in screen.start[0]..screen.end(0) {
      for y in screen.start[1]..screen.end(1) {
        if not @allows(screen, [x, y]) { continue }
        [column, row] = screen.pixel([x, y])
        first_region = @regions.find_where(region => shows(region, screen.id, column, row)) else 0
        rank = ((x - start[0]).pow(2) + (y - start[1]).pow(2), Int(index), Int(first_region))
        if rank < best {
          best = rank
          @on = screen
          @point = [x, y]
        }
      }
    }
  }
}

pub fn Model.move(edit self, by_amount: Pair, now: Duration) -> Outcome {
  @shoves.retain((_, shove) => 0s <= now - shove.latest <= @settings.max_pause)
  if @clock is some(time) and now < time {
    @shoves.clear()
    @presses.clear()
    @history.clear()
  }

  @clock = now
  @history.push((by_amount, now))

  counts = map_pair(by_amount, amount => amount.abs())
  signs = map_pair(by_amount, amount => amount.sign())

  // Step k of n is due at time k / n, which is scaled here to be a whole number.
  var steps = List<(Int, Int)>()
  for axis in [0, 1] {
    for k in 1..=counts[axis] { steps.push((k * counts[1 - axis], axis)) }
  }

  steps.sort()
  start = @position()
  var crossings = List<Crossing>(), pressed = List<(Int, Corner)>()
  for (_, axis) in steps {
    heading = @heading(axis, signs, now)
    if @corner_ahead(axis, signs[axis]) is some(corner) and not @leads_diagonally(axis, heading) {
      pressed.push((@on.id, corner))
    } else if @step(axis, heading, now) is some(crossing) {
      crossings.push(crossing)
    }
  }

  if @position() != start { @give_up_waiting() }
  @leave_corners()
  Outcome { position: @position(), crossings, fired: @press(pressed, now) }
}

// A step with no way out takes the way that it would have in a diagonal movement, if that's to a
// diagonal screen.
fn Model.heading(self, axis: Int, signs: Pair, now: Duration) -> Pair {
  side = 1 - axis
  if signs[side] != 0 or @on.covers(stepped(@point, axis, signs[axis])) { return signs }
  (amount, time) = @history.last_where(movement => movement.0[side] != 0) else return signs
  if now - time > @settings.max_pause or @way_out(axis, signs) is not none { return signs }
  diagonal = stepped(signs, side, amount[side].sign())
  if @leads_diagonally(axis, diagonal) { diagonal } else { signs }
}

fn sides(corner: Corner) -> Pair {
  match corner {
    :top_left => [-1, -1]
    :top_right => [1, -1]
    :bottom_left => [-1, 1]
    :bottom_right => [1, 1]
  }
}

fn Model.is_in(self, key: (Int, Corner), size: Int) -> Bool {
  (id, corner) = key
  id == @on.id and [0, 1].all(axis => {
    pixel = @on.pixel(@point)[axis]
    depth = if sides(corner)[axis] < 0 { pixel } else { @on.pixels[axis] - 1 - pixel }
    depth == 0
      or (depth < @on.pixels[axis] / 2 and depth * @on.size[axis] < size * @on.pixels[axis])
  })
}

fn Model.corner_ahead(self, axis: Int, sign: Int) -> Corner? {
  if @on.covers(stepped(@point, axis, sign)) { return none }
  corner = try @on.corners.first_where(hot => @is_in((@on.id, hot), @settings.corner_size))
  if sides(corner)[axis] == sign { corner } else { none }
}

fn Model.leave_corners(edit self) {
  size = @settings.corner_size
  @presses = Map.of_pairs(@presses.filter_map((key, times) => if @is_in(key, size) {
    (key, times)
  } else {
    none
  }))

  @spent = Set.of(@spent.keys().filter(key => {
    @is_in(key, size + @settings.corner_margin)
      or (@awaited is some((gone, _)) and gone.id == key.0)
  }))
}

fn Model.press(edit self, pressed: [(Int, Corner)], now: Duration) -> Corner? {
  for key in pressed {
    if not @spent.is_empty() or not @is_in(key, @settings.corner_size) { continue }
    @presses.retain((other, _) => other == key)
    edit times = @presses.get_or_insert(key, [])
    if times.last() is some(last) and not 0s <= now - last <= @settings.max_pause { times.clear() }
    times.push(now)
    if times.size >= @settings.corner_pressure and now - times[0] >= @settings.corner_hold {
      times.clear()
      @spent.add(key)
      return key.1
    }
  }

  none
}

fn Model.step(edit self, axis: Int, signs: Pair, now: Duration) -> Crossing? {
  if @on.stops(@point, axis, signs[axis]) { return none }
  next = stepped(@point, axis, signs[axis])
  if @on.covers(next) {
    if @allows(@on, next) {
      @point = next
      if (@point[axis] - @on.edge(axis, -signs[axis])).abs() > @settings.edge_slack {
        _ = @shoves.swap_remove((axis, -signs[axis]))
      }
    }

    return none
  }

  target = try @way_out(axis, signs)
  sign = signs[axis]
  pushed = @shoves.get((axis, sign))?.distance else 0
  if pushed < @resistance() {
    @shoves[(axis, sign)] = Shove { edge: @point[axis], distance: pushed + 1, latest: now }
    return none
  }

  @shoves.clear()
  from = @position()
  @point = target.nearest(@point)
  @on = target
  Crossing { from, to: @position(), direction: direction(axis, signs[axis]) }
}

fn Model.way_out(self, axis: Int, signs: Pair) -> ModelScreen? {
  target = try @neighbor(axis, signs)
  if @gives_way(target, axis, signs) or @is_fenced_off(target, axis, signs[axis]) { return none }
  if @allows(target, target.nearest(@point)) { target } else { none }
}

fn Model.leads_diagonally(self, axis: Int, signs: Pair) -> Bool {
  @way_out(axis, signs) is some(target) and not @on.shares(target, 1 - axis)
}

fn Model.resistance(self) -> Int {
  near = @on.buttons.filter(button => [0, 1].all(axis => @is_near(button, axis)))
  max(@settings.edge_resistance, near.map(button => button.resistance).max() else 0)
}

fn Model.is_near(self, button: Button, axis: Int) -> Bool {
  @on.size[axis].any_below(offset => {
    at = @on.start[axis] + offset
    0 <= @on.pixel([at, at])[axis] - button.first[axis] < button.count[axis]
      and (at - @point[axis]).abs() <= @settings.control_reach
  })
}

// Notices that the pointer was placed, and not moved, since it was at a point of a screen.
fn Model.was_placed(edit self, before: (ModelScreen, Pair)) {
  (screen, point) = before
  if @point != point {
    @shoves.clear()
    @history.clear()
  }

  @shoves.retain((key, shove) => shove.edge == @on.edge(key.0, key.1))
  presses = copy @presses
  @leave_corners()
  if @position() == screen.position(point)
      and (@on.pixels, @on.start, @on.size) == (screen.pixels, screen.start, screen.size) {
    @presses = presses
  }
}

// Walks along the edge until it's level with the landing, and then over to it.
fn Model.is_fenced_off(self, target: ModelScreen, axis: Int, sign: Int) -> Bool {
  side = 1 - axis
  landing = target.nearest(@point)
  toward = (landing[side] - @point[side]).sign()
  var walker = @point
  while walker[side] != landing[side] {
    if @on.stops(walker, side, toward) { return true }
    if not @on.covers(stepped(walker, side, toward)) {
      if target.stops(landing, side, -toward) { return true }
      break
    }

    walker[side] += toward
  }

  @on.stops(walker, axis, sign) or target.stops(landing, axis, -sign)
}

fn Model.neighbor(self, axis: Int, signs: Pair) -> ModelScreen? {
  side = 1 - axis
  is_in_corner = not @on.covers(stepped(@point, side, signs[side]))
  @screens
    .filter(other => @is_in_reach(other, axis, signs))
    .filter(other => @on.shares(other, side) or (is_in_corner and @is_in_reach(other, side, signs)))
    .filter(other => @shift(other, side) <= @settings.max_shift)
    .min_by(other => (@shift(other, side), @on.gap(other, axis, signs[axis])))
}

// Whether the target lies diagonally, and isn't wholly in front of what the other edge leads
// straight to.
fn Model.gives_way(self, target: ModelScreen, axis: Int, signs: Pair) -> Bool {
  side = 1 - axis
  if @on.shares(target, side) { return false }
  ahead = @screens
    .filter(other => @is_in_reach(other, side, signs) and @shift(other, axis) == 0)
    .min_by(other => @on.gap(other, side, signs[side]))

  ahead is some(other) and target.gap(other, side, signs[side]) < 0
}

fn Model.is_in_reach(self, other: ModelScreen, axis: Int, signs: Pair) -> Bool {
  0 <= @on.gap(other, axis, signs[axis]) <= @settings.max_gap
}

fn Model.shift(self, other: ModelScreen, axis: Int) -> Int {
  (other.nearest(@point)[axis] - @point[axis]).abs()
}

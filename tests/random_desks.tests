// Runs the package and the model side by side. The desks are a few dozen micrometers wide, so that
// the pointer often meets edges, ties and pixel boundaries exactly.
import pointer { Corner, LayoutPoint, LayoutRect, Pointer, Position, Region, Screen, Settings }
import random { Rng }
import ./model { Button, Fence, Model, ModelScreen, Pair, is_inside, map_pair }

fn between(edit rng: Rng, low: Int, high: Int) -> Int { low + rng.below(high - low + 1) }

fn pair_below(edit rng: Rng, limits: Pair) -> Pair { [rng.below(limits[0]), rng.below(limits[1])] }

// Two thirds of the barriers are on an edge, and some hang off the end of their screen.
fn any_fence(edit rng: Rng, pixels: Pair) -> Fence {
  axis = rng.below(2)
  at = [0, pixels[axis], rng.below(pixels[axis])][rng.below(3)]
  first = between(edit rng, -1, pixels[1 - axis] - 1)
  Fence { axis, at, first, count: between(edit rng, 2, pixels[1 - axis] + 1) }
}

// Half of the screens are on a grid, so that they touch and line up.
fn any_screen(edit rng: Rng, id: Int) -> ModelScreen {
  unit = if rng.below(2) == 0 { 1 } else { 8 }
  start = map_pair([0, 1], _ => between(edit rng, -24 / unit, 24 / unit) * unit)
  size = map_pair([0, 1], _ => between(edit rng, 1, 24 / unit) * unit)
  pixels = map_pair(size, length => between(edit rng, 1, length))
  fences = List.filled_by(rng.below(4), _ => any_fence(edit rng, pixels))
  buttons = List.filled_by(rng.below(3), _ => Button {
    first: pair_below(edit rng, pixels),
    count: map_pair(pixels, limit => between(edit rng, 1, limit)),
    resistance: rng.below(30),
  })

  corners = any_corners(edit rng)
  rectangle = if rng.below(8) == 0 { none } else { any_rectangle(edit rng) }
  ModelScreen { id, pixels, start, size, fences, buttons, corners, rectangle }
}

// It has nothing to do with where a screen stands, or how many pixels it has.
fn any_rectangle(edit rng: Rng) -> LayoutRect {
  [left, top] = map_pair([0, 1], _ => between(edit rng, -20, 20))
  LayoutRect { left, top, width: between(edit rng, 1, 16), height: between(edit rng, 1, 16) }
}

fn any_corners(edit rng: Rng) -> List<Corner> { Corner.all.filter(_ => rng.below(3) == 0) }

fn any_screens(edit rng: Rng) -> List<ModelScreen> {
  var screens = List<ModelScreen>()
  for id in 0..between(edit rng, 1, 8) {
    var screen = any_screen(edit rng, id)
    if screens.any(other => other.shares_a_unit(screen)) { screen.rectangle = none }
    if not screens.any(other => other.overlaps(screen)) { screens.push(screen) }
  }

  screens
}

fn any_limit(edit rng: Rng) -> Int {
  if rng.below(2) == 0 { 1000 } else { rng.below(12) }
}

fn any_settings(edit rng: Rng) -> Settings {
  Settings {
    max_gap: any_limit(edit rng),
    max_shift: any_limit(edit rng),
    edge_resistance: rng.below(2) * rng.below(9),
    edge_slack: rng.below(3) * rng.below(12),
    control_reach: rng.below(4),
    corner_size: rng.below(5),
    corner_pressure: rng.below(40),
    corner_hold: rng.below(8) * 1ms,
    corner_margin: rng.below(4),
    max_pause: between(edit rng, 8, 12) * 1ms,
  }
}

fn screen_of(modeled: ModelScreen) -> Screen {
  [columns, rows] = modeled.pixels
  [left, top] = modeled.start
  [width, height] = modeled.size
  var screen = Screen(modeled.id, columns, rows, left, top, width, height)
  for fence in modeled.fences {
    if fence.axis == 0 {
      screen.add_vertical_barrier(fence.at, fence.first, fence.count)
    } else {
      screen.add_horizontal_barrier(fence.at, fence.first, fence.count)
    }
  }

  for button in modeled.buttons {
    screen.add_control(
      button.first[0],
      button.first[1],
      button.count[0],
      button.count[1],
      button.resistance,
    )
  }

  for corner in modeled.corners { screen.add_hot_corner(corner) }
  if modeled.rectangle is some(rectangle) { screen.set_rectangle(rectangle) }
  screen
}

// The rectangles are those that confine the pointer, until the screens change.
type Twins { pointer: Pointer, model: Model, now: Duration = 0s, rectangles: List<LayoutRect> = [] }

fn Twins.new(screens: List<ModelScreen>, settings: Settings) -> Twins {
  on = screens[0]
  point = on.middle([on.pixels[0] / 2, on.pixels[1] / 2])
  Twins {
    pointer: Pointer(screens.map(screen_of), settings),
    model: Model { screens, settings, on, point },
  }
}

// Makes the same movement a few times, as a hand does, or sends its two axes by turns. Sometimes
// the hand slips or the settings change in between, the pointer's screen is described again or it's
// warped to its own pixel or point, while it's still pushing or has just fired a corner.
fn Twins.move(edit self, edit rng: Rng) {
  [dx, dy] = map_pair([0, 1], _ => {
    reach = [0, 3, 20, 90][rng.below(4)]
    between(edit rng, -reach, reach)
  })

  turns: List<Pair> = if rng.below(4) == 0 { [[dx, 0], [0, dy]] } else { [[dx, dy]] }
  for tick in 0..between(edit rng, 1, 3) * turns.size {
    @now += between(edit rng, -1, 11) * 1ms
    amount = turns[tick % turns.size]
    expect @pointer.move(amount[0], amount[1], @now) == @model.move(amount, @now)
    match rng.below(16) {
      0 | 1 => @configure(any_settings(edit rng))
      2 => @plug(ModelScreen { ..@model.on, corners: any_corners(edit rng) })
      3 => @warp_to(@model.on, [@model.position().x, @model.position().y])
      4 => if @model.layout_point() is some(own) { @warp_to_point(own) }
      5..=7 => {
        slip = map_pair([0, 1], _ => between(edit rng, -6, 6))
        @now += between(edit rng, -3, 3) * 1ms
        expect @pointer.move(slip[0], slip[1], @now) == @model.move(slip, @now)
      }
      8 => @blink(edit rng)
      else => {}
    }
  }
}

// Makes a call that needn't move the pointer, under other settings that only last for that call.
fn Twins.blink(edit self, edit rng: Rng) {
  settings = @model.settings
  @configure(any_settings(edit rng))
  match rng.below(3) {
    0 => @warp_to(@model.on, [@model.position().x, @model.position().y])
    1 => @plug(@model.on)
    else => @confine(edit rng)
  }

  @configure(settings)
}

// Pushes diagonally toward a corner for long enough to fire it.
fn Twins.lean(edit self, corner: Corner) {
  amount: Pair = [30 * corner.x.sign(), 30 * corner.y.sign()]
  for _ in 0..3 {
    @now += 4ms
    expect @pointer.move(amount[0], amount[1], @now) == @model.move(amount, @now)
  }
}

fn Twins.configure(edit self, settings: Settings) {
  @pointer.configure(settings)
  @model.settings = settings
}

fn Twins.warp(edit self, edit rng: Rng) {
  screen = @model.screens[rng.below(@model.screens.size)]
  @warp_to(screen, pair_below(edit rng, screen.pixels))
}

fn Twins.warp_to(edit self, screen: ModelScreen, pixel: Pair) {
  position = Position { screen: screen.id, x: pixel[0], y: pixel[1] }
  if not @model.allows(screen, screen.middle(pixel)) {
    expect @pointer.warp(position) fails :outside_confinement
    return
  }

  @pointer.warp(position)
  @model.warp(screen, pixel)
}

// Picks a point that's in a screen's rectangle, or just outside it.
fn Twins.any_point(self, edit rng: Rng) -> LayoutPoint {
  near = @model.screens[rng.below(@model.screens.size)].rectangle else any_rectangle(edit rng)
  LayoutPoint {
    x: near.left + between(edit rng, -1, near.width),
    y: near.top + between(edit rng, -1, near.height),
  }
}

fn Twins.warp_to_point(edit self, point: LayoutPoint) {
  if @model.layout_point() == point {
    @pointer.warp_to_point(point)
    @model.echo()
    return
  }

  match @model.screens.filter_map(screen => (screen, try screen.pixel_for(point))).first() {
    none => expect @pointer.warp_to_point(point) fails :off_layout
    some((screen, pixel)) if @model.allows(screen, screen.middle(pixel)) => {
      @pointer.warp_to_point(point)
      @model.warp(screen, pixel)
    }
    else => expect @pointer.warp_to_point(point) fails :outside_confinement
  }
}

fn Twins.confine_to_rectangles(edit self, edit rng: Rng) {
  rectangles = List.filled_by(between(edit rng, 1, 3), _ => {
    point = @any_point(edit rng)
    [width, height] = map_pair([0, 1], _ => between(edit rng, 1, 24))
    LayoutRect { left: point.x - rng.below(width), top: point.y - rng.below(height), width, height }
  })

  parts =
    rectangles.map(rectangle => @model.screens.filter_map(screen => screen.region_for(rectangle)))
  if parts.any(regions => regions.is_empty()) {
    expect @pointer.confine_to_rectangles(rectangles) fails :off_layout
    return
  }

  @pointer.confine_to_rectangles(rectangles)
  @model.confine(parts.flat_map(regions => regions))
  @rectangles = rectangles
}

fn Twins.confine(edit self, edit rng: Rng) {
  regions = List.filled_by(between(edit rng, 1, 6), _ => {
    screen = @model.screens[rng.below(@model.screens.size)]
    [left, top] = map_pair(screen.pixels, pixels => between(edit rng, -1, pixels / 2))
    [width, height] = map_pair(screen.pixels, pixels => between(edit rng, 2, pixels + 2))
    Region { screen: screen.id, left, top, width, height }
  })

  @pointer.confine(regions)
  @model.confine(regions)
  @rectangles = []
}

fn Twins.release(edit self) {
  @pointer.release()
  @model.regions = []
  @rectangles = []
}

fn Twins.rearrange(edit self, edit rng: Rng) {
  screens = any_screens(edit rng)
  expect @pointer.arrange(screens.map(screen_of)) == @model.arrange(screens)
  @rectangles = []
}

fn Twins.plug(edit self, added: ModelScreen) {
  clash = @model.screens.first_where(other => {
    other.id != added.id and (other.overlaps(added) or other.shares_a_unit(added))
  })

  if clash is some(other) {
    if other.overlaps(added) {
      expect @pointer.plug(screen_of(added)) fails :overlapping(_, _)
    } else {
      expect @pointer.plug(screen_of(added)) fails :overlapping_rectangles(_, _)
    }

    return
  }

  var screens = @model.screens.map(other => if other.id == added.id { added } else { other })
  if not screens.has(added) { screens.push(added) }
  expect @pointer.plug(screen_of(added)) == @model.arrange(screens)
  @rectangles = []
}

fn Twins.unplug(edit self, id: Int) {
  if @model.screens.size == 1 {
    expect @pointer.unplug(id) fails :no_screens
    return
  }

  expect @pointer.unplug(id) == @model.arrange(@model.screens.filter(screen => screen.id != id))
  @rectangles = []
}

type Call =
  | warp
  | warp_to_point
  | confine
  | confine_to_rectangles
  | release
  | rearrange
  | plug
  | unplug
  | configure

// Every call but a movement. One that's listed twice is drawn twice as often.
const other_calls: List<Call> = [
  :warp,
  :warp,
  :confine,
  :release,
  :release,
  :rearrange,
  :unplug,
  :plug,
  :configure,
  :warp_to_point,
  :confine_to_rectangles,
]

// How likely a movement is, against a call that's listed once. It's drawn about two times in three,
// or about one in five.
table Moving | weight: Int {
  often      | 23
  seldom     | 3
}

// Makes a random call, and checks that the two still agree.
fn Twins.act(edit self, edit rng: Rng, moving: Moving) {
  match other_calls.get(rng.below(other_calls.size + moving.weight)) {
    some(:warp) => @warp(edit rng)
    some(:warp_to_point) => @warp_to_point(@any_point(edit rng))
    some(:confine) => @confine(edit rng)
    some(:confine_to_rectangles) => @confine_to_rectangles(edit rng)
    some(:release) => @release()
    some(:rearrange) => @rearrange(edit rng)
    some(:plug) => @plug(any_screen(edit rng, rng.below(8)))
    some(:unplug) => @unplug(@model.screens[rng.below(@model.screens.size)].id)
    some(:configure) => @configure(any_settings(edit rng))
    none => @move(edit rng)
  }

  expect @pointer.position() == @model.position()
  expect @pointer.confinement() == @model.confinement()
  expect @pointer.point() == @model.layout_point()
  if not @rectangles.is_empty() {
    expect @pointer.point() is some(point)
      and @rectangles.any(rectangle => is_inside(point, rectangle))
  }
}

test "the pointer does just what the model does" {
  var rng = random.new(each(0..12_000))
  var twins = Twins(any_screens(edit rng), any_settings(edit rng))
  for _ in 0..68 { twins.act(edit rng, moving: :often) }
}

// Most movements forget the place, so these runs have fewer of them.
test "the pointer follows the model when its screen keeps dropping out and coming back" {
  var rng = random.new(each(0..2000))
  var twins = Twins(any_screens(edit rng), any_settings(edit rng))
  for _ in 0..12 {
    gone = twins.model.on
    twins.unplug(gone.id)
    for _ in 0..rng.below(4) { twins.act(edit rng, moving: :seldom) }
    twins.plug(if rng.below(2) == 0 { gone } else { any_screen(edit rng, gone.id) })
    twins.act(edit rng, moving: :often)
  }
}

test "the pointer follows the model when its screen drops out during a push on a corner" {
  var rng = random.new(each(0..2000))
  screens = any_screens(edit rng).map(screen => ModelScreen { ..screen, corners: copy Corner.all })
  var twins = Twins(screens, any_settings(edit rng))
  for _ in 0..4 {
    corner = Corner.all[rng.below(4)]
    twins.lean(corner)
    gone = twins.model.on
    twins.unplug(gone.id)
    for _ in 0..rng.below(3) {
      if rng.below(2) == 0 { twins.lean(corner) } else { twins.act(edit rng, moving: :seldom) }
    }

    twins.plug(if rng.below(4) == 0 { any_screen(edit rng, gone.id) } else { gone })
    twins.lean(corner)
  }
}

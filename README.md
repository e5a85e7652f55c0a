# pointer
A Stet package that carries a pointer between monitors of different sizes and densities, by where they physically stand. It keeps the pointer's height at a border, bridges gaps and ledges, slows crossings near edge controls, and fires hot corners on a sustained push. If the pointer's screen drops out and returns, it puts the pointer back. You give it the screens, the movements and the time, and it does no input or output of its own.

Add it to your program with `stet add PATH_TO_THIS_FOLDER desk/pointer`.

```stet
import desk/pointer { Pointer, Screen }

const mm = 1000  // Physical lengths are in micrometers.

fn main() {
  var monitor = Screen(1, 2560, 1440, left: 0, top: 0, width: 597 * mm, height: 336 * mm)
  monitor.add_hot_corner(:top_left)
  laptop = Screen(2, 3024, 1964, left: 637 * mm, top: 140 * mm, width: 302 * mm, height: 196 * mm)
  var cursor = Pointer([monitor, laptop])

  outcome = cursor.move(350 * mm, 0, now: 0ms)
  for crossing in outcome.crossings { Console.print("entered screen {crossing.to.screen}") }
  if outcome.fired is some(corner) { Console.print("fired {corner.name}") }
  Console.print("draw at {outcome.position.x}, {outcome.position.y}")  // draw at 516, 281
}
```
demo/main.stet is a longer example, with a scroll bar, a confinement and a screen that's unplugged.

## From the system's layout
A system doesn't say where its monitors stand. It gives each one a size, and a rectangle in one shared layout, whose units needn't be its pixels. You can make the screens from those, and work in those units.

```stet
import desk/pointer { LayoutPoint, LayoutRect, Monitor, Pointer, screens_from_layout }

const mm = 1000

fn main() {
  monitor = Monitor {
    id: 1, columns: 2400, rows: 1360, width: 600 * mm, height: 340 * mm, bezel: 10 * mm,
    rectangle: LayoutRect { left: 0, top: 0, width: 2400, height: 1360 },
  }
  laptop = Monitor {
    id: 2, columns: 3000, rows: 2000, width: 300 * mm, height: 200 * mm, bezel: 5 * mm,
    rectangle: LayoutRect { left: 2400, top: 360, width: 1500, height: 1000 },
  }
  var cursor = Pointer(screens_from_layout([monitor, laptop]))

  cursor.warp_to_point(LayoutPoint { x: 2399, y: 960 })
  _ = cursor.move(1 * mm, 0, now: 0ms)
  if cursor.point() is some(at) { Console.print("draw at {at.x}, {at.y}") }  // draw at 2404, 860
}
```
`screens_from_layout` returns ordinary screens, in the monitors' order. The bezel is 0 unless you give one. Give a width or a height of 0 if the size isn't known, and it's worked out at 96 units to the inch. A size that's the wrong way round for the pixels is turned.

**Where the screens stand is a guess,** by the five steps in NOTES.md. Screens that touch in the layout may not lead straight to each other. If you know where a screen stands, place it yourself and call `set_rectangle`.

## When a screen drops out
If the pointer's screen goes, by `unplug` or `arrange`, the pointer goes to the nearest point of another, and its place is remembered. The `plug` or `arrange` that brings back a screen with that id puts it there again, and returns that position. So give a monitor the same id each time.

A movement or a warp that ends on another pixel forgets the place, and only the first place is remembered. If a corner was quiet after firing when its screen went, nothing fires while the place is remembered, and the corner stays quiet after going back. A confinement keeps the regions of a screen that's away, so long as another of its regions shows. **A confined pointer goes back only if the place is inside its confinement.**

## Calls
x grows to the right and y downward. Pixels count from their own screen's top left. A movement is a distance on the glass, so multiply a mouse's counts by your own speed, such as 250 micrometers a count. `now` is the time since any fixed moment, such as an input event's timestamp.

| On a `Screen` | What it does |
|-|-|
| `Screen(id, columns, rows, left, top, width, height)` | Describes a screen's pixels, and where its picture is, in micrometers. |
| `add_vertical_barrier(x, top, height)`, `add_horizontal_barrier(y, left, width)` | Adds a line between pixels, or on an edge, that stops the pointer both ways. It ends at its screen's edge, so join it to one on another screen with a short barrier along that edge. |
| `add_control(left, top, width, height, resistance = 20_000)` | Marks pixels near which it takes a push to leave the screen. |
| `add_hot_corner(corner)` | Makes a corner hold the pointer, and fire when it's pushed. It lets a diagonal push through to a screen that lies only diagonally. |
| `set_rectangle(rectangle)` | Says where the screen is in the system's layout. This changes no movement. |
| `id`, `columns()`, `rows()`, `left()`, `top()`, `width()`, `height()`, `rectangle()` | Reads its pixels, its place, its size and its rectangle, if it has one. |

| On a `Pointer` | What it does |
|-|-|
| `Pointer(screens, settings = Settings {})` | Starts in the middle of the first screen. |
| `move(dx, dy, now)` | Traces a movement, sliding along what stops it. Returns the `position`, the `crossings` and the corner that `fired`. |
| `warp(position)` | Goes straight to a pixel. |
| `point()`, `point_of(position)` | Gives the unit of the layout that holds the middle of the pointer's pixel, or of any other. It's none if there's no such pixel, or its screen has no rectangle. |
| `warp_to_point(point)` | Goes to the pixel that holds a unit's middle. A warp to the pointer's own point leaves it alone, so you can pass on a system's echoes. |
| `confine(regions)`, `release()` | Keeps the pointer inside some rectangles of pixels, on one screen or several. |
| `confine_to_rectangles(rectangles)` | Confines it to the pixels whose points are inside some rectangles of the layout. It stays with those pixels if the layout changes. |
| `plug(screen)`, `unplug(id)`, `arrange(screens)` | Changes the screens, and returns the new `position` and `has_ended_confinement`. To change a screen's barriers, controls, corners or rectangle, plug it again. |
| `configure(settings)` | Changes the settings. |
| `position()`, `screens()`, `confinement()`, `settings` | Reads the state. The confinement is the regions that show, in their given order. |

A call that's refused fails with a `Problem`, and changes nothing. Screens can't overlap, on the desk or in the layout, and the last one can't be unplugged. Lengths go up to 2^31 micrometers, which is over 2 km, and a screen's rectangle stays within 2^31 units of the origin. A movement or a setting has that range in its type, so test a number that you don't trust with `Micrometers.of(n)` or `Length.of(n)`.

| Setting | Default | Meaning |
|-|-|-|
| `max_gap` | any | The widest gap that's bridged. |
| `max_shift` | any | How far sideways a bridge may carry the pointer where no screen is straight ahead. |
| `edge_resistance` | 0 | The push that every crossing takes. |
| `edge_slack` | 1 mm | How far the pointer may back off from an edge without ending a push. With 0, any backing off ends it. |
| `control_reach` | 3 mm | How near to a control an edge resists. |
| `corner_size` | 3 mm | How far a hot corner extends along each edge. |
| `corner_pressure`, `corner_hold` | 25 mm, 200 ms | How far and how long to push before a corner fires. |
| `corner_margin` | 5 mm | How far beyond a corner to go before it can fire again. |
| `max_pause` | 150 ms | The longest pause within one push. For this long, a straight movement also keeps the last heading on the other axis, so that a slow diagonal reaches a screen that lies only diagonally. |

A screen that lies only diagonally is reached by pushing into the corner that faces it. Keeping the pointer's height comes first, so if both edges of that corner lead straight to other screens, the pointer goes to those. No movement reaches the middle one of five screens that stand in an X, even where a corner's edge leads over a ledge, and such a desk isn't refused.

A hot corner holds the pointer back from a screen that stands beside it. So **hot corners can cut off a screen that overlaps its neighbors by no more than `corner_size`.**

NOTES.md has the finer rules. An ordinary movement takes about 0.3 microseconds (bench/main.stet). A long one slows with the square of the number of regions or barriers that it passes: a flick through a confinement of 100 regions takes about 4 ms, and through 1,000 about 0.4 s. Placing monitors slows with the square of their number, and 1,000 take about 6 ms.

## What's proved
These hold for every desk, every setting and movements of any speed. The claims are in pointer.stet, screen.stet and monitor.stet, and the laws about several calls are in proved.stet. Pushes are *steady* if the clock never goes back and no pause is longer than `max_pause`.

- **Real pixels.** After every call, the pointer is on a real pixel of a screen that's plugged in.
- **Placing.** Confining or changing the screens leaves the pointer on its pixel, if that pixel is still allowed and its screen keeps its resolution. If it's outside a new confinement, or its screen is unplugged, it goes to the nearest point that's allowed. Going back, below, is the one exception to both.
- **Staying put.** If a warp, a confinement or a change of screens leaves the pointer on its pixel and its screen with the same place, size and resolution, no part of a push or of a slow movement is lost, whatever the settings. Nor is its heading, which is the way that it last moved on each axis. Placing it at another spot on the desk forgets the heading.
- **Going back.** When the pointer's screen goes, its place is remembered, unless it's already waiting for another screen. The place is kept until its screen is back, or a movement or a warp ends on another pixel, and nothing else forgets it. When the screen is back, the pointer goes to it, and to the same pixel if the resolution is the same, unless the place is outside its confinement. Once it has been moved or warped to another pixel, it only ever goes back to a place where it has rested since. Unplugging and plugging back a screen that it isn't on, and isn't waiting for, never changes its pixel.
- **Movement.** A movement ends in the same place, with the same crossings, as if it were taken one micrometer at a time by the rules in walk.stet. If the rectangle between its start and its end is on one screen, inside one region of any confinement and free of barriers, the pointer goes exactly as far as it's moved.
- **Barriers.** None of those steps passes a barrier, so a short one catches a fast diagonal that starts and ends beyond its tips. No crossing goes through a barrier on either screen's edge, or leaps over a third screen. A ledge doesn't lead around a barrier: the pointer could have slid along the edge to an opening that's level with where it lands. Warping, confining and rearranging aren't movements, and barriers don't stop them.
- **Confinement.** A confined pointer is always inside a region of its latest confinement. That has just the given regions that show, in their order, so a screen that drops out and returns unchanged has all its regions again. It lasts until `confine`, `confine_to_rectangles` or `release`, or until none of its regions shows. `has_ended_confinement` is true just in that last case.
- **Height.** If a screen within `max_gap` is straight ahead of the whole pixel that a crossing leaves, the crossing lands on a pixel that's physically level with it, and doesn't leap over that screen. Any other bridge to a neighbor changes the height as little as it can.
- **Never sticking.** Steady pushes straight at an open edge get through once they add up to more than its resistance, however gentle they are. An edge is open if a screen stands beside it within `max_gap` and `max_shift`, and no barrier, confinement or hot corner closes the way. If several screens stand beside it, only the one that changes the height least is tried. If the way to that one is closed, the pointer stops, even though another is open.
- **Backing off.** Backing off from an edge and returning to it neither add to a push nor take from it, and count as part of a pause. Backing off ends the push just when it leaves the pointer more than `edge_slack` from the edge.
- **Diagonal screens.** Steady diagonal pushes get through a corner that has an open way to a screen that lies only diagonally, even if the corner is hot. Their parts across the edge that leads there have to add up to more than its resistance. The two axes may take turns, if each is steady and that edge doesn't also lead to a screen that stands beside it. If the corner's other edge is open too, the pointer may leave by that one first.
- **Corners.** Only a hot corner that the pointer is in can fire. Steady pushes from a pointer that's up against it fire it once they reach `corner_pressure` and `corner_hold`, unless they lead to a screen that lies only diagonally, or a corner has fired and hasn't been left. They don't fire it sooner, unless an earlier push still counts. That an earlier push stops counting after a pause, or on leaving the corner, is only tested.
- **A clock that goes back.** A movement that comes at an earlier time than the one before it starts every push again, on edges and corners, whatever was called between them. No pushing from before it counts toward a crossing or a firing.
- **Firing once.** After a corner fires, nothing fires until the pointer has rested outside that corner's margin, whatever is called in between. Being moved or placed there is enough, except while it waits to go back to that corner. Nothing fires then, and the corner is still quiet after going back. Forgetting the place without going back counts as leaving. The margin reaches at least `corner_size` plus `corner_margin` from each edge, unless the middle of the screen comes first.
- **Screens from a layout.** If a layout is accepted, each monitor gets a screen with its id, pixels, size and rectangle, in order, and a pointer accepts those screens. A monitor that's wholly left of or above another in the layout is so on the desk, with at least both bezels between them. The last step moves none further than that takes. These rely on the standard library's sort, which isn't proved.
- **Points.** Just the real pixels of screens with rectangles have points, and each has the unit that holds its middle. A warp to any point but the pointer's own lands on the pixel that holds that unit's middle, if there is one and it's allowed. Warping to its own point, however often, is never refused, doesn't move it, and loses no part of a push, a slow movement or a heading.
- **Rectangles.** Confining to rectangles allows just the pixels whose points are inside one. Through any movements, warps and changes of settings after that, the pointer's point is inside one. It can't always move to every allowed pixel: where a rectangle spans two screens and its parts aren't level on the desk, the pointer may cross only one way, or neither.
- **Refusals.** Each call on a pointer or a screen is refused just when its arguments can't be used, and a refused call changes nothing. Only `arrange`, `plug` and `unplug` change the screens, and they change just those that they're told to. Only `configure` changes the settings.
- **No crashes.** No call panics if its arguments fit their types, and every movement comes to an end.

The claims use the same small helpers as the code, such as the table of directions and the gap between two rectangles (geometry.stet). A slip in one of those could change both, so the tests below are what check them.

## What's only tested
Everything else is checked by examples, and by comparing the package on 12,000 random desks with a separate model that takes each micrometer by itself. Those runs make every kind of call, and change the settings and plug screens in the middle of a push. On 2,000 more, the pointer's screen keeps dropping out and coming back, and on another 2,000 it does so during a push on a corner. What's only tested includes:
- Which pixel the pointer starts on, and which allowed one it goes to when its screen's resolution changes, or its screen returns with another.
- That a push on an edge starts again when the pointer is placed elsewhere or that edge moves, and that a push on a corner starts again after a pause or when the pointer leaves the corner.
- Just when a screen that lies only diagonally is reached, and that a heading ends after `max_pause` or when the clock goes back.
- How pressure on a corner adds up over several movements while the pointer moves about inside it.
- Where the first four steps place a monitor, and just when a layout is refused. Those are checked by examples, and on 5,000 random layouts against a plain reading of the steps.
- That a screen's rectangle changes no movement, and the order of the regions that confining to rectangles makes.
- Which `Problem` a refused call fails with.

Other tests use no model. They check that on 300 random desks without barriers or hot corners, every screen can be reached from every other, and that on real-sized monitors a flick ends where the same movement made slowly does. The X above is a desk where a screen can't be reached. They check that slipping back within `edge_slack` and returning never changes where a push ends up. On 2,000 more desks, they check that making a corner hot closes no way to a diagonal screen, and that where a corner leads nowhere else, a diagonal push gets there however it's split into turns.

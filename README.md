# pointer
When a laptop sits beside a large monitor, the pointer often jumps in height at the border, or sticks on an invisible ledge. This Stet package carries a pointer between screens by where they physically stand, so that it keeps its height and crosses gaps and ledges. It can also slow a crossing near a scroll bar, fire hot corners, and stop the pointer at barriers or inside a window.

It's for programs that decide where a pointer goes, such as a compositor. You give it the screens, the movements and the time, and it does no input or output of its own.

## Moving a pointer
Add the package to your program with `stet add PATH_TO_THIS_FOLDER desk/pointer`. Then describe each screen, make a `Pointer`, and pass it each movement.

```stet
import desk/pointer { Pointer, Screen }

const mm = 1000  // Physical lengths are in micrometers.

fn main() {
  var monitor = Screen(1, 2560, 1440, left: 0, top: 0, width: 597 * mm, height: 336 * mm)
  monitor.add_hot_corner(:top_left)
  laptop = Screen(2, 3024, 1964, left: 637 * mm, top: 140 * mm, width: 302 * mm, height: 196 * mm)
  var cursor = Pointer([monitor, laptop])

  outcome = cursor.move(350 * mm, 0, now: 0ms)
  for crossing in outcome.crossings { Console.print("entered screen {crossing.to.screen}") }
  if outcome.fired is some(corner) { Console.print("fired {corner.name}") }
  Console.print("draw at {outcome.position.x}, {outcome.position.y}")  // draw at 516, 281
}
```
This prints `entered screen 2`, and then `draw at 516, 281`.

x grows to the right and y downward, and pixels count from their own screen's top left. A movement is a distance on the glass, so multiply a mouse's counts by your own speed, such as 250 micrometers a count. `now` is the time since any fixed moment, such as an input event's timestamp.

To run the demo, type `stet run demo/main.stet` in this folder. It plays a few gestures on a desk with a scroll bar, a hot corner, a confinement and a screen that's unplugged, and prints where each one ends.

### Starting from the system's layout
A system doesn't say where its monitors stand. It gives each one a size, and a rectangle in one shared layout, whose units needn't be pixels. `screens_from_layout` makes a screen for each monitor, in the same order, and you can then work in the layout's units.

```stet
import desk/pointer { LayoutPoint, LayoutRect, Monitor, Pointer, screens_from_layout }

const mm = 1000

fn main() {
  monitor = Monitor {
    id: 1, columns: 2400, rows: 1360, width: 600 * mm, height: 340 * mm, bezel: 10 * mm,
    rectangle: LayoutRect { left: 0, top: 0, width: 2400, height: 1360 },
  }
  laptop = Monitor {
    id: 2, columns: 3000, rows: 2000, width: 300 * mm, height: 200 * mm, bezel: 5 * mm,
    rectangle: LayoutRect { left: 2400, top: 360, width: 1500, height: 1000 },
  }
  var cursor = Pointer(screens_from_layout([monitor, laptop]))

  cursor.warp_to_point(LayoutPoint { x: 2399, y: 960 })
  _ = cursor.move(1 * mm, 0, now: 0ms)
  if cursor.point() is some(at) { Console.print("draw at {at.x}, {at.y}") }  // draw at 2404, 860
}
```
The bezel is 0 unless you give one. If you don't know a monitor's size, give a width or a height of 0.

### When a screen drops out
If the pointer's screen goes, the pointer moves to the nearest point of another, and its place is remembered. When a screen with that id returns, the pointer goes back, so give a monitor the same id each time. It doesn't go back if it has been moved or warped to another pixel since, or if the place is outside its confinement.

## Calls and settings
A call that's refused fails with a `Problem`, and changes nothing. NOTES.md has the finer rules.

| On a `Screen` | What it does |
|-|-|
| `Screen(id, columns, rows, left, top, width, height)` | Describes a screen's pixels, and where its picture is, in micrometers. |
| `add_vertical_barrier(x, top, height)`, `add_horizontal_barrier(y, left, width)` | Adds a line between pixels, or on an edge, that stops the pointer both ways. |
| `add_control(left, top, width, height, resistance = 20_000)` | Marks pixels near which it takes a push to leave the screen. |
| `add_hot_corner(corner)` | Makes a corner hold the pointer, and fire when it's pushed. |
| `set_rectangle(rectangle)` | Says where the screen is in the system's layout. This changes no movement. |
| `id`, `columns()`, `rows()`, `left()`, `top()`, `width()`, `height()`, `rectangle()` | Reads its description. |

| On a `Pointer` | What it does |
|-|-|
| `Pointer(screens, settings = Settings {})` | Starts in the middle of the first screen. |
| `move(dx, dy, now)` | Traces a movement, sliding along what stops it. Returns the `position`, the `crossings` and the corner that `fired`. |
| `warp(position)`, `warp_to_point(point)` | Goes straight to a pixel, or to a point of the layout. A warp to where it already is doesn't disturb it, so you can pass on a system's echoes. |
| `point()`, `point_of(position)` | Gives a pixel's point in the layout, if the pixel is real and its screen has a rectangle. |
| `confine(regions)`, `release()` | Keeps the pointer inside some rectangles of pixels, on one screen or several, or frees it. |
| `confine_to_rectangles(rectangles)` | Confines it to the pixels whose points are inside some rectangles of the layout. |
| `plug(screen)`, `unplug(id)`, `arrange(screens)` | Changes the screens, and returns the new `position` and `has_ended_confinement`. To change a screen, plug it again. |
| `configure(settings)` | Changes the settings. |
| `position()`, `screens()`, `confinement()`, `settings` | Reads the state. The confinement is the regions that show, in their given order. |

| Setting | Default | Meaning |
|-|-|-|
| `max_gap` | any | The widest gap that's bridged. |
| `max_shift` | any | How far sideways a bridge may carry the pointer where no screen is straight ahead. |
| `edge_resistance` | 0 | The push that every crossing takes. |
| `edge_slack` | 1 mm | How far the pointer may back off from an edge without ending a push. |
| `control_reach` | 3 mm | How near to a control an edge resists. |
| `corner_size` | 3 mm | How far a hot corner extends along each edge. |
| `corner_pressure`, `corner_hold` | 25 mm, 200 ms | How far and how long to push before a corner fires. |
| `corner_margin` | 5 mm | How far beyond a corner to go before it can fire again. |
| `max_pause` | 150 ms | The longest pause within one push. |

## What's proved and what's only tested
What's proved holds for every desk, every setting and movements of any speed. The claims are beside the code, chiefly in pointer.stet and state.stet, and the laws about several calls are in proved.stet. Pushes are *steady* if the clock never goes back and no pause is longer than `max_pause`.

The tests are examples, checks for harm on random desks, and 16,000 random runs against a separate, slow model. They're also what checks the small helpers that the claims share with the code, such as those in geometry.stet.

**Every call.** It's proved that the pointer is always on a real pixel, that no call panics if its arguments fit their types, and that every movement ends. A call on a pointer or a screen is refused just when its arguments can't be used, and then changes nothing. Which `Problem` it fails with, and which pixel the pointer starts on, are only tested.

**Movements and barriers.** It's proved that a movement ends just where it would if it were taken one micrometer at a time, by the rules in walk.stet, and that in open space it goes exactly as far as it's moved. No movement passes a barrier, gets around one by a ledge, or leaps over a third screen. That a flick ends where the same movement made slowly does is only tested.

**Crossing an edge.** It's proved that the pointer keeps its height if a screen within `max_gap` is straight ahead of its whole pixel, and that any other bridge to a neighbor changes the height as little as it can. Steady pushes straight at an open way get through once they add up to more than its resistance. Backing off within `edge_slack` takes nothing from a push, though it counts as a pause. It's only tested that a push starts again when the pointer is placed elsewhere or the edge moves.

**Diagonal screens.** A screen that lies only diagonally is reached by pushing into the corner that faces it. It's proved that where the way is open, steady diagonal pushes leave by that corner once they overcome its resistance, even if it's hot. If the two axes take turns, the proof needs each to be steady, and the edge to lead to no screen that stands beside it. Just which ways are open, and how long one turn's direction is remembered, are only tested.

**Hot corners.** It's proved that only a hot corner that the pointer is in can fire. Once one has fired, nothing fires until the pointer has left its margin, and waiting to go back to its screen isn't leaving. At any other time, steady pushes that a corner holds fire it once they reach `corner_pressure` and `corner_hold`, and a new push doesn't fire it sooner. It's only tested that a push starts again after a pause or on leaving the corner, and how pressure adds up while the pointer moves about inside it.

**The clock.** It's proved that pushing from before the clock went back never counts toward a crossing or a firing.

**Confinement.** It's proved that a confined pointer is inside a region of its latest confinement, which has just the given regions that show. That lasts until you replace or release it, or none of them shows, which is reported. A pointer that's outside a new confinement goes to the nearest point inside.

**Changing the screens.** It's proved that unless the pointer is going back, it stays on its pixel if that's still allowed and its screen keeps its resolution, and goes to the nearest allowed point if its screen has gone. It goes back as described above, to the same pixel if the resolution is the same. A warp, a confinement or a change of screens that leaves its pixel and its screen as they were loses no part of a push or a slow movement. Which pixel it gets at a new resolution is only tested.

**The layout.** It's proved that each monitor of an accepted layout gets its screen, and that one that's wholly left of or above another is so on the desk, with both bezels between them. That relies on the standard library's sort, which isn't proved. It's also proved that pixels and points convert by their middles, and that confining to rectangles allows just the pixels whose points are inside one. Exactly where a monitor is placed, just when a layout is refused, the order of the regions that rectangles make, and that a screen's rectangle changes no movement are only tested.

## Known limits
- **Some screens can't be reached by moving.** If both edges of the corner that faces a diagonal screen lead straight to other screens, the pointer goes to those, since keeping its height comes first. So nothing reaches the middle one of five screens that stand in an X, even where a corner's edge leads over a ledge. Such a desk isn't refused.
- **A slow diagonal can go astray.** If its two axes arrive by turns, a turn that has a way out by itself takes that way, or is held by a hot corner.
- **A hot corner can cut off a screen** that overlaps its neighbors by no more than `corner_size`, since it holds the pointer back from a screen that stands beside it.
- **An edge tries only one screen,** the one that changes the height least. If a barrier or the confinement closes that way, the pointer stops, even though another is open. So a pointer that's confined to the outer screens of a row of three stays on the one that it's on.
- **A confinement that spans two screens may be crossed only one way,** or neither, if its parts aren't level on the desk. That can happen even where they touch in the layout.
- **Barriers on two screens don't join by themselves.** Where the pixels differ in size, two that are meant to be level are part of a pixel apart, and the pointer can slip between them. A short barrier along the edge closes the step.
- **Shrinking a corner's margin can let it fire again.** If that leaves the pointer outside the margin, even a warp to its own pixel counts as leaving.
- **Where a layout's screens stand is a guess,** by the five steps in NOTES.md, so screens that touch in the layout may not lead straight to each other. If you know where one stands, place it yourself and call `set_rectangle`.
- **Screens can't overlap,** on the desk or in the layout, so describe mirrored screens as one. The last screen can't be unplugged, since no real pixel would be left.
- **Lengths go up to 2^31 micrometers,** which is over 2 km, and a screen's rectangle stays within 2^31 units of the origin. Test a movement or a setting that you don't trust with `Micrometers.of(n)` or `Length.of(n)`.
- **Very large inputs are slow.** An ordinary movement takes about 0.3 microseconds (bench/main.stet). A long one slows with the square of the number of regions or barriers that it passes, so a flick through 100 regions takes about 4 ms, and through 1,000 about 0.4 s. Placing monitors slows with the square of their number, and 1,000 take about 6 ms.

# pointer
A Stet package that carries a pointer between monitors of different sizes and densities, by where they physically stand. It keeps the pointer's height at a border, bridges gaps and ledges, slows crossings near edge controls, and fires hot corners on a sustained push. You give it the screens, the movements and the time, and it does no input or output of its own.

Add it to your program with `stet add PATH_TO_THIS_FOLDER desk/pointer`.

```stet
import desk/pointer { Pointer, Screen }

const mm = 1000  // Physical lengths are in micrometers.

fn main() {
  var monitor = Screen(1, 2560, 1440, left: 0, top: 0, width: 597 * mm, height: 336 * mm)
  monitor.add_hot_corner(:top_left)
  laptop = Screen(2, 3024, 1964, left: 637 * mm, top: 140 * mm, width: 302 * mm, height: 196 * mm)
  var cursor = Pointer([monitor, laptop])

  outcome = cursor.move(350 * mm, 0, now: 0ms)
  for crossing in outcome.crossings { Console.print("entered screen {crossing.to.screen}") }
  if outcome.fired is some(corner) { Console.print("fired {corner.name}") }
  Console.print("draw at {outcome.position.x}, {outcome.position.y}")  // draw at 516, 281
}
```
demo/main.stet is a longer example, with a scroll bar, a confinement and a screen that's unplugged.

## Calls
x grows to the right and y downward. Pixels count from their own screen's top left. A movement is a distance on the glass, so multiply a mouse's counts by your own speed, such as 250 micrometers a count. `now` is the time since any fixed moment, such as an input event's timestamp.

| On a `Screen` | What it does |
|-|-|
| `Screen(id, columns, rows, left, top, width, height)` | Describes a screen's pixels, and where its picture is, in micrometers. |
| `add_vertical_barrier(x, top, height)`, `add_horizontal_barrier(y, left, width)` | Adds a line between pixels, or on an edge, that stops the pointer both ways. |
| `add_control(left, top, width, height, resistance = 20_000)` | Marks pixels near which it takes a push to leave the screen. |
| `add_hot_corner(corner)` | Makes a corner hold the pointer, and fire when it's pushed. |

| On a `Pointer` | What it does |
|-|-|
| `Pointer(screens, settings = Settings {})` | Starts in the middle of the first screen. |
| `move(dx, dy, now)` | Traces a movement, sliding along what stops it. Returns the `position`, the `crossings` and the corner that `fired`. |
| `warp(position)` | Goes straight to a pixel. |
| `confine(regions)`, `release()` | Keeps the pointer inside some rectangles of pixels, on one screen or several. |
| `plug(screen)`, `unplug(id)`, `arrange(screens)` | Changes the screens, and returns the new `position` and `has_ended_confinement`. To change a screen's barriers, controls or corners, plug it again. |
| `configure(settings)` | Changes the settings. |
| `position()`, `screens()`, `confinement()`, `settings` | Reads the state. |

A call that's refused fails with a `Problem`, and changes nothing. Screens can't overlap, and the last one can't be unplugged. Lengths go up to 2^31 micrometers, which is over 2 km. A movement or a setting has that range in its type, so test a number that you don't trust with `Micrometers.of(n)` or `Length.of(n)`.

| Setting | Default | Meaning |
|-|-|-|
| `max_gap` | any | The widest gap that's bridged. |
| `max_shift` | any | How far sideways a bridge may carry the pointer where no screen is straight ahead. |
| `edge_resistance` | 0 | The push that every crossing takes. |
| `control_reach` | 3 mm | How near to a control an edge resists. |
| `corner_size` | 3 mm | How far a hot corner extends along each edge. |
| `corner_pressure`, `corner_hold` | 25 mm, 200 ms | How far and how long to push before a corner fires. |
| `corner_margin` | 5 mm | How far beyond a corner to go before it can fire again. |
| `max_pause` | 150 ms | The longest pause within one push. |

NOTES.md has the finer rules. An ordinary movement takes about 0.3 microseconds (bench/main.stet).

## What's proved
- After every call, the pointer is on a real pixel of a screen that's plugged in, and inside one of its regions if it's confined. No movement or warp changes the confinement.
- A movement of any speed never leaves or enters a screen through a barrier on its edge. On each screen that it visits, if it starts and ends level with a barrier, it's on the same side at both times.
- Once a corner has fired, nothing fires until the pointer has rested outside that corner's margin, whatever is called in between (proved.stet). The size of the corner and its margin is only tested.
- If a screen stands beside the pointer's, within `max_gap` and `max_shift`, a bridge is found, and it changes the pointer's height no more than going to that screen would. So a screen straight ahead keeps the height. That a movement then takes the bridge is only tested.
- No call panics if its arguments fit their types, and every movement comes to an end.

## What's only tested
Everything else is checked by examples, and by comparing the package on 12,000 random desks with a model that takes each micrometer separately. That includes:
- That the pointer goes as far as it should, and that a call is refused only when it should be.
- That a short barrier catches a movement that starts or ends beyond its tips, and that a ledge doesn't lead around one.
- Resistance, and when a push is enough to fire a corner.
- Where the pointer goes when the screens change, and which regions survive that.

Another test checks that every screen of a random desk can be reached from every other.

# pointer
A Stet package that carries a pointer between monitors of different sizes and densities, by where they physically stand. It keeps the pointer's height at a border, bridges gaps and ledges, slows crossings near edge controls, and fires hot corners on a sustained push. You give it the screens, the movements and the time, and it does no input or output of its own.

Add it to your program with `stet add PATH_TO_THIS_FOLDER desk/pointer`.

```stet
import desk/pointer { Pointer, Screen }

const mm = 1000  // Physical lengths are in micrometers.

fn main() {
  var monitor = Screen(1, 2560, 1440, left: 0, top: 0, width: 597 * mm, height: 336 * mm)
  monitor.add_hot_corner(:top_left)
  laptop = Screen(2, 3024, 1964, left: 637 * mm, top: 140 * mm, width: 302 * mm, height: 196 * mm)
  var cursor = Pointer([monitor, laptop])

  outcome = cursor.move(350 * mm, 0, now: 0ms)
  for crossing in outcome.crossings { Console.print("entered screen {crossing.to.screen}") }
  if outcome.fired is some(corner) { Console.print("fired {corner.name}") }
  Console.print("draw at {outcome.position.x}, {outcome.position.y}")  // draw at 516, 281
}
```
demo/main.stet is a longer example, with a scroll bar, a confinement and a screen that's unplugged.

## Calls
x grows to the right and y downward. Pixels count from their own screen's top left. A movement is a distance on the glass, so multiply a mouse's counts by your own speed, such as 250 micrometers a count. `now` is the time since any fixed moment, such as an input event's timestamp.

| On a `Screen` | What it does |
|-|-|
| `Screen(id, columns, rows, left, top, width, height)` | Describes a screen's pixels, and where its picture is, in micrometers. |
| `add_vertical_barrier(x, top, height)`, `add_horizontal_barrier(y, left, width)` | Adds a line between pixels, or on an edge, that stops the pointer both ways. It ends at its screen's edge, so join it to one on another screen with a short barrier along that edge. |
| `add_control(left, top, width, height, resistance = 20_000)` | Marks pixels near which it takes a push to leave the screen. |
| `add_hot_corner(corner)` | Makes a corner hold the pointer, and fire when it's pushed. It lets a diagonal push through to a screen that lies only diagonally. |

| On a `Pointer` | What it does |
|-|-|
| `Pointer(screens, settings = Settings {})` | Starts in the middle of the first screen. |
| `move(dx, dy, now)` | Traces a movement, sliding along what stops it. Returns the `position`, the `crossings` and the corner that `fired`. |
| `warp(position)` | Goes straight to a pixel. |
| `confine(regions)`, `release()` | Keeps the pointer inside some rectangles of pixels, on one screen or several. |
| `plug(screen)`, `unplug(id)`, `arrange(screens)` | Changes the screens, and returns the new `position` and `has_ended_confinement`. To change a screen's barriers, controls or corners, plug it again. |
| `configure(settings)` | Changes the settings. |
| `position()`, `screens()`, `confinement()`, `settings` | Reads the state. |

A call that's refused fails with a `Problem`, and changes nothing. Screens can't overlap, and the last one can't be unplugged. Lengths go up to 2^31 micrometers, which is over 2 km. A movement or a setting has that range in its type, so test a number that you don't trust with `Micrometers.of(n)` or `Length.of(n)`.

| Setting | Default | Meaning |
|-|-|-|
| `max_gap` | any | The widest gap that's bridged. |
| `max_shift` | any | How far sideways a bridge may carry the pointer where no screen is straight ahead. |
| `edge_resistance` | 0 | The push that every crossing takes. |
| `control_reach` | 3 mm | How near to a control an edge resists. |
| `corner_size` | 3 mm | How far a hot corner extends along each edge. |
| `corner_pressure`, `corner_hold` | 25 mm, 200 ms | How far and how long to push before a corner fires. |
| `corner_margin` | 5 mm | How far beyond a corner to go before it can fire again. |
| `max_pause` | 150 ms | The longest pause within one push. For this long, a straight movement also keeps the last heading on the other axis, so that a slow diagonal reaches a screen that lies only diagonally. |

A screen that lies only diagonally is reached by pushing into the corner that faces it. Keeping the pointer's height comes first, so if both edges of that corner lead straight to other screens, the pointer goes to those. No movement reaches the middle one of five screens that stand in an X, and such a desk isn't refused.

NOTES.md has the finer rules. An ordinary movement takes about 0.3 microseconds (bench/main.stet). A long one slows with the square of the number of regions or barriers that it passes: a flick through a confinement of 100 regions takes about 4 ms, and through 1,000 about 0.4 s.

## What's proved
These hold for every desk, every setting and movements of any speed. The claims are in pointer.stet and screen.stet, and the laws about several calls are in proved.stet.

- **Real pixels.** After every call, the pointer is on a real pixel of a screen that's plugged in.
- **Placing.** Confining or changing the screens leaves the pointer on its pixel if that's still allowed and its screen keeps its resolution. If it's outside a new confinement, or its screen is unplugged, it goes to the nearest point that's allowed. If one of these, or a warp, leaves it on its pixel and its screen where it was, no part of a push or of a slow movement is lost, and nor is its heading. Placing it elsewhere forgets the heading.
- **Movement.** A movement ends in the same place, with the same crossings, as if it were taken one micrometer at a time by the rules in walk.stet. If the rectangle between its start and its end is on one screen, inside one region of any confinement and free of barriers, the pointer goes exactly as far as it's moved.
- **Barriers.** None of those steps passes a barrier, so a short one catches a fast diagonal that starts and ends beyond its tips. No crossing goes through a barrier on either screen's edge, or leaps over a third screen. A ledge doesn't lead around a barrier: the pointer could have slid along the edge to an opening that's level with where it lands. Warping, confining and rearranging aren't movements, and barriers don't stop them.
- **Confinement.** A confined pointer is always inside one of its regions. Only `confine` and `release` change those, except that a region is dropped when none of its pixels is on a screen any more. `has_ended_confinement` is true just when that drops the last one.
- **Height.** If a screen within `max_gap` is straight ahead of the whole pixel that a crossing leaves, the crossing lands on a pixel that's physically level with it, and doesn't leap over that screen. Any other bridge to a neighbor changes the height as little as it can.
- **Never sticking.** An edge is open if a screen stands beside it within `max_gap` and `max_shift`, and no barrier, confinement or hot corner closes the way. Steady pushes straight at an open edge get through once they add up to more than its resistance, however gentle they are. So do steady diagonal pushes from a corner that has an open way to a screen that lies only diagonally, even if it's hot, once their parts along that way's axis add up to more than the resistance. Their two axes may take turns, if neither pauses for longer than `max_pause` and the edge doesn't also lead to a screen that stands beside it. If the corner's other edge is open too, the pointer may leave by that one first.
- **Corners.** Only a hot corner that the pointer is in can fire. If none of their steps leads to a screen that lies only diagonally, steady pushes from a pointer that's up against it fire it when they reach `corner_pressure` and `corner_hold`, and a new push doesn't fire it sooner. After that, nothing fires until the pointer has rested outside the corner's margin, whatever is called in between, and being moved or placed there is enough. The margin reaches at least `corner_size` plus `corner_margin` from each edge, unless the middle of the screen comes first.
- **Refusals.** Each call is refused just when its arguments can't be used, and a refused call changes nothing, on a pointer or on a screen. Only `arrange`, `plug` and `unplug` change the screens, and they change just those that they're told to. Only `configure` changes the settings.
- **No crashes.** No call panics if its arguments fit their types, and every movement comes to an end.

The claims use the same small helpers as the code, such as the table of directions and the gap between two rectangles (geometry.stet). A slip in one of those could change both, so the tests below are what check them.

## What's only tested
Everything else is checked by examples, and by comparing the package on 12,000 random desks with a separate model that takes each micrometer by itself. Those runs make every kind of call, and change the settings and plug screens in the middle of a push. What's only tested includes:
- Which pixel the pointer starts on, and which allowed one it goes to when its screen's resolution changes.
- That a push starts again when the pointer is placed elsewhere.
- Just when a screen that lies only diagonally is reached, and that a heading ends after `max_pause` or when the clock goes back.
- How pressure on a corner adds up over several movements while the pointer moves about inside it.
- Which `Problem` a refused call fails with.

Other tests use no model. They check that on 300 random desks without barriers or hot corners, every screen can be reached from every other, and that on real-sized monitors a flick ends where the same movement made slowly does. The X above is a desk where a screen can't be reached. On 2,000 more desks, they check that making a corner hot closes no way to a diagonal screen, and that where a corner leads nowhere else, a diagonal push gets there however it's split into turns.

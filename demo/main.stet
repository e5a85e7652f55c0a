// Plays a few gestures on a desk with a large monitor, and a laptop 4 cm to its right.
import pointer { Pointer, Position, Region, Screen }

const mm = 1000
const monitor_id = 1
const laptop_id = 2

fn screens() -> List<Screen> {
  var monitor = Screen(
    monitor_id,
    columns: 2560,
    rows: 1440,
    left: 0,
    top: 0,
    width: 597 * mm,
    height: 336 * mm,
  )
  monitor.add_hot_corner(:top_left)
  monitor.add_control(left: 2544, top: 600, width: 16, height: 300)  // A scroll bar.
  laptop = Screen(
    laptop_id,
    columns: 3024,
    rows: 1964,
    left: 637 * mm,
    top: 140 * mm,
    width: 302 * mm,
    height: 196 * mm,
  )
  [monitor, laptop]
}

fn describe(position: Position) -> Text {
  "{if position.screen == monitor_id { "monitor" } else { "laptop" }} ({position.x}, {position.y})"
}

// Stands in for a mouse and its clock.
type Hand { pointer: Pointer, now: Duration = 0s }

// Moves some millimeters in half a second, as a hundred small reports, and then rests.
fn Hand.swipe(edit self, title: Str, dx: Int, dy: Int) {
  Console.print(title)
  for _ in 0..100 {
    @now += 5ms
    outcome = @pointer.move(dx * mm / 100, dy * mm / 100, @now)
    for crossing in outcome.crossings {
      Console.print("  crossed from {describe(crossing.from)} to {describe(crossing.to)}")
    }

    if outcome.fired is some(corner) { Console.print("  fired the {corner.name} corner") }
  }

  @now += 1s
  Console.print("  rests on {describe(@pointer.position())}")
}

fn main() {
  var hand = Hand { pointer: Pointer(screens()) }
  hand.swipe("Overshoot the scroll bar", 310, 0)
  hand.swipe("Push on through, and over the gap", 60, 0)
  hand.swipe("Shove into the far corner", -1500, -900)
  hand.swipe("Shove again without leaving it", -90, -90)
  hand.swipe("Run along the top, above the laptop", 700, 0)

  hand.pointer.confine([
    Region { screen: laptop_id, left: 500, top: 400, width: 1280, height: 720 },
  ])
  hand.swipe("Try to leave a game's window", -900, 900)

  change = hand.pointer.unplug(laptop_id)
  Console.print("Close the laptop")
  if change.has_ended_confinement { Console.print("  the confinement ended") }
  Console.print("  rests on {describe(change.position)}")
}

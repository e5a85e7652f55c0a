// Times movements on a pair of screens, and on video walls, all with barriers, controls and
// corners. Then times the calls that work in the system's layout, and a screen that drops out.
import pointer { LayoutRect, Monitor, Pointer, Screen, screens_from_layout }
import random

const mm = 1000

fn wall(across: Int, down: Int) -> Pointer {
  Pointer(List.filled_by(across * down, id => {
    left = id % across * 610 * mm
    top = id / across * 350 * mm + id % across * mm
    var screen = Screen(id, 3840, 2160, left, top, 597 * mm, 336 * mm)
    screen.add_hot_corner(:top_left)
    for i in 1..=8 {
      screen.add_vertical_barrier(x: i * 400, top: i * 200, height: 100)
      screen.add_control(left: 3820, top: i * 200, width: 20, height: 100)
    }

    screen
  }))
}

fn time(across: Int, down: Int, title: Str, reach: Int, count: Int) {
  var pointer = wall(across, down), rng = random.new(1), crossings = 0
  started = Clock.monotonic()
  for i in 0..count {
    dx = rng.below(2 * reach) - reach
    dy = rng.below(2 * reach) - reach
    crossings += pointer.move(dx, dy, i * 1ms).crossings.size
  }

  each = (Clock.monotonic() - started).micros() * 1000 / count
  Console.print("{across * down} screens, {title}: {each} ns each, {crossings} crossings in all")
}

fn time_layout(across: Int, down: Int) {
  monitors = List.filled_by(across * down, id => {
    rectangle = LayoutRect {
      left: id % across * 1920,
      top: id / across * 1080,
      width: 1920,
      height: 1080,
    }

    Monitor {
      id,
      columns: 3840,
      rows: 2160,
      width: (500 + id % 97) * mm,
      height: 336 * mm,
      rectangle,
    }
  })

  started = Clock.monotonic()
  var pointer = Pointer(screens_from_layout(monitors))
  placed = Clock.monotonic()
  pointer.confine_to_rectangles([LayoutRect { left: 1, top: 1, width: 1 << 31, height: 1 << 31 }])
  confined = Clock.monotonic()
  for _ in 0..1000 {
    pointer.warp_to_point(pointer.point() else panic("it has a rectangle"))
  }

  Console.print(
    "{monitors.size} monitors: placed in {placed - started}, confined in {confined - placed}, "
      + "1,000 echoes in {Clock.monotonic() - confined}"
  )
}

fn time_return(across: Int, down: Int) {
  var pointer = wall(across, down)
  (start, screen) = (pointer.position(), pointer.screens()[0])
  started = Clock.monotonic()
  _ = pointer.unplug(screen.id)
  if pointer.plug(screen).position != start { panic("the pointer didn't go back") }
  Console.print("{across * down} screens: out and back in {Clock.monotonic() - started}")
}

fn main() {
  for (across, down) in [(2, 1), (8, 8), (32, 32)] {
    time(across, down, "ordinary movements", 10 * mm, 1_000_000)
    time(across, down, "the longest movements", 1 << 31, 200)
    time_layout(across, down)
    time_return(across, down)
  }
}

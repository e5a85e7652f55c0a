import pointer { LayoutRect, Monitor, Pointer, screens_from_layout }
import ./helpers { at, far, first_desk, mm, point, rect, system_laptop, system_monitor }

// It has no bezel, and a pixel for each unit. Its size is in millimeters.
fn plain(id: Int, rectangle: LayoutRect, width: Int = 600, height: Int = 340) -> Monitor {
  (columns, rows) = (rectangle.width, rectangle.height)
  Monitor { id, columns, rows, width: width * mm, height: height * mm, rectangle }
}

// Returns each screen's left and top, which here are whole millimeters.
fn places(monitors: [Monitor]) -> List<(Int, Int)> {
  screens_from_layout(monitors).map(screen => {
    expect screen.left() % mm == 0 and screen.top() % mm == 0
    (screen.left() / mm, screen.top() / mm)
  })
}

test "the first monitor goes at the origin, and the laptop beside it" {
  expect places([system_monitor, system_laptop(2400, 360)]) == [(0, 0), (615, 140)]
  expect places([system_laptop(2400, 360), system_monitor]) == [(0, 0), (-615, -140)]
  expect screens_from_layout([system_monitor, system_laptop(2400, 360)]) == first_desk()
}

test "the pointer crosses to the laptop at the same height, whichever is listed first" {
  monitors =
    each([system_monitor, system_laptop(2400, 360)], [system_laptop(2400, 360), system_monitor])
  var pointer = Pointer(screens_from_layout(monitors))
  pointer.warp_to_point(point(2399, 960))
  expect pointer.move(1 * mm, 0, 0s).position == at(2, 8, 1001)
  expect pointer.point() == point(2404, 860)
}

test "the laptop's place follows its rectangle" {
  expect places([system_monitor, system_laptop(2400, 0)])[1] == (615, 0)
  expect places([system_monitor, system_laptop(2400, 760)])[1] == (615, 205)
  expect places([system_monitor, system_laptop(2450, 360)])[1] == (615, 140)
  expect places([system_monitor, system_laptop(450, 1360)])[1] == (150, 355)
  expect places([system_monitor, system_laptop(2400, 1360)])[1] == (615, 355)
}

test "pictures are flush unless a third rectangle touches a facing edge" {
  two = [plain(1, rect(0, 0, 3840, 2160)), plain(2, rect(3840, 0, 1920, 1080))]
  expect places(two) == [(0, 0), (600, 0)]
  expect places(two + [plain(3, rect(3840, 1080, 1920, 1080))]) == [(0, 0), (600, -85), (600, 255)]

  // This one only meets the end of that edge.
  expect places(two + [plain(3, rect(3840, 2160, 1920, 1080))])[1] == (600, 0)
}

test "a monitor moves right and down until it's clear of the others" {
  expect places([
    plain(1, rect(0, 0, 1920, 1080)),
    plain(2, rect(1920, 0, 1920, 1080), 300, 200),
    plain(3, rect(0, 1080, 1920, 1080), 300, 200),
    plain(4, rect(1920, 1080, 1920, 1080), 1200, 680),
  ]) == [(0, 0), (600, 70), (150, 340), (600, 340)]
}

test "even the first monitor moves to be clear of the others" {
  expect places([
    plain(4, rect(1920, 1080, 1920, 1080), 1200, 680),
    plain(2, rect(1920, 0, 1920, 1080), 300, 200),
    plain(3, rect(0, 1080, 1920, 1080), 300, 200),
    plain(1, rect(0, 0, 1920, 1080)),
  ]) == [(150, 240), (450, -200), (-300, 240), (-450, -100)]
}

test "a size is turned to suit the pixels, or worked out from the rectangle if it's unknown" {
  turned = plain(2, rect(2400, 0, 1080, 1920), 540, 300)
  unknown = Monitor { ..plain(2, rect(2400, 0, 1920, 1080), 0, 0), columns: 3840, rows: 2160 }
  (other, size) = each(
    (turned, (300 * mm, 540 * mm)),
    (Monitor { ..turned, rows: 1080 }, (540 * mm, 300 * mm)),
    (plain(2, rect(2400, 0, 1920, 1080), 300, 540), (540 * mm, 300 * mm)),
    (unknown, (508 * mm, 285_750)),
    (Monitor { ..unknown, width: 160 * mm }, (508 * mm, 285_750)),
    (Monitor { ..unknown, height: 90 * mm, rows: 4000 }, (508 * mm, 285_750)),
    (plain(2, rect(2400, 0, 1, 2), 0, 0), (264, 529)),
  )

  screen = screens_from_layout([system_monitor, other])[1]
  expect (screen.width(), screen.height()) == size
  expect (screen.left(), screen.top()) == (610 * mm, 0)
}

test "a layout that can't be used is refused" {
  expect screens_from_layout([]) fails :no_screens
  twin = Monitor { ..system_laptop(2400, 360), id: 1 }
  expect places([system_monitor, twin]) fails :repeated_screen(1)
  expect places([system_monitor, system_laptop(2399, 360)]) fails :overlapping_rectangles(1, 2)
  expect places([system_monitor, system_laptop(far - 1499, 0)]) fails :bad_rectangle(2)
  expect places([Monitor { ..system_monitor, rectangle: rect(0, 0, 0, 5) }]) fails :bad_rectangle(1)
  height = each(0, 340 * mm)
  expect places([Monitor { ..system_monitor, width: -1, height }]) fails :negative_length(1)
  expect places([Monitor { ..system_monitor, width: 0, height: -1 }]) fails :negative_length(1)
  expect places([Monitor { ..system_monitor, bezel: -1 }]) fails :negative_length(1)
}

test "a screen that would break the desk's limits is refused" {
  laptop = system_laptop(2400, 360)
  bad = each(
    Monitor { ..laptop, columns: 0 },
    Monitor { ..laptop, rows: Int.max_value() },
    Monitor { ..laptop, width: Int.max_value() },
    Monitor { ..laptop, width: far - 615 * mm + 1 },
    Monitor { ..laptop, bezel: Int.max_value() },
    Monitor { ..laptop, width: 0, rectangle: rect(2400, 0, 10_000_000, 1000) },
  )

  expect screens_from_layout([system_monitor, bad]) fails :bad_size(2)
}

test "a layout may go right up to the limits" {
  widest = Monitor { ..system_laptop(far - 1500, 0), width: far - 615 * mm }
  expect places([system_monitor, widest])[1] == (615, 0)
  expect places([Monitor { ..system_monitor, bezel: Int.max_value() }]) == [(0, 0)]
}

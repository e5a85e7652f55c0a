import pointer { Pointer, Settings }
import ./helpers { at, laptop, mm, monitor, pointer_at }

test "the pointer starts in the middle of the first screen" {
  expect Pointer([laptop(), monitor()]).position() == at(2, 1500, 1000)
}

test "screens that can't stand together are refused" {
  expect Pointer([]) fails :no_screens
  expect Pointer([monitor(), laptop(id: 1)]) fails :repeated_screen(1)
  expect Pointer([monitor(), laptop(left: 600 * mm - 1)]) fails :overlapping(1, 2)
}

test "a warp goes to any real pixel, and to no other" {
  var pointer = Pointer([monitor(), laptop()])
  pointer.warp(at(2, 2999, 0))
  expect pointer.warp(at(2, each(-1, 3000, Int.max_value()), 0)) fails :off_screen(2)
  expect pointer.warp(at(9, 0, 0)) fails :unknown_screen(9)
  expect pointer.position() == at(2, 2999, 0)
}

// A caller that follows the system's cursor hears its own movements back, as positions.
test "warping to the pointer's own pixel after each movement doesn't hold it back" {
  var pointer =
    pointer_at(at(1, 2300, 900), [monitor(), laptop()], Settings { edge_resistance: 5 * mm })

  (step, count) = each((100, 500), (1 * mm, 50))
  for tick in 0..count { pointer.warp(pointer.move(step, 0, tick * 1ms).position) }
  expect pointer.position() == at(2, 201, 851)
}

import pointer { Pointer }
import ./helpers { at, far, first_desk, laptop, mm, monitor, pointer_at, rect, with_rectangle }

test "a screen's place, size and rectangle can be read" {
  var screen = laptop(left: -300 * mm)
  expect (screen.left(), screen.top()) == (-300 * mm, 140 * mm)
  expect (screen.width(), screen.height()) == (300 * mm, 200 * mm)
  expect screen.rectangle() is none
  rectangle = each(rect(2400, 360, 1500, 1000), rect(-far, -far, 2 * far, 2 * far))
  screen.set_rectangle(rectangle)
  expect screen.rectangle() == rectangle
}

test "a rectangle that's empty or reaches too far is refused, and the old one stays" {
  var screen = with_rectangle(laptop(), rect(1, 2, 3, 4))
  (start, length) = each(
    (0, 0),
    (0, -1),
    (-far - 1, 5),
    (far - 4, 5),
    (Int.max_value(), Int.max_value()),
    (Int.min_value(), Int.min_value()),
  )

  bad = each(rect(start, 0, length, 5), rect(0, start, 5, length))
  expect screen.set_rectangle(bad) fails :bad_rectangle(2)
  expect screen.rectangle() == rect(1, 2, 3, 4)
}

test "rectangles that overlap are refused wherever screens are given" {
  var pointer = Pointer(first_desk())
  third = with_rectangle(monitor(id: 3, left: 1000 * mm), rect(3899, 360, 100, 100))
  expect pointer.plug(third) fails :overlapping_rectangles(2, 3)
  expect pointer.arrange(first_desk() + [third]) fails :overlapping_rectangles(2, 3)
  expect Pointer(first_desk() + [third]) fails :overlapping_rectangles(2, 3)
  expect pointer.screens().size == 2
}

test "a screen may touch another's rectangle, have none, or overlap the one that it replaces" {
  var pointer = Pointer(first_desk())
  third = monitor(id: 3, left: 1000 * mm)
  _ = pointer.plug(third)
  _ = pointer.plug(with_rectangle(third, rect(3900, 360, 100, 100)))
  _ = pointer.plug(with_rectangle(third, rect(3950, 360, 100, 100)))
  expect pointer.screens()[2].rectangle() == rect(3950, 360, 100, 100)
}

test "the pointer moves by where the screens stand, whatever their rectangles say" {
  elsewhere = with_rectangle(laptop(), rect(-9000, -9000, 10, 10))
  var pointer = pointer_at(at(1, 2360, 960), [first_desk()[0], elsewhere])
  expect pointer.move(30 * mm, 0, 0s).position == at(2, 201, 1001)
}

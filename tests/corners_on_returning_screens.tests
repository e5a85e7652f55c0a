// What a corner does when its screen drops out, and the pointer waits to go back.
import pointer { Pointer, Region, Screen }
import ./helpers { at, laptop, mm, monitor, pointer_at, push, whole, with_hot }

const leftward = (-1 * mm, 0)

test "back in a corner that had fired, even a whole new push doesn't fire it again" {
  hot = with_hot(:top_left, monitor())
  var pointer = pointer_at(at(1, 0, 0), [hot, laptop()])
  for start in [0ms, 210ms, 1h] {
    expect pointer.move(-30 * mm, 0, start).fired is none
    expect pointer.move(-30 * mm, 0, start + 100ms).fired is none
    expect pointer.move(-30 * mm, 0, start + 200ms).fired
      == if start == 0ms { :top_left } else { none }
    _ = pointer.unplug(1)
    expect pointer.plug(hot).position == at(1, 0, 0)
  }
}

// The monitor's top left has fired, and the monitor has been unplugged in the middle of that push.
fn waiting_quietly(other: Screen) -> Pointer {
  var pointer = pointer_at(at(1, 0, 0), [with_hot(:top_left, monitor()), other])
  expect push(edit pointer, [leftward], start: 10ms, lasting: 500ms).firings == [(:top_left, 260ms)]
  expect pointer.unplug(1).position == at(2, 0, 0)
  pointer
}

test "one push fires once, though its screen drops out and returns" {
  var pointer = waiting_quietly(each(laptop(), with_hot(:top_left, laptop())))
  expect push(edit pointer, [leftward], start: 510ms, lasting: 1s).firings == []
  expect pointer.plug(with_hot(:top_left, monitor())).position == at(1, 0, 0)
  expect push(edit pointer, [leftward], start: 1510ms, lasting: 1500ms).firings == []
  _ = pointer.move(10 * mm, 0, 3010ms)
  expect push(edit pointer, [leftward], start: 3020ms, lasting: 990ms).firings
    == [(:top_left, 3360ms)]
}

test "moving on while waiting for a screen counts as leaving its quiet corner" {
  var pointer = waiting_quietly(with_hot(:top_left, laptop()))
  expect push(edit pointer, [leftward], start: 510ms, lasting: 500ms).firings == []
  if each(false, true) { pointer.warp(at(2, 0, 1)) } else { _ = pointer.move(0, 100, 1000ms) }
  expect push(edit pointer, [leftward], start: 1010ms, lasting: 500ms).firings.size == 1
}

test "being kept from going back counts as leaving a quiet corner, even on landing in it" {
  var pointer = pointer_at(at(1, 0, 0), [with_hot(:top_left, monitor()), laptop()])
  pointer.confine([whole(laptop()), Region { ..whole(monitor()), top: 4, width: 1, height: 1 }])
  pointer.warp(at(1, 0, 4))
  expect push(edit pointer, [leftward], start: 10ms, lasting: 500ms).firings == [(:top_left, 260ms)]
  _ = pointer.unplug(1)

  // With twice the rows, the place comes to row 9, and the region's one pixel is in the corner too.
  finer = Screen(1, 2400, 2720, 0, 0, 600 * mm, 340 * mm)
  expect pointer.arrange([with_hot(:top_left, finer)]).position == at(1, 0, 4)
  expect push(edit pointer, [leftward], start: 510ms, lasting: 500ms).firings.size == 1
}

test "corners fire while the pointer waits, if none was quiet when its screen went" {
  var pointer =
    pointer_at(at(1, 0, 0), [with_hot(:top_left, monitor()), with_hot(:top_left, laptop())])
  _ = pointer.unplug(1)
  expect push(edit pointer, [leftward], start: 10ms, lasting: 500ms).firings == [(:top_left, 250ms)]
  expect pointer.plug(with_hot(:top_left, monitor())).position == at(1, 0, 0)
  expect push(edit pointer, [leftward], start: 510ms, lasting: 500ms).firings
    == [(:top_left, 760ms)]
}

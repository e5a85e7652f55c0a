// Guesses where monitors physically stand, from their rectangles in the system's layout. NOTES.md
// has the five steps. Places are i128s, since only where a monitor ends up has to be on the desk.
import ./geometry { Axis, Direction, Length, Rect }

// A monitor's rectangle, and its picture's size and bezel in micrometers.
pub data Panel { area: Rect, width: Length, height: Length, bezel: Int } where bezel >= 0

// A panel, and the one that it's placed beside, by their indexes.
data Pair { added: Size, anchor: Size, gap: Size, shared: Size }

// No picture starts this far from its anchor's, whatever their bezels. It only bounds the sums.
const max_stride: i128 = 1 << 65

// Returns each picture's left, and each one's top. The rectangles mustn't overlap.
pub fn place(panels: [Panel]) -> (List<i128>, List<i128>) {
  claim result.0.size == panels.size and result.1.size == panels.size
  claim are_in_order(panels, :x, result.0) and are_in_order(panels, :y, result.1)

  pairs = nearest_pairs(panels)
  (spread(panels, :x, guess(panels, :x, pairs)), spread(panels, :y, guess(panels, :y, pairs)))
}

// Returns a pair for each panel but the first, in the order that they're placed.
fn nearest_pairs(panels: [Panel]) -> List<Pair> {
  claim result.size <= panels.size and are_of(result, panels)

  // Each unplaced panel waits with the best anchor that it has so far.
  var waiting = List<Pair>(), pairs = List<Pair>()
  for added in 1..panels.size { waiting.push(Pair(panels, added, 0)) }
  while waiting.find_min_by(pair => pair.rank()) is some(best) {
    invariant are_of(waiting, panels) and are_of(pairs, panels)

    next = waiting.swap_remove(best)
    pairs.push(next)
    for edit pair in waiting {
      rival = Pair(panels, pair.added, next.added)
      if rival.rank() < pair.rank() { pair = rival }
    }
  }

  pairs
}

fn Pair.new(panels: [Panel], added: Size, anchor: Size) -> Pair {
  require added < panels.size and anchor < panels.size

  across = overlap(panels[added].area, panels[anchor].area, :x)
  down = overlap(panels[added].area, panels[anchor].area, :y)
  Pair { added, anchor, gap: max(-across, 0) + max(-down, 0), shared: max(max(across, down), 0) }
}

// The lowest goes first.
fn Pair.rank(self) -> (Int, Int, Size, Size) { (@gap, -@shared, @added, @anchor) }

// Returns the length that two rectangles share on an axis. A gap between them makes it negative.
fn overlap(a: Rect, b: Rect, axis: Axis) -> Int {
  min(a.along(axis).end, b.along(axis).end) - max(a.along(axis).start, b.along(axis).start)
}

// Returns where each picture starts on an axis, going by its anchor alone.
fn guess(panels: [Panel], axis: Axis, pairs: [Pair]) -> List<i128> {
  proved require are_of(pairs, panels)
  claim result.size == panels.size and are_within(result, pairs.size)

  var starts = List.filled(panels.size, i128(0))
  for done, pair in pairs {
    invariant starts.size == panels.size and are_within(starts, done)

    starts[pair.added] = starts[pair.anchor] + pair.offset(panels, axis)
  }

  starts
}

// Returns how far the added picture starts after its anchor's.
fn Pair.offset(self, panels: [Panel], axis: Axis) -> i128 {
  require @added < panels.size and @anchor < panels.size
  claim -max_stride <= result <= max_stride

  (added, anchor) = (panels[@added], panels[@anchor])
  if anchor.is_before(added, axis) { return anchor.stride(added, axis) }
  if added.is_before(anchor, axis) { return -added.stride(anchor, axis) }

  (mine, theirs) = (added.area.along(axis), anchor.area.along(axis))
  if (mine.start == theirs.start) != (mine.end == theirs.end) and not @is_crowded(panels, axis) {
    return if mine.start == theirs.start { 0 } else { anchor.size(axis) - added.size(axis) }
  }

  twice_middle = max(mine.start, theirs.start) + min(mine.end, theirs.end)
  anchor.distance_to(twice_middle, axis) - added.distance_to(twice_middle, axis)
}

// Whether a third rectangle touches a stretch of either of the two edges that face each other,
// which run along an axis.
fn Pair.is_crowded(self, panels: [Panel], axis: Axis) -> Bool {
  require @added < panels.size and @anchor < panels.size

  (added, anchor) = (panels[@added], panels[@anchor])
  outward = Direction.on(axis.other(), is_forward: anchor.is_before(added, axis.other()))
  for index, third in panels {
    if index == @added or index == @anchor { continue }
    if anchor.touches(third, outward) or added.touches(third, outward.opposite()) { return true }
  }

  false
}

// Moves each picture along an axis, by the least that puts it beyond all those whose rectangles are
// wholly before its own. In the layout's order, those have already moved.
fn spread(panels: [Panel], axis: Axis, take starts: List<i128>) -> List<i128> {
  proved require starts.size == panels.size and are_within(starts, panels.size)
  claim result.size == panels.size and are_in_order(panels, axis, result)

  // A picture only moves forward, and only until its bezel touches another's.
  spec guessed = old starts
  claim every i in 0..panels.size {
    result[i] == guessed[i] or (result[i] > guessed[i] and is_held(panels, axis, result, i))
  }

  var order = List.filled_by(panels.size, index => index)
  order.sort_by(index => panels[index].area.along(axis).start)
  for done, index in order {
    invariant starts.size == panels.size and are_within(starts, panels.size + done)
    invariant every i in order[..done] { is_clear(panels, axis, starts, i) }
    invariant every i in 0..panels.size {
      starts[i] == guessed[i]
        or (starts[i] > guessed[i] and order[..done].has(i) and is_held(panels, axis, starts, i))
    }

    // This move can't crowd a picture that's done, since none of those is beyond this one.
    prove every i in order[..done] { not panels[index].is_before(panels[i], axis) }
    starts[index] = first_clear_start(panels, axis, starts, index)
  }

  starts
}

fn first_clear_start(panels: [Panel], axis: Axis, starts: [i128], index: Size) -> i128 {
  proved require index < panels.size
    and starts.size == panels.size
    and are_within(starts, 2 * panels.size)
  claim result >= starts[index]
  claim every other, earlier in panels {
    if earlier.is_before(panels[index], axis) {
      starts[other] + earlier.stride(panels[index], axis) <= result
    }
  }

  claim result == starts[index] or any other, earlier in panels {
    earlier.is_before(panels[index], axis)
      and starts[other] + earlier.stride(panels[index], axis) == result
  }

  var start = starts[index]
  for other, earlier in panels {
    if earlier.is_before(panels[index], axis) {
      start = max(start, starts[other] + earlier.stride(panels[index], axis))
    }
  }

  start
}

fn Panel.size(self, axis: Axis) -> Length {
  if axis == :x { @width } else { @height }
}

// Whether the rectangle is wholly left of another's, or wholly above it.
fn Panel.is_before(self, other: Panel, axis: Axis) -> Bool {
  @area.along(axis).end <= other.area.along(axis).start
}

fn Panel.touches(self, other: Panel, edge: Direction) -> Bool {
  @area.gap_to(other.area, edge) == 0 and overlap(@area, other.area, edge.axis.other()) > 0
}

// Returns the distance from this picture's start to the next one's, if their bezels touch.
fn Panel.stride(self, next: Panel, axis: Axis) -> i128 { i128(@size(axis)) + @bezel + next.bezel }

// Returns how far into the picture a place in the layout is, rounded down. The place is doubled,
// since it may be half way through a unit.
fn Panel.distance_to(self, twice_at: Int, axis: Axis) -> i128 {
  span = @area.along(axis)
  (i128(twice_at) - 2 * span.start) * @size(axis) / (2 * (span.end - span.start))
}

// The rest of this file is only for claims.
pub spec fn are_in_order(panels: [Panel], axis: Axis, starts: [i128]) -> Bool {
  every index in 0..panels.size { is_clear(panels, axis, starts, index) }
}

// A picture is beyond all those whose rectangles are wholly before its own, and both their bezels.
spec fn is_clear(panels: [Panel], axis: Axis, starts: [i128], index: Int) -> Bool {
  0 <= index < panels.size and starts.size == panels.size and every other, earlier in panels {
    if earlier.is_before(panels[index], axis) {
      starts[other] + earlier.stride(panels[index], axis) <= starts[index]
    }
  }
}

// One of those keeps it from starting any sooner.
spec fn is_held(panels: [Panel], axis: Axis, starts: [i128], index: Int) -> Bool {
  0 <= index < panels.size and starts.size == panels.size and any other, earlier in panels {
    earlier.is_before(panels[index], axis)
      and starts[other] + earlier.stride(panels[index], axis) == starts[index]
  }
}

spec fn are_of(pairs: [Pair], panels: [Panel]) -> Bool {
  every pair in pairs { pair.added < panels.size and pair.anchor < panels.size }
}

spec fn are_within(starts: [i128], strides: Int) -> Bool {
  every start in starts { -strides * max_stride <= start <= strides * max_stride }
}

// One relative movement, as a staircase of steps of one micrometer, each along one axis.
//
// Steps along an axis are evenly spread: step k of n is due at time k / n, and x wins a tie. No
// step is diagonal, so the pointer can't slip between two barriers that meet at a corner.
import ./geometry { Axis, Coordinate, Direction, Length, max_length }

pub type Steps = Int where 1 <= it <= max_length

// Some steps in one direction.
pub data Leg { direction: Direction, steps: Steps }

// A stroke's progress along one axis.
pub data Component { direction: Direction, total: Length, done: Length = 0 } where done <= total

pub data Stroke { x: Component, y: Component }
  where x.direction.axis == :x and y.direction.axis == :y

pub fn Stroke.new(dx: Coordinate, dy: Coordinate) -> Stroke {
  Stroke {
    x: Component { direction: if dx < 0 { :left } else { :right }, total: dx.abs() },
    y: Component { direction: if dy < 0 { :up } else { :down }, total: dy.abs() },
  }
}

pub fn Component.remaining(self) -> Length { @total - @done }

// Which way the stroke itself goes along this axis, if it goes at all.
pub fn Component.drift(self) -> Direction? {
  if @total > 0 { @direction } else { none }
}

pub fn Stroke.along(self, axis: Axis) -> Component {
  if axis == :x { @x } else { @y }
}

pub fn Stroke.remaining(self) -> Int { @x.remaining() + @y.remaining() }

// Chooses what to do next, given how many steps each axis can take before something changes.
//
// Steps before the first change can be taken in any order, so they're taken in two legs. The step
// that brings the change comes last, as it would if they were taken one at a time.
pub fn Stroke.next_leg(self, x_run: Steps, y_run: Steps) -> Leg {
  require @remaining() > 0
  claim result.direction == @along(result.direction.axis).direction
  claim result.steps <= @along(result.direction.axis).remaining()
  claim result.steps <= if result.direction.axis == :x { x_run } else { y_run }
  claim @is_in_order(result, x_run, y_run)

  x_last = min(@x.done + x_run, @x.total)
  y_last = min(@y.done + y_run, @y.total)
  if @y.remaining() == 0 { return @x.leg_to(x_last) }
  if @x.remaining() == 0 { return @y.leg_to(y_last) }

  if x_last * @y.total <= y_last * @x.total {
    y_due = (x_last * @y.total - 1) / @x.total
    if y_due > @y.done { @y.leg_to(y_due) } else { @x.leg_to(x_last) }
  } else {
    x_due = y_last * @x.total / @y.total
    if x_due > @x.done { @x.leg_to(x_due) } else { @y.leg_to(y_last) }
  }
}

// Either no step of the other axis is due before a leg's last, or the leg ends before either run
// does.
spec fn Stroke.is_in_order(self, leg: Leg, x_run: Int, y_run: Int) -> Bool {
  if leg.direction.axis == :x {
    due = (@x.done + leg.steps) * @y.total
    @y.remaining() == 0
      or due <= (@y.done + 1) * @x.total
      or (leg.steps < x_run and due <= (@y.done + y_run) * @x.total)
  } else {
    due = (@y.done + leg.steps) * @x.total
    @x.remaining() == 0
      or due < (@x.done + 1) * @y.total
      or (leg.steps < y_run and due < (@x.done + x_run) * @y.total)
  }
}

fn Component.leg_to(self, last_step: Int) -> Leg {
  require @done < last_step <= @total

  Leg { direction: @direction, steps: last_step - @done }
}

pub fn Stroke.advance(edit self, leg: Leg) {
  require leg.steps <= @along(leg.direction.axis).remaining()

  if leg.direction.axis == :x { @x.done += leg.steps } else { @y.done += leg.steps }
}

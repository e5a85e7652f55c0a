// Carries a pointer between screens of different sizes and densities, by where they really stand.

pub module

import ./desk { Desk, Place }
import ./problem
import ./screen

pub type Position = screen.Position
pub type Problem = problem.Problem
pub type Screen = screen.Screen
pub type ScreenId = problem.ScreenId

pub type Pointer { desk: Desk, place: Place }
  claim @desk.has(@place)

// The pointer starts in the middle of the first screen.
pub fn Pointer.new(take screens: List<Screen>) -> Pointer fails Problem {
  desk = Desk(screens)
  first = desk.screens[0]
  place = desk.place_of(Position { screen: first.id, x: first.columns() / 2, y: first.rows() / 2 })
  Pointer { desk, place }
}

pub fn Pointer.screens(self) -> [Screen] { @desk.screens }

pub fn Pointer.position(self) -> Position {
  claim @screens().any(each => each.has(result))

  @desk.position_of(@place)
}

// Puts the pointer straight on a pixel, as a program or a tablet does.
pub fn Pointer.warp(edit self, position: Position) fails Problem {
  claim if succeeds { @position() == position } else { identical(self, old self) }

  @place = @desk.place_of(position)
}

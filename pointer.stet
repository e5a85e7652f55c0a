// Carries a pointer between screens of different sizes and densities, by where they really stand.

pub module

import ./problem
import ./screen

pub type Position = screen.Position
pub type Problem = problem.Problem
pub type Screen = screen.Screen
pub type ScreenId = problem.ScreenId

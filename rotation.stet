// Draws repeated samples from a changing population, by permanent random numbers.

pub module

import ./src/circle

pub type Fraction = circle.Fraction
pub type Share = circle.Share
pub type Position = circle.Position
pub type Arc = circle.Arc

// Cuts a random number down to twelve places. Returns none unless 0 <= number < 1.
pub fn position_from_float(number: F64) -> Position? { circle.position_from_float(number) }

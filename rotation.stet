// Draws repeated samples from a changing population, by permanent random numbers.

pub module

import ./src/circle
import ./src/office
import ./src/overlap
import ./src/refusal
import ./src/register
import ./src/requests
import ./src/ring
import ./src/round
import ./src/stratum
import ./src/survey

// The members and the surveys. Start with `Office.new()`.
pub type Office = office.Office
pub type Refusal = refusal.Refusal
pub type DrawRefusal = refusal.DrawRefusal
pub type Member = register.Member
pub type Spell = register.Spell
pub type Gap = register.Gap

// What to ask of a survey.
pub type Design = survey.Design
pub type Target = ring.Target
pub type Rotation = survey.Rotation
pub type Request = requests.Request

// What a draw returns.
pub type Round = round.Round
pub type Sample = round.Sample
pub type Stratum = stratum.Stratum
pub type Seat = ring.Seat
pub type Change = round.Change
pub type Cause = register.Cause
pub type Overlap = overlap.Overlap
pub type Spill = round.Spill

// The circle.
pub type Fraction = circle.Fraction
pub type Share = circle.Share
pub type Position = circle.Position
pub type Arc = circle.Arc
pub type Stretch = circle.Stretch

// Cuts a random number down to twelve places. Returns none unless 0 <= number < 1.
pub fn position_from_float(number: F64) -> Position? { circle.position_from_float(number) }

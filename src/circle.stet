// The circle on which members sit, and arcs of it. Its length is 1.
//
// The numbers are exact decimals, so that ten arcs of 0.1 fill the circle with no gap or overlap.

pub type Fraction = Decimal(12)

// A part of a whole, such as a sampling rate or the length of an arc.
pub type Share = Fraction where 0 <= it <= 1

// A point on the circle. Going forward from the highest one leads back to 0.
pub type Position = Fraction where 0 <= it < 1

// The distance between neighboring positions.
pub const tick: Share = 0.000_000_000_001

pub const ticks_per_lap = 1_000_000_000_000

// Cuts a random number down to twelve places. Returns none unless 0 <= number < 1.
pub fn position_from_float(number: F64) -> Position? {
  if not (0.0 <= number < 1.0) { return none }
  Position.of(try Fraction.from_float(number, :down))
}

pub fn forward(from: Position, distance: Share) -> Position {
  claim result.units == (from.units + distance.units) % ticks_per_lap

  if from + distance < 1 { from + distance } else { from + distance - 1 }
}

// How far forward `to` is from `from`.
pub fn distance(from: Position, to: Position) -> Share {
  if from <= to { to - from } else { to + 1 - from }
}

pub fn part_of(whole: Share, share: Share) -> Share {
  whole.mul(share, :half_even) else panic("a part is no more than the whole")
}

// Rounds to the nearest whole number, with a half going up.
pub fn part_of_count(count: Size, share: Share) -> Size {
  count.mul_div(share.units, Fraction(1).units, :half_up)
    else panic("a part is no more than the whole")
}

// An arc runs forward from its start, which it includes, to its end, which it doesn't.
pub data Arc { start: Position, length: Share }

pub fn Arc.contains(self, position: Position) -> Bool {
  claim result == (@start <= position < @start + @length or position + 1 < @start + @length)

  distance(@start, position) < @length
}

// Whether no position is in both arcs.
pub fn Arc.is_disjoint_from(self, other: Arc) -> Bool {
  claim if result {
    every position: Position { not (@contains(position) and other.contains(position)) }
  } else {
    (@contains(@start) and other.contains(@start))
      or (@contains(other.start) and other.contains(other.start))
  }

  if @length == 0 or other.length == 0 { return true }
  not @contains(other.start) and not other.contains(@start)
}

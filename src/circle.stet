// The circle on which members sit, and arcs of it. Its length is 1.
//
// The numbers are exact decimals, so that ten arcs of 0.1 fill the circle with no gap or overlap.

pub type Fraction = Decimal(12)

// A part of a whole, such as a sampling rate or the length of an arc.
pub type Share = Fraction where 0 <= it <= 1

// A point on the circle. Going forward from the highest one leads back to 0.
pub type Position = Fraction where 0 <= it < 1

// The distance between neighboring positions.
pub const tick: Share = 0.000_000_000_001

pub const ticks_per_lap = 1_000_000_000_000

// Cuts a random number down to twelve places. Returns none unless 0 <= number < 1.
pub fn position_from_float(number: F64) -> Position? {
  if not (0.0 <= number < 1.0) { return none }
  Position.of(try Fraction.from_float(number, :down))
}

pub fn forward(from: Position, distance: Share) -> Position {
  claim result.units == (from.units + distance.units) % ticks_per_lap

  if from + distance < 1 { from + distance } else { from + distance - 1 }
}

// How far forward `to` is from `from`.
pub fn distance(from: Position, to: Position) -> Share {
  if from <= to { to - from } else { to + 1 - from }
}

pub fn part_of(whole: Share, share: Share) -> Share {
  whole.mul(share, :half_even) else panic("a part is no more than the whole")
}

// Rounds to the nearest whole number, with a half going up.
pub fn part_of_count(count: Size, share: Share) -> Size {
  count.mul_div(share.units, Fraction(1).units, :half_up)
    else panic("a part is no more than the whole")
}

// The part of the circle that a survey goes round. It includes its start and not its end, and may
// cross 0.
pub data Stretch { start: Position, length: Share } where length > 0

pub fn Stretch.contains(self, position: Position) -> Bool {
  claim result == (@start <= position < @start + @length or position + 1 < @start + @length)

  distance(@start, position) < @length
}

fn Stretch.end(self) -> Position { forward(@start, @length) }

// Steps round the stretch. From a place outside it, this goes to its start and takes no step.
internal fn Stretch.step(self, from: Position, step: Share) -> Position {
  claim @contains(result)

  if not @contains(from) { return @start }
  forward(@start, Fraction.units((distance(@start, from).units + step.units) % @length.units))
}

// An arc runs forward from its start, which it includes, to its end, which it doesn't.
//
// One that reaches the end of its stretch carries on from the stretch's start. If it's longer than
// the stretch, it goes round once, and then on from the stretch's end.
pub data Arc { start: Position, length: Share, stretch: Stretch? = none }
  where if stretch is some(within) { within.contains(start) } else { true }

// How far the arc has to go to reach the position.
internal fn Arc.distance_to(self, position: Position) -> Share {
  stretch = @stretch else return distance(@start, position)
  (from, to) = (distance(stretch.start, @start), distance(stretch.start, position))
  if to >= stretch.length {
    to
  } else if to >= from {
    to - from
  } else {
    to + stretch.length - from
  }
}

pub fn Arc.contains(self, position: Position) -> Bool {
  claim if @stretch is none {
    result == (@start <= position < @start + @length or position + 1 < @start + @length)
  }

  @distance_to(position) < @length
}

// The plain arcs that it really covers, in order along it. There are up to three, and none is
// empty.
pub fn Arc.pieces(self) -> List<Arc> {
  claim every position: Position {
    result.count(piece => piece.contains(position)) == if @contains(position) { 1 } else { 0 }
  }

  claim every piece in result { piece.stretch is none and piece.length > 0 }

  stretch = @stretch else Stretch { start: @start, length: 1 }
  inside = min(@length, stretch.length)
  ahead = min(inside, stretch.length - distance(stretch.start, @start))
  var pieces = List<Arc>()
  if ahead > 0 { pieces.push(Arc { start: @start, length: ahead }) }
  if inside > ahead {
    pieces.push(Arc { start: stretch.start, length: inside - ahead })
  }

  if @length > inside {
    pieces.push(Arc { start: stretch.end(), length: @length - inside })
  }

  pieces
}

// Whether no position is in both arcs.
pub fn Arc.is_disjoint_from(self, other: Arc) -> Bool {
  claim if result {
    every position: Position { not (@contains(position) and other.contains(position)) }
  } else if @stretch is none and other.stretch is none {
    (@contains(@start) and other.contains(@start))
      or (@contains(other.start) and other.contains(other.start))
  } else {
    any position: Position { @contains(position) and other.contains(position) }
  }

  not @begins_a_piece_in(other) and not other.begins_a_piece_in(self)
}

fn Arc.begins_a_piece_in(self, other: Arc) -> Bool {
  starts = if @stretch is some(stretch) {
    [@start, stretch.start, stretch.end()]
  } else {
    [@start; 3]
  }

  starts.any(start => @contains(start) and other.contains(start))
}

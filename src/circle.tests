test "an arc includes its start and not its end" {
  arc = Arc { start: 0.2, length: 0.3 }
  expect arc.contains(0.2) and arc.contains(0.499_999_999_999)
  expect not arc.contains(0.5) and not arc.contains(0.199_999_999_999)
}

test "an arc carries on past zero" {
  arc = Arc { start: 0.9, length: 0.2 }
  expect arc.contains(0.95) and arc.contains(0) and arc.contains(0.05)
  expect not arc.contains(0.1) and not arc.contains(0.5)
}

test "an empty arc has no position, and a full one has all" (start: Position, position: Position) {
  expect not Arc { start, length: 0 }.contains(position)
  expect Arc { start, length: 1 }.contains(position)
}

fn tenths(count: Int) -> Fraction { Fraction.units(count * 100_000_000_000) }

test "arcs are disjoint exactly when no position is in both" {
  a = Arc { start: tenths(each(0, 4, 9)), length: tenths(each(0, 1, 5, 10)) }
  for start in 0..10 {
    for length in 0..=10 {
      b = Arc { start: tenths(start), length: tenths(length) }
      positions = List.filled_by(10, count => tenths(count))
      expect a.is_disjoint_from(b) == not positions.any(at => a.contains(at) and b.contains(at))
    }
  }
}

test "going forward by the distance to a position reaches it" (from: Position, to: Position) {
  expect forward(from, distance(from, to)) == to
}

test "a float is a position only if it's from 0 up to 1" {
  expect position_from_float(0.0) == 0 and position_from_float(0.25) == 0.25
  expect position_from_float(0.3) == 0.3
  expect position_from_float(1.0 - F64.epsilon()) == 0.999_999_999_999
  expect position_from_float(each(1.0, -1e-20, 0.0 / 0.0, F64.infinity())) is none
}

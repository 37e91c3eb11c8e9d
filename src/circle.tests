test "an arc includes its start and not its end" {
  arc = Arc { start: 0.2, length: 0.3 }
  expect arc.contains(0.2) and arc.contains(0.499_999_999_999)
  expect not arc.contains(0.5) and not arc.contains(0.199_999_999_999)
}

test "an arc carries on past zero" {
  arc = Arc { start: 0.9, length: 0.2 }
  expect arc.contains(0.95) and arc.contains(0) and arc.contains(0.05)
  expect not arc.contains(0.1) and not arc.contains(0.5)
}

test "an empty arc has no position, and a full one has all" (start: Position, position: Position) {
  expect not Arc { start, length: 0 }.contains(position)
  expect Arc { start, length: 1 }.contains(position)
}

fn tenths(count: Int) -> Fraction { Fraction.units(count * 100_000_000_000) }

test "arcs are disjoint exactly when no position is in both" {
  a = Arc { start: tenths(each(0, 4, 9)), length: tenths(each(0, 1, 5, 10)) }
  for start in 0..10 {
    for length in 0..=10 {
      b = Arc { start: tenths(start), length: tenths(length) }
      positions = List.filled_by(10, count => tenths(count))
      expect a.is_disjoint_from(b) == not positions.any(at => a.contains(at) and b.contains(at))
    }
  }
}

test "an arc goes round its stretch, and then on from the stretch's end" {
  stretch = Stretch { start: 0.8, length: 0.3 }
  expect Arc { start: 0.9, length: 0, stretch }.pieces().is_empty()
  expect Arc { start: 0.9, length: 0.2, stretch }.pieces() == [Arc { start: 0.9, length: 0.2 }]

  arc = Arc { start: 0, length: 0.4, stretch }
  expect arc.pieces() == [
    Arc { start: 0, length: 0.1 },
    Arc { start: 0.8, length: 0.2 },
    Arc { start: 0.1, length: 0.1 },
  ]

  expect arc.contains(0.8) and arc.contains(0.199_999_999_999)
  expect not arc.contains(0.2) and not arc.contains(0.799_999_999_999)
}

test "an arc with no stretch is its own piece" (start: Position, length: Share) {
  arc = Arc { start, length }
  expect arc.pieces() == if length == 0 { [] } else { [arc] }
}

// Every arc whose numbers are fifths, in every such stretch.
fn arcs_in_stretches() -> List<Arc> {
  var arcs = List<Arc>()
  for start in 0..10 by 2 {
    for length in 0..=10 by 2 {
      for behind in 0..10 by 2 {
        for room in behind + 2..=10 by 2 {
          stretch = Stretch { start: tenths((start + 10 - behind) % 10), length: tenths(room) }
          arcs.push(Arc { start: tenths(start), length: tenths(length), stretch })
        }
      }
    }
  }

  arcs
}

test "arcs in stretches are disjoint exactly when no position is in a piece of each" {
  arcs = arcs_in_stretches()
  covered = arcs.map(arc => {
    List.filled_by(10, at => at).filter(at => arc.pieces().any(piece => piece.contains(tenths(at))))
  })

  for i, a in arcs {
    expect tenths(covered[i].size) == a.length
    for j, b in arcs {
      expect a.is_disjoint_from(b) != covered[i].any(at => covered[j].has(at))
    }
  }
}

test "going forward by the distance to a position reaches it" (from: Position, to: Position) {
  expect forward(from, distance(from, to)) == to
}

test "a float is a position only if it's from 0 up to 1" {
  expect position_from_float(0.0) == 0 and position_from_float(0.25) == 0.25
  expect position_from_float(0.3) == 0.3
  expect position_from_float(1.0 - F64.epsilon()) == 0.999_999_999_999
  expect position_from_float(each(1.0, -1e-20, 0.0 / 0.0, F64.infinity())) is none
}

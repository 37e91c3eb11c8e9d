// Its members are called a, b, c and so on.
fn ring_of(positions: [Position]) -> Ring {
  Ring.new(List.filled_by(positions.size, at => Seat {
    id: "{Char(u8('a' + at))}",
    position: positions[at],
  }))
}

fn Ring.ids_in(self, span: Span) -> Text { @seats_in(span).map(seat => seat.id).join("") }

fn Ring.taken(self, start: Position, target: Target) -> Text {
  @ids_in(@span(@mark_at(start), target))
}

test "a rate takes everyone in its arc" {
  ring = ring_of([0.7, 0.1, 0.3, 0.9])
  expect ring.taken(0.1, :rate(0.6)) == "bc"
  expect ring.taken(0.8, :rate(0.4)) == "db"
  expect ring.taken(0.5, :rate(0.5)) == "ad"
  expect ring.taken(0.1, :rate(0)) == ""
  expect ring.taken(0.3, :rate(1)) == "cadb"
}

test "a size takes the next members, or all of them if there are too few" {
  ring = ring_of([0.7, 0.1, 0.3, 0.9])
  expect ring.taken(0.3, :size(2)) == "ca"
  expect ring.taken(0.95, :size(3)) == "bca"
  expect ring.taken(0.8, :size(each(4, 5, 1 << 56))) == "dbca"
  expect ring.taken(0.1, :size(0)) == ""
}

test "the arc of a fixed-size sample stops just after its last member" {
  ring = ring_of([0.7, 0.1, 0.3, 0.9])
  expect ring.span(ring.mark_at(0.8), :size(2)).arc()
    == Arc { start: 0.8, length: 0.300_000_000_001 }
}

test "an empty ring gives an empty sample" (start: Position, target: Target) {
  expect ring_of([]).taken(start, target) == ""
}

test "a size is exact among equal positions, and the next span takes the rest" {
  ring = ring_of([0.5, 0.5, 0.5, 0.6])
  first = ring.span(ring.mark_at(0), :size(2))
  expect ring.ids_in(first) == "ab"
  expect ring.ids_in(ring.span(first.end, :rate(0.2))) == "cd"

  around = ring.span(first.end, :size(3))
  expect ring.ids_in(around) == "cda" and around.length == 1
}

test "a span that ends at the highest position is followed from zero" {
  ring = ring_of([0.999_999_999_999, 0, 0.5])
  first = ring.span(ring.mark_at(0.9), :size(1))
  expect first.end == Mark { position: 0, rank: 0 }
  expect ring.ids_in(ring.span(first.end, :rate(0.1))) == "b"
}

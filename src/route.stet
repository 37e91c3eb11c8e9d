// Who a survey with a stretch takes from a ring. No request places it, so its arc never starts
// inside a tie.

import ./circle { Arc, Position, Share, Stretch }
import ./ring { Ring, Seat, Target }

// The order in which an arc in a stretch reaches a ring's seats.
type Route {
  size: Size,    // How many seats the ring has.
  first: Size,   // The rank of the stretch's start.
  inside: Size,  // How many seats are in the stretch.
  behind: Size,  // How many of those come before the arc's start.
}

// The target's arc, and its members in order along it.
pub fn follow(ring: Ring, start: Position, stretch: Stretch, target: Target) -> (Arc, List<Seat>) {
  require stretch.contains(start)
  claim result.0.start == start and result.0.stretch == stretch
  claim are_nearest(result.1, ring, result.0)
  claim match target {
    :rate(rate) => result.0.length == rate and every seat in ring.seats {
      if result.0.contains(seat.position) { result.1.has(seat) }
    }
    :size(size) => result.1.size == min(size, ring.seats.size)
  }

  lap = Arc { start, length: 1, stretch }
  route = Route.new(ring, start, stretch)
  count = match target {
    :rate(rate) => route.count_within(ring, Arc { ..lap, length: rate })
    :size(size) => min(size, route.size)
  }

  seats = List.filled_by(count, steps => ring.seats[route.index_at(steps)])
  length: Share = match target {
    :rate(rate) => rate
    :size(0) => 0
    :size(_) if count == route.size => 1
    :size(_) => lap.distance_to(seats[count - 1].position) + circle.tick
  }

  (Arc { ..lap, length }, seats)
}

fn Route.new(ring: Ring, start: Position, stretch: Stretch) -> Route {
  mark = ring.mark_at(stretch.start)
  Route {
    size: ring.seats.size,
    first: mark.rank,
    inside: ring.span(mark, :rate(stretch.length)).count,
    behind: ring.span(mark, :rate(circle.distance(stretch.start, start))).count,
  }
}

// The index of the seat that's reached after this many others.
fn Route.index_at(self, steps: Size) -> Size {
  along = if steps < @inside { wrapped(@behind + steps, @inside) } else { steps }
  wrapped(@first + along, @size)
}

fn wrapped(index: Size, size: Size) -> Size {
  if index < size { index } else { index - size }
}

fn Route.count_within(self, ring: Ring, arc: Arc) -> Size {
  for steps in 0..@size {
    if not arc.contains(ring.seats[@index_at(steps)].position) { return steps }
  }

  @size
}

// The terms that the claims use.

// They're different seats of the ring, on the arc, and it reaches none of the others before them.
pub spec fn are_nearest(seats: [Seat], ring: Ring, arc: Arc) -> Bool {
  seats.all_distinct(seat => seat.id) and every seat in seats {
    ring.seats.has(seat) and arc.contains(seat.position) and every other in ring.seats {
      if arc.distance_to(other.position) < arc.distance_to(seat.position) { seats.has(other) }
    }
  }
}

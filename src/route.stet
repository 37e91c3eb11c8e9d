// Who a survey with a stretch takes from a ring. No request places it, so its arc never starts
// inside a tie.

import ./circle { Arc, Position, Share, Stretch }
import ./ring { Ring, Seat, Target }

// The order in which an arc in a stretch reaches a ring's seats.
type Route {
  size: Size,    // How many seats the ring has.
  first: Size,   // The rank of the stretch's start.
  inside: Size,  // How many seats are in the stretch.
  behind: Size,  // How many of those come before the arc's start.
}

// The target's arc, and its members in order along it.
pub fn follow(ring: Ring, start: Position, stretch: Stretch, target: Target) -> (Arc, List<Seat>) {
  require stretch.contains(start)
  claim result.0.start == start and result.0.stretch == stretch
  claim are_nearest(result.1, ring, result.0)
  claim match target {
    :rate(rate) => result.0.length == rate and every seat in ring.seats {
      if result.0.contains(seat.position) { result.1.has(seat) }
    }
    :size(size) => result.1.size == min(size, ring.seats.size)
  }

  lap = Arc { start, length: 1, stretch }
  route = Route.new(ring, start, stretch)
  count = match target {
    :rate(rate) => route.count_within(ring, Arc { ..lap, length: rate })
    :size(size) => min(size, route.size)
  }

  seats = route.first_seats(ring, count)
  length: Share = match target {
    :rate(rate) => rate
    :size(0) => 0
    :size(_) if count == route.size => 1
    :size(_) => lap.distance_to(seats[count - 1].position) + circle.tick
  }

  (Arc { ..lap, length }, seats)
}

fn Route.new(ring: Ring, start: Position, stretch: Stretch) -> Route {
  proved require stretch.contains(start)
  claim result.fits(ring) and result.follows(ring, Arc { start, length: 1, stretch })

  mark = ring.mark_at(stretch.start)
  Route {
    size: ring.seats.size,
    first: mark.rank,
    inside: ring.span(mark, :rate(stretch.length)).count,
    behind: ring.span(mark, :rate(circle.distance(stretch.start, start))).count,
  }
}

// The index of the seat that's reached after this many others.
fn Route.index_at(self, steps: Size) -> Size {
  along = if steps < @inside { wrapped(@behind + steps, @inside) } else { steps }
  wrapped(@first + along, @size)
}

fn wrapped(index: Size, size: Size) -> Size {
  if index < size { index } else { index - size }
}

fn Route.first_seats(self, ring: Ring, count: Size) -> List<Seat> {
  proved require @fits(ring) and count <= @size
  claim result.size == count and result.all_distinct(seat => seat.id)
  claim every index, seat in ring.seats {
    if @steps_to(index) < count { result[@steps_to(index)] == seat }
  }

  claim every steps, seat in result {
    any index in 0..@size { @steps_to(index) == steps and ring.seats[index] == seat }
  }

  List.filled_by(count, steps => ring.seats[@index_at(steps)])
}

fn Route.count_within(self, ring: Ring, arc: Arc) -> Size {
  proved require @fits(ring) and @follows(ring, arc)
  claim result <= @size
  claim every index, seat in ring.seats {
    arc.contains(seat.position) == (@steps_to(index) < result)
  }

  for steps in 0..@size {
    invariant every index, seat in ring.seats {
      if @steps_to(index) < steps { arc.contains(seat.position) }
    }

    if not arc.contains(ring.seats[@index_at(steps)].position) { return steps }
  }

  @size
}

// The terms that the claims use.

spec fn Route.fits(self, ring: Ring) -> Bool {
  @size == ring.seats.size and @first <= @size and @behind <= @inside <= @size
}

// How many seats are reached before the one at this index.
spec fn Route.steps_to(self, index: Int) -> Int {
  along = if index >= @first { index - @first } else { index + @size - @first }
  if along >= @inside {
    along
  } else if along >= @behind {
    along - @behind
  } else {
    along + @inside - @behind
  }
}

// The route reaches the seats in the order that the arc does.
spec fn Route.follows(self, ring: Ring, arc: Arc) -> Bool {
  every i, one in ring.seats {
    every j, other in ring.seats {
      if @steps_to(i) <= @steps_to(j) {
        arc.distance_to(one.position) <= arc.distance_to(other.position)
      }
    }
  }
}

// They're different seats of the ring, on the arc, and it reaches none of the others before them.
pub spec fn are_nearest(seats: [Seat], ring: Ring, arc: Arc) -> Bool {
  seats.all_distinct(seat => seat.id) and every seat in seats {
    ring.seats.has(seat) and arc.contains(seat.position) and every other in ring.seats {
      if arc.distance_to(other.position) < arc.distance_to(seat.position) { seats.has(other) }
    }
  }
}

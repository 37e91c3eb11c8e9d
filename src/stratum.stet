// The part of a sample that comes from one category.

import ./circle { Arc }
import ./ring { Ring, Seat, Span, Target }

pub type Stratum {
  pub readonly category: Text,
  pub readonly population: Size,  // How many open members the category has.
  pub readonly target: Target,
  pub readonly arc: Arc,
  pub readonly seats: List<Seat>,  // Those who were chosen, in order along the arc.
}

pub fn stratum_of(category: Str, ring: Ring, target: Target, span: Span) -> Stratum {
  Stratum {
    category,
    population: ring.seats.size,
    target,
    arc: span.arc(),
    seats: ring.seats_in(span),
  }
}

// How many members a fixed-size sample is short of, because the category has too few.
pub fn Stratum.shortfall(self) -> Int {
  match @target {
    :rate(_) => 0
    :size(size) => size - @seats.size
  }
}

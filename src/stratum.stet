// The part of a sample that comes from one category.

import ./circle { Arc, Position, Stretch }
import ./quota { Quota }
import ./ring { Ring, Seat, Span, Target }
import ./route

pub type Stratum {
  pub readonly category: Text,
  pub readonly population: Size,  // How many open members the category has.

  // The design's target, or where its minimum applied, a size of that minimum.
  pub readonly target: Target,
  pub readonly minimum_applied: Bool = false,

  pub readonly arc: Arc,
  pub readonly seats: List<Seat>,  // Those who were chosen, in order along the arc.
}
  claim every seat in @seats { @arc.contains(seat.position) }
  claim @seats.all_distinct(seat => seat.id)
  claim if @target is :size(size) { @seats.size == min(size, @population) }
  claim if @target is :rate(rate) { @arc.length == rate }

pub fn stratum_of(category: Str, ring: Ring, quota: Quota, span: Span) -> Stratum {
  proved require quota.is_met_by(ring, span)
  claim result.category == category and result.meets(quota)
  claim result.is_taken_from(ring) and result.is_cut_by(ring, span)
  claim result.arc.stretch is none

  Stratum {
    category,
    population: ring.seats.size,
    target: span.target,
    minimum_applied: span.target != quota.target,
    arc: span.arc(),
    seats: ring.seats_in(span),
  }
}

pub fn stratum_in_stretch(
  category: Str,
  ring: Ring,
  quota: Quota,
  start: Position,
  stretch: Stretch,
) -> Stratum {
  claim result.category == category and result.meets(quota)
  claim result.is_taken_from(ring) and result.arc.stretch == stretch

  quota.cut_sample(
    ring.seats.size,
    stratum => stratum.seats.size,
    target => {
      (arc, seats) = route.follow(ring, start, stretch, target)
      minimum_applied = target != quota.target
      Stratum { category, population: ring.seats.size, target, minimum_applied, arc, seats }
    },
  )
}

// How many members a fixed size or a minimum is short of, because the category has too few.
pub fn Stratum.shortfall(self) -> Int {
  match @target {
    :rate(_) => 0
    :size(size) => size - @seats.size
  }
}

internal fn Stratum.ids_outside_stretch(self) -> List<Text> {
  claim @has_just_these_outside(result) and result.is_empty() != @has_spilled()

  stretch = @arc.stretch else return []
  @seats.filter(seat => not stretch.contains(seat.position)).map(seat => seat.id)
}

// The terms that the claims use.

internal spec fn Stratum.meets(self, quota: Quota) -> Bool {
  quota.allows(@target, @seats.size, @population) and @minimum_applied == (@target != quota.target)
}

internal spec fn Stratum.is_outside(self, seat: Seat) -> Bool {
  @arc.stretch is some(stretch) and not stretch.contains(seat.position)
}

internal spec fn Stratum.has_spilled(self) -> Bool {
  any seat in @seats { @is_outside(seat) }
}

internal spec fn Stratum.has_just_these_outside(self, ids: [Text]) -> Bool {
  (every seat in @seats {
    if @is_outside(seat) { ids.has(seat.id) }
  })
    and every id in ids {
      any seat in @seats { seat.id == id and @is_outside(seat) }
    }
}

internal spec fn Stratum.shares_nobody_with(self, other: Stratum) -> Bool {
  every mine in @seats {
    every theirs in other.seats { mine.id != theirs.id }
  }
}

internal spec fn Stratum.is_taken_from(self, ring: Ring) -> Bool {
  @population == ring.seats.size
    and (every seat in @seats { ring.seats.has(seat) })
    and (every seat in ring.seats { @prefers_if_in_stretch(seat) })
    and if @target is :rate(_) {
      every seat in ring.seats { @has_if_on_arc(seat) }
    }
}

// Its members are exactly those of the span.
internal spec fn Stratum.is_cut_by(self, ring: Ring, span: Span) -> Bool {
  @target == span.target
    and @seats.size == span.count
    and @arc.length == span.length
    and (every seat in @seats {
      any i in 0..ring.seats.size { ring.takes(span, i) and ring.seats[i] == seat }
    })
    and every i, seat in ring.seats {
      if ring.takes(span, i) { @seats.has(seat) }
    }
}

// The arc's very start is left out, since a fixed-size sample may have split a tie there.
internal spec fn Stratum.has_if_on_arc(self, seat: Seat) -> Bool {
  if @arc.contains(seat.position) and seat.position != @arc.start { @seats.has(seat) }
}

// It only takes anyone from outside its stretch if it has this member of the stretch too, and if
// it's a rate, only if that's more than the stretch's length.
internal spec fn Stratum.prefers_if_in_stretch(self, seat: Seat) -> Bool {
  if @arc.stretch is some(stretch) and @has_spilled() {
    (if stretch.contains(seat.position) { @seats.has(seat) })
      and if @target is :rate(rate) { rate > stretch.length }
  }
}

// Lays spans end to end, for an `:apart` request. With no gaps, nobody is taken twice until
// everybody has been taken once.

import ./circle
import ./quota { Quota }
import ./ring { Mark, Ring, Span }
import ./stratum { Stratum }

// Moves the spans to follow the first. One that takes all or nothing stays where it is, and the
// others pass over it.
pub fn end_to_end(ring: Ring, own: [Span], quotas: [Quota]) -> List<Span> {
  proved require meet_quotas(ring, own, quotas)
  claim meet_quotas(ring, result, quotas) and result.first() == own.first()
  claim are_spread(ring, result)

  leader = quotas.find_where(quota => not quota.is_all_or_nothing(ring.seats.size)) else return own
  start = own[leader].start
  var spans = List<Span>(), next = start
  for at, quota in quotas {
    invariant meet_quotas(ring, spans, quotas[..at]) and ring.has_mark(next)
    invariant (at == 0 or spans[0] == own[0]) and (at > leader or next == start)
    invariant lie_by_count(ring, spans, start, next)
    invariant leave_no_gap(ring, spans, start)
    invariant if are_rates(spans) { lie_by_length(ring, spans, start, next) }

    stays = quota.is_all_or_nothing(ring.seats.size)
    span = if stays or at == leader { own[at] } else { quota.span_from(ring, next) }
    if not stays { next = span.end }
    spans.push(span)
  }

  spans
}

// What's true of the spans is true of the strata that are cut by them.
pub proof fn spread_spans_give_spread_strata(ring: Ring, spans: [Span], strata: [Stratum]) {
  require spans.size == strata.size and every at, each in strata { each.is_cut_by(ring, spans[at]) }
  require are_spread(ring, spans)
  claim if fit(strata, ring.seats.size) { share_nobody(strata) }
  claim if total_size(strata) >= ring.seats.size {
    every seat in ring.seats { strata.any(each => each.seats.has(seat)) }
  }

  prove strata.sum(each => each.arc.length.units) == total_length(spans)
}

// The terms that the claims use.

pub spec fn total_size(strata: [Stratum]) -> Int { strata.sum(each => each.seats.size) }

// The samples add up to no more than the population, or they're rates that add up to no more
// than 1.
pub spec fn fit(strata: [Stratum], population: Int) -> Bool {
  total_size(strata) <= population
    or (strata.all(each => each.target is :rate(_))
      and strata.sum(each => each.arc.length.units) <= circle.ticks_per_lap)
}

pub spec fn share_nobody(strata: [Stratum]) -> Bool {
  every j, later in strata {
    every i in 0..j { strata[i].shares_nobody_with(later) }
  }
}

pub spec fn meet_quotas(ring: Ring, spans: [Span], quotas: [Quota]) -> Bool {
  spans.size == quotas.size and every at, span in spans { quotas[at].is_met_by(ring, span) }
}

// Spans that fit have no seat in common, and those that don't fit leave no seat out.
pub spec fn are_spread(ring: Ring, spans: [Span]) -> Bool {
  opaque

  taken = total_count(spans)
  rates_fit = are_rates(spans) and total_length(spans) <= circle.ticks_per_lap
  (if taken <= ring.seats.size or rates_fit { are_apart(ring, spans) })
    and if taken >= ring.seats.size {
      every index in 0..ring.seats.size { spans.any(span => ring.takes(span, index)) }
    }
}

spec fn are_rates(spans: [Span]) -> Bool { spans.all(span => span.target is :rate(_)) }
spec fn total_count(spans: [Span]) -> Int { spans.sum(span => span.count) }
spec fn total_length(spans: [Span]) -> Int { spans.sum(span => span.length.units) }

spec fn are_apart(ring: Ring, spans: [Span]) -> Bool {
  every j in 0..spans.size {
    every i in 0..j {
      every index in 0..ring.seats.size {
        not (ring.takes(spans[i], index) and ring.takes(spans[j], index))
      }
    }
  }
}

// Until their counts pass the population, the spans share out the seats from `start` to `next`.
spec fn lie_by_count(ring: Ring, spans: [Span], start: Mark, next: Mark) -> Bool {
  taken = total_count(spans)
  if taken <= ring.seats.size {
    are_apart(ring, spans) and ring.is_after(next, start, taken) and every span in spans {
      every index in 0..ring.seats.size {
        if ring.takes(span, index) { ring.is_among(index, start, taken) }
      }
    }
  }
}

// Until their lengths pass a lap, the spans share out the arc from `start` to `next`.
spec fn lie_by_length(ring: Ring, spans: [Span], start: Mark, next: Mark) -> Bool {
  reach = total_length(spans)
  passed = start.position.units + reach - next.position.units
  if reach <= circle.ticks_per_lap {
    are_apart(ring, spans)
      and (passed == 0 or passed == circle.ticks_per_lap)
      and every span in spans {
        every index, seat in ring.seats {
          if ring.takes(span, index) {
            circle.distance(start.position, seat.position).units < reach
          }
        }
      }
  }
}

spec fn leave_no_gap(ring: Ring, spans: [Span], start: Mark) -> Bool {
  every index in 0..ring.seats.size {
    if ring.is_among(index, start, total_count(spans)) {
      spans.any(span => ring.takes(span, index))
    }
  }
}

// Decides where each survey's arc lies in one category.

import ./circle { Position }
import ./requests { Request }
import ./ring { Mark, Ring, Span, Target }
import ./stratum { Stratum }

// What a survey would take if there were no requests.
pub data Wish { start: Position, target: Target }

// One category's part of a round. The wishes and the spans are by survey.
pub type Layout {
  pub readonly category: Text,
  pub readonly ring: Ring,
  pub readonly wishes: Map<Text, Wish>,
  pub readonly spans: Map<Text, Span>,
}
  claim meets_wishes(@ring, @wishes, @spans)

pub fn Layout.new(
  take category: Text,
  take ring: Ring,
  take wishes: Map<Text, Wish>,
  requests: [Request],
) -> Layout {
  spans = lay_out(ring, wishes, requests)
  Layout { category, ring, wishes, spans }
}

pub fn Layout.stratum_for(self, survey: Str) -> Stratum {
  claim result.category == @category and result.is_taken_from(@ring)
  claim @wishes.get(survey) is some(wish) and result.target == wish.target

  stratum.stratum_of(@category, @ring, @wishes[survey].target, @spans[survey])
}

// The wishes and the result are by survey, and the requests have to be in working order.
//
// A survey that takes nothing from the category leads nobody there. Its arc might never move, and
// would hold its followers on the same members for good.
fn lay_out(ring: Ring, wishes: Map<Text, Wish>, requests: [Request]) -> Map<Text, Span> {
  claim meets_wishes(ring, wishes, result)

  var spans = Map<Text, Span>()
  for name, wish in wishes {
    spans[name] = ring.span(ring.mark_at(wish.start), wish.target)
  }

  for request in requests {
    match request {
      :apart(names) => {
        line = names.filter(name => spans[name].length > 0)
        leader = line.first() else continue
        targets = line.map(name => wishes[name].target)
        for at, span in end_to_end(ring, spans[leader].start, targets) { spans[line[at]] = span }
      }
      :overlap(leader, follower, share) => {
        if spans[leader].length == 0 { continue }
        target = wishes[follower].target
        spans[follower] = ring.span(ring.mark_behind(spans[leader].start, target, share), target)
      }
    }
  }

  spans
}

// With no gaps, nobody is taken twice until everybody has been taken once.
fn end_to_end(ring: Ring, start: Mark, targets: [Target]) -> List<Span> {
  proved require ring.has_mark(start)
  claim result.size == targets.size
  claim every at, span in result { ring.has_span(span) and ring.meets(span, targets[at]) }

  // Spans that fit in the ring between them have no seat in common.
  claim if result.sum(span => span.count) <= ring.seats.size { are_apart(ring, result) }

  var spans = List<Span>(), next = start
  for target in targets {
    spec taken = spans.sum(span => span.count)

    invariant if taken <= ring.seats.size {
      are_apart(ring, spans) and ring.is_after(next, start, taken) and every span in spans {
        every index in 0..ring.seats.size {
          if ring.takes(span, index) { ring.is_among(index, start, taken) }
        }
      }
    }

    span = ring.span(next, target)
    next = span.end
    spans.push(span)
  }

  spans
}

// Each span is what its survey wished for, wherever it starts.
spec fn meets_wishes(ring: Ring, wishes: Map<Text, Wish>, spans: Map<Text, Span>) -> Bool {
  every name, span in spans {
    ring.has_span(span) and wishes.get(name) is some(wish) and ring.meets(span, wish.target)
  }
}

spec fn are_apart(ring: Ring, spans: [Span]) -> Bool {
  every j in 0..spans.size {
    every i in 0..j {
      every index in 0..ring.seats.size {
        not (ring.takes(spans[i], index) and ring.takes(spans[j], index))
      }
    }
  }
}

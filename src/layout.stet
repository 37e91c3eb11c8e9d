// Decides where each survey's arc lies in one category.

import ./apart
import ./circle { Position, Stretch }
import ./quota { Quota }
import ./requests { Request }
import ./ring { Mark, Ring, Span }
import ./stratum { Stratum }

// What a survey would take if there were no requests.
pub data Wish { start: Position, quota: Quota, stretch: Stretch? }

// One category's part of a round. The wishes and the spans are by survey. A survey with a stretch
// has no span, since no request can place it, and its stratum is cut straight from its wish.
pub type Layout {
  pub readonly category: Text,
  pub readonly ring: Ring,
  pub readonly wishes: Map<Text, Wish>,
  pub readonly spans: Map<Text, Span>,
}
  claim meets_wishes(@ring, @wishes, @spans)

pub fn Layout.new(
  take category: Text,
  take ring: Ring,
  take wishes: Map<Text, Wish>,
  asked: [Request],
) -> Layout {
  proved require requests.are_in_working_order(asked)
  claim result.keeps_apart(asked)

  spans = lay_out(ring, wishes, asked)
  Layout { category, ring, wishes, spans }
}

pub fn Layout.stratum_for(self, survey: Str) -> Stratum {
  claim result.is_taken_from(@ring)
  claim @gives(survey, result)

  wish = @wishes[survey]
  if wish.stretch is some(stretch) {
    return stratum.stratum_in_stretch(@category, @ring, wish.quota, wish.start, stretch)
  }

  stratum.stratum_of(@category, @ring, wish.quota, @spans[survey])
}

// Where `lay_out` would begin each survey's arc if every arc had its expected length. The members'
// positions play no part, so a survey can carry on from there without favoring anyone.
pub fn even_starts(
  wishes: Map<Text, Wish>,
  population: Size,
  asked: [Request],
) -> Map<Text, Position> {
  claim every name, wish in wishes {
    requests.follows_in(asked, name) or result.get(name) == wish.start
  }

  var starts = Map<Text, Position>()
  for name, wish in wishes { starts[name] = wish.start }
  for request in asked { apply_evenly(edit starts, request, population, wishes) }
  starts
}

fn apply_evenly(
  edit starts: Map<Text, Position>,
  request: Request,
  population: Size,
  wishes: Map<Text, Wish>,
) {
  claim every name: Text {
    requests.places(request.surveys(), name) or starts.get(name) == (old starts).get(name)
  }

  match request {
    :apart(names) => {
      var next: Position? = none
      for at, name in names {
        invariant at > 0 or next is none

        quota = wishes[name].quota
        if quota.is_all_or_nothing(population) { continue }
        if next is some(start) { starts[name] = start }
        next = circle.forward(starts[name], quota.expected_length(population))
      }
    }
    :overlap(leader, follower, share) => {
      if wishes[leader].quota.is_all_or_nothing(population) { return }
      length = wishes[follower].quota.expected_length(population)
      behind = length - circle.part_of(length, share)
      starts[follower] = circle.forward(starts[leader], 1 - behind)
    }
  }
}

// The wishes and the result are by survey.
//
// A survey that takes all of the category, or none of it, leads nobody there. Its arc might never
// move, and would hold its followers on the same members for good.
fn lay_out(ring: Ring, wishes: Map<Text, Wish>, asked: [Request]) -> Map<Text, Span> {
  proved require requests.are_in_working_order(asked)
  claim meets_wishes(ring, wishes, result) and keeps_apart(ring, result, asked)

  var spans = Map<Text, Span>()
  for name, wish in wishes {
    if wish.stretch is not none { continue }
    spans[name] = wish.quota.span_from(ring, ring.mark_at(wish.start))
  }

  for done, request in asked {
    invariant meets_wishes(ring, wishes, spans) and keeps_apart(ring, spans, asked[..done])

    spec before = spans
    apply(edit spans, request, ring, wishes)

    // In a working order, a request moves no survey that an earlier one has named.
    prove every earlier in asked[..done] {
      spans_of(spans, earlier.surveys()) == spans_of(before, earlier.surveys())
    }
  }

  spans
}

fn apply(edit spans: Map<Text, Span>, request: Request, ring: Ring, wishes: Map<Text, Wish>) {
  proved require meets_wishes(ring, wishes, spans)
  proved require requests.have_no_repeats_from(request.surveys(), 0)
  claim meets_wishes(ring, wishes, spans)
    and only_followers_move(old spans, spans, request.surveys())
  claim if request is :apart(names) { apart.are_spread(ring, spans_of(spans, names)) }

  match request {
    :apart(names) => {
      quotas = names.map(name => wishes[name].quota)
      line = apart.end_to_end(ring, names.map(name => spans[name]), quotas)
      for at, span in line {
        invariant meets_wishes(ring, wishes, spans) and only_followers_move(old spans, spans, names)
        invariant every i in 0..at { spans.get(names[i]) == line[i] }

        spans[names[at]] = span
      }

      prove line == spans_of(spans, names)
    }
    :overlap(leader, follower, share) => {
      if wishes[leader].quota.is_all_or_nothing(ring.seats.size) { return }
      spans[follower] = wishes[follower].quota.span_across(ring, spans[leader].start, share)
    }
  }
}

// The strata of an `:apart` request share nobody if they fit, and otherwise leave nobody out.
pub proof fn Layout.gives_spread_strata(
  self,
  asked: [Request],
  names: List<Text>,
  strata: [Stratum],
) {
  require @keeps_apart(asked) and asked.has(:apart(names))
  require strata.size == names.size and every at, each in strata { @gives(names[at], each) }
  require every each in strata { each.arc.stretch is none }
  claim if apart.fit(strata, @ring.seats.size) { apart.share_nobody(strata) }
  claim if apart.total_size(strata) >= @ring.seats.size {
    every seat in @ring.seats { strata.any(each => each.seats.has(seat)) }
  }

  apart.spread_spans_give_spread_strata(@ring, spans_of(@spans, names), strata)
}

// The terms that the claims use.

pub spec fn Layout.gives(self, survey: Str, drawn: Stratum) -> Bool {
  drawn.category == @category
    and @wishes.get(survey) is some(wish)
    and drawn.meets(wish.quota)
    and drawn.arc.stretch == wish.stretch
    and if wish.stretch is none {
      @spans.get(survey) is some(span) and drawn.is_cut_by(@ring, span)
    }
}

pub spec fn Layout.keeps_apart(self, asked: [Request]) -> Bool {
  opaque

  keeps_apart(@ring, @spans, asked)
}

// Each span is what its survey wished for, wherever it starts.
spec fn meets_wishes(ring: Ring, wishes: Map<Text, Wish>, spans: Map<Text, Span>) -> Bool {
  every name, span in spans {
    wishes.get(name) is some(wish) and wish.quota.is_met_by(ring, span)
  }
}

spec fn keeps_apart(ring: Ring, spans: Map<Text, Span>, asked: [Request]) -> Bool {
  every request in asked {
    if request is :apart(names) { apart.are_spread(ring, spans_of(spans, names)) }
  }
}

spec fn only_followers_move(
  before: Map<Text, Span>,
  after: Map<Text, Span>,
  names: [Text],
) -> Bool {
  every name: Text {
    requests.places(names, name) or after.get(name) == before.get(name)
  }
}

// An unknown survey counts as taking nothing.
spec fn spans_of(spans: Map<Text, Span>, names: [Text]) -> [Span] {
  zero = Mark { position: 0, rank: 0 }
  names.map(name => spans.get(name)
    else Span { target: :size(0), start: zero, end: zero, length: 0, count: 0 })
}
